// How written text is read: what a letter is, what a word is, and how a word is spelled on the
// word list.
import unicode

// A word as the word list has it, in lower case and with straight apostrophes.
pub type Spelling = Text

pub const max_letters = 48

pub fn is_consonant(c: Char) -> Bool { c is 'a'..='z' and c is not 'a' | 'e' | 'i' | 'o' | 'u' }

pub fn text_of(letters: [Char]) -> Text {
  var text = ""
  for c in letters { text.push_char(c) }
  text
}

fn is_letter_or_number(c: Char) -> Bool {
  unicode.is_letter(c)
    or unicode.category(c) is :decimal_number | :letter_number | :other_number
    // Unicode files the letters in circles and squares under symbols.
    or c is 'Ⓐ'..='ⓩ' | '🄰'..='🅉' | '🅐'..='🅩' | '🅰'..='🆉'
}

// This includes the marks that get typed in place of one.
fn is_apostrophe(c: Char) -> Bool { c is '\'' | '’' | 'ʼ' | '‘' | '‛' | '´' | '`' | '′' | '＇' }

// Accents, and invisible characters such as a soft hyphen, belong to the letter before them. If
// they ended the word, half of a hard word could pass for an easy one.
fn joins_letter(c: Char) -> Bool {
  if c == '\u{200B}' { return false }  // A zero-width space does part two words.
  unicode.category(c) is :nonspacing_mark | :spacing_mark | :enclosing_mark | :format
}

// How many letters a reader sees. The first character always begins one.
pub spec fn letter_count(text: [u8]) -> Int {
  points = utf8_chars(text)
  points.count(begins_letter) + if starts_at_letter(text) { 0 } else { 1 }
}

spec fn starts_at_letter(text: [u8]) -> Bool {
  points = utf8_chars(text)
  points.is_empty() or begins_letter(points[0])
}

spec fn begins_letter(point: Int) -> Bool {
  0 <= point <= 0x10FFFF and Char.of(u32(point)) is some(c) and not joins_letter(c)
}

// Returns the size in bytes of the first character and whatever joins it.
fn letter_size(text: Str) -> Size {
  claim text.bytes.is_boundary(result) and starts_at_letter(text.bytes[result..])
  claim letter_count(text.bytes[..result]) == min(1, text.size)

  var size = 0
  for c in text.chars {
    invariant text.bytes.is_boundary(size) and _rest.bytes == text.bytes[size..]
    invariant letter_count(text.bytes[..size]) == min(1, size)

    prove utf8_chars(text.bytes[size..]).first() == Int(c)
    if size > 0 and not joins_letter(c) { break }
    prove utf8_chars(text.bytes[size..size + c.utf8_size()]) == [Int(c)]
    proof utf8_chars_cut(text.bytes[..size + c.utf8_size()], size)
    size += c.utf8_size()
  }

  size
}

proof fn letters_add_up(text: [u8], at: Int) {
  require is_utf8(text), text.is_boundary(at), at == 0 or starts_at_letter(text[at..])
  claim letter_count(text) == letter_count(text[..at]) + letter_count(text[at..])

  utf8_chars_cut(text, at)
}

// Returns the size in bytes of the first `count` letters.
pub fn letters_size(text: Str, count: Size) -> Size {
  claim text.bytes.is_boundary(result)
  claim letter_count(text.bytes[..result]) == min(count, letter_count(text))
  claim letter_count(text.bytes[result..]) == max(0, letter_count(text) - count)

  var size = 0
  for done in 0..count {
    invariant text.bytes.is_boundary(size) and (size == 0 or starts_at_letter(text.bytes[size..]))
    invariant letter_count(text.bytes[size..]) == max(0, letter_count(text) - done)

    next = letter_size(text[size..])
    proof letters_add_up(text.bytes[size..], next)
    size += next
  }

  size
}

fn starts_word(text: Str) -> Bool {
  text.bytes.decode_char(0) is some((c, _)) and is_letter_or_number(c) and not is_apostrophe(c)
}

// Returns the size in bytes of the word that the text begins with, or 0 if there's none. An
// apostrophe is part of a word only between two letters, since elsewhere it may be a quotation
// mark.
fn word_size(text: Str) -> Size {
  var size = 0
  while text.bytes.decode_char(size) is some((c, _)) {
    end = size + letter_size(text[size..])
    is_inside = if is_apostrophe(c) {
      size > 0 and starts_word(text[end..])
    } else {
      is_letter_or_number(c)
    }

    if not is_inside { break }
    size = end
  }

  size
}

// A word, or what stands between two words.
pub data Segment { text: Str, is_word: Bool }

// Returns what to look up on the word list, or none if this isn't a word. A word that has no
// spelling is left as it's written. It can't be on the list, so it will be unknown.
pub fn Segment.spelling(self) -> Text? {
  claim (result is not none) == @is_word

  if not @is_word { return none }
  spelling_of(@text) else copy @text
}

pub spec fn joined(segments: [Segment]) -> [u8] { segments.flat_map(segment => segment.text.bytes) }

pub fn segments(passage: Str) -> List<Segment> {
  claim joined(result) == passage.bytes

  var found = List<Segment>(), rest = passage
  while not rest.is_empty() {
    invariant joined(found) + rest.bytes == passage.bytes

    is_word = starts_word(rest)
    size = if is_word { word_size(rest) } else { gap_size(rest) }
    found.push(Segment { text: rest[..size], is_word })
    rest = rest[size..]
  }

  found
}

// Returns the size in bytes of what comes before the text's first word.
fn gap_size(text: Str) -> Size {
  var size = 0
  while size < text.size and not starts_word(text[size..]) { size += letter_size(text[size..]) }
  size
}

// Returns the word list's form of one written letter, or none if that isn't a single character
// or the letter itself is invisible.
fn plain_letter(written: Str) -> Char? {
  all = written.char_list()
  if unicode.is_default_ignorable(try all.first()) { return none }
  visible = all.filter(c => not unicode.is_default_ignorable(c))
  [c] = unicode.nfc(text_of(visible)).char_list() else return none
  if is_apostrophe(c) { '\'' } else { unicode.lower_char(c) }
}

proof fn one_more_char(text: Str, c: Char) {
  claim "{text}{c}".char_count() == text.char_count() + 1
}

// Returns the spelling, which has one character for each written letter. Returns none unless the
// text is one word that the list could hold.
pub fn spelling_of(written: Str) -> Spelling? {
  claim if result is some(spelling) { spelling.char_count() == letter_count(written) }

  if written.is_empty() or word_size(written) != written.size { return none }
  var spelling = "", rest = written
  for _ in 0..max_letters {
    invariant spelling.char_count() + letter_count(rest) == letter_count(written)

    size = letter_size(rest)
    proof letters_add_up(rest, size)
    letter = try plain_letter(rest[..size])
    proof one_more_char(spelling, letter)
    spelling.push_char(letter)
    rest = rest[size..]
    if rest.is_empty() { return spelling }
  }

  none
}
