// How written text is read: what a letter is, what a word is, and how a word is spelled on the
// word list.
import unicode

// A word as the word list has it, in lower case and with straight apostrophes.
pub type Spelling = Text

pub const max_letters = 48

pub fn is_consonant(c: Char) -> Bool { c is 'a'..='z' and c is not 'a' | 'e' | 'i' | 'o' | 'u' }

pub fn text_of(letters: [Char]) -> Text {
  var text = ""
  for c in letters { text.push_char(c) }
  text
}

fn is_letter_or_number(c: Char) -> Bool {
  unicode.is_letter(c)
    or unicode.category(c) is :decimal_number | :letter_number | :other_number
    // Unicode files the letters in circles and squares under symbols.
    or c is 'Ⓐ'..='ⓩ' | '🄰'..='🅉' | '🅐'..='🅩' | '🅰'..='🆉'
}

// This includes the marks that get typed in place of one.
fn is_apostrophe(c: Char) -> Bool { c is '\'' | '’' | 'ʼ' | '‘' | '‛' | '´' | '`' | '′' | '＇' }

// Accents, and invisible characters such as a soft hyphen, belong to the letter before them. If
// they ended the word, half of a hard word could pass for an easy one.
fn joins_letter(c: Char) -> Bool {
  if c == '\u{200B}' { return false }  // A zero-width space does part two words.
  unicode.category(c) is :nonspacing_mark | :spacing_mark | :enclosing_mark | :format
}

// Returns the size in bytes of the first character and whatever joins it.
fn accented_size(text: Str) -> Size {
  var size = 0
  for c in text.chars {
    if size > 0 and not joins_letter(c) { break }
    size += c.utf8_size()
  }

  size
}

// A break is a hyphen and a line ending in the middle of a word, as `after_break` finds it.
fn may_be_in_break(c: Char) -> Bool { c is '-' | '\u{2010}' | '\u{AD}' | ' ' | '\t' | '\r' | '\n' }

fn trails_letter(c: Char) -> Bool { may_be_in_break(c) or joins_letter(c) }

// How many letters a reader sees in a word. The first character always begins one.
pub spec fn letter_count(text: [u8]) -> Int {
  points = utf8_chars(text)
  points.count(begins_letter) + if starts_at_letter(text) { 0 } else { 1 }
}

spec fn starts_at_letter(text: [u8]) -> Bool {
  points = utf8_chars(text)
  points.is_empty() or begins_letter(points[0])
}

spec fn begins_letter(point: Int) -> Bool {
  0 <= point <= 0x10FFFF and Char.of(u32(point)) is some(c) and not trails_letter(c)
}

// Returns the size in bytes of a word's first letter, with its accents and any break after it.
fn letter_size(text: Str) -> Size {
  claim text.bytes.is_boundary(result) and starts_at_letter(text.bytes[result..])
  claim letter_count(text.bytes[..result]) == min(1, text.size)

  var size = 0
  for c in text.chars {
    invariant text.bytes.is_boundary(size) and _rest.bytes == text.bytes[size..]
    invariant letter_count(text.bytes[..size]) == min(1, size)

    prove utf8_chars(text.bytes[size..]).first() == Int(c)
    if size > 0 and not trails_letter(c) { break }
    prove utf8_chars(text.bytes[size..size + c.utf8_size()]) == [Int(c)]
    proof utf8_chars_cut(text.bytes[..size + c.utf8_size()], size)
    size += c.utf8_size()
  }

  size
}

proof fn letters_add_up(text: [u8], at: Int) {
  require is_utf8(text), text.is_boundary(at), at == 0 or starts_at_letter(text[at..])
  claim letter_count(text) == letter_count(text[..at]) + letter_count(text[at..])

  utf8_chars_cut(text, at)
}

// Returns the size in bytes of a word's first `count` letters.
pub fn letters_size(text: Str, count: Size) -> Size {
  claim text.bytes.is_boundary(result)
  claim letter_count(text.bytes[..result]) == min(count, letter_count(text))
  claim letter_count(text.bytes[result..]) == max(0, letter_count(text) - count)

  var size = 0
  for done in 0..count {
    invariant text.bytes.is_boundary(size) and (size == 0 or starts_at_letter(text.bytes[size..]))
    invariant letter_count(text.bytes[size..]) == max(0, letter_count(text) - done)

    next = letter_size(text[size..])
    proof letters_add_up(text.bytes[size..], next)
    size += next
  }

  size
}

fn starts_word(text: Str) -> Bool {
  text.bytes.decode_char(0) is some((c, _)) and is_letter_or_number(c) and not is_apostrophe(c)
}

// Returns the size in bytes of the word that the text begins with, as far as its first break, or 0
// if there's no word. An apostrophe is part of a word only between two letters, since elsewhere it
// may be a quotation mark.
fn unbroken_size(text: Str) -> Size {
  var size = 0
  while text.bytes.decode_char(size) is some((c, _)) {
    end = size + accented_size(text[size..])
    is_inside = if is_apostrophe(c) {
      size > 0 and starts_word(text[end..])
    } else {
      is_letter_or_number(c)
    }

    if not is_inside { break }
    size = end
  }

  size
}

// Returns the size in bytes of the word that the text begins with, breaks and all.
fn word_size(text: Str) -> Size {
  var size = unbroken_size(text)
  while after_break(text[..size], text[size..]) is some(rest) {
    size = text.size - rest.size + unbroken_size(rest)
  }

  size
}

const blanks = ascii_set(" \t")

// If these letters stop at a break, returns the rest of the text from the word's next letter on.
fn after_break(letters: Str, rest: Str) -> Str? {
  after_hyphen = rest.strip_prefix("-")
    else rest.strip_prefix("\u{2010}")
    else if letters.ends_with("\u{AD}") { rest } else { return none }

  line_end = after_hyphen.trim_start_chars(blanks)
  next_line =
    line_end.strip_prefix("\r\n") else line_end.strip_prefix("\r") else line_end.strip_prefix("\n")

  next = (try next_line).trim_start_chars(blanks)
  if starts_word(next) { next } else { none }
}

proof fn counts_next_char(text: Str, c: Char) {
  claim letter_count(text.bytes + utf8_of(Int(c)))
    == letter_count(text) + if text.is_empty() or not trails_letter(c) { 1 } else { 0 }

  utf8_push(text, Int(c))
}

// Returns a word as it would be written on one line.
pub fn without_breaks(word: Str) -> Text {
  claim letter_count(result) == letter_count(word)

  var whole = "", size = 0
  for c in word.chars {
    invariant word.bytes.is_boundary(size) and _rest.bytes == word.bytes[size..]
    invariant letter_count(whole) == letter_count(word.bytes[..size])
    invariant whole.is_empty() == (size == 0)

    proof counts_next_char(whole, c)
    proof counts_next_char(word[..size], c)
    prove word.bytes[..size + c.utf8_size()] == word.bytes[..size] + utf8_of(Int(c))
    size += c.utf8_size()
    ends_line = word.get(size) is some(next) and next.is_space()
    is_in_break = may_be_in_break(c) and (c != '\u{AD}' or ends_line)
    if whole.is_empty() or not is_in_break { whole.push_char(c) }
  }

  prove word.bytes[..size] == word.bytes
  whole
}

// A word, or what stands between two words.
pub data Segment { text: Str, is_word: Bool }

// Returns what to look up on the word list, or none if this isn't a word. A word that has no
// spelling is left as it's written, less its breaks. It can't be on the list, so it will be
// unknown.
pub fn Segment.spelling(self) -> Text? {
  claim (result is not none) == @is_word

  if not @is_word { return none }
  whole = without_breaks(@text)
  spelling_of(whole) else whole
}

pub spec fn joined(segments: [Segment]) -> [u8] { segments.flat_map(segment => segment.text.bytes) }

pub fn segments(passage: Str) -> List<Segment> {
  claim joined(result) == passage.bytes

  var found = List<Segment>(), rest = passage
  while not rest.is_empty() {
    invariant joined(found) + rest.bytes == passage.bytes

    is_word = starts_word(rest)
    size = if is_word { word_size(rest) } else { gap_size(rest) }
    found.push(Segment { text: rest[..size], is_word })
    rest = rest[size..]
  }

  found
}

// Returns the size in bytes of what comes before the text's first word.
fn gap_size(text: Str) -> Size {
  var size = 0
  while size < text.size and not starts_word(text[size..]) { size += accented_size(text[size..]) }
  size
}

// Returns the word list's form of one written letter, or none if that isn't a single character
// or the letter itself is invisible.
fn plain_letter(written: Str) -> Char? {
  all = written.char_list()
  if unicode.is_default_ignorable(try all.first()) { return none }
  visible = all.filter(c => not unicode.is_default_ignorable(c))
  [c] = unicode.nfc(text_of(visible)).char_list() else return none
  if is_apostrophe(c) { '\'' } else { unicode.lower_char(c) }
}

proof fn one_more_char(text: Str, c: Char) {
  claim "{text}{c}".char_count() == text.char_count() + 1
}

// Returns the spelling, which has one character for each written letter. Returns none unless the
// text is one word that the list could hold, so it can't have a break.
pub fn spelling_of(written: Str) -> Spelling? {
  claim if result is some(spelling) { spelling.char_count() == letter_count(written) }

  if written.is_empty() or unbroken_size(written) != written.size { return none }
  var spelling = "", rest = written
  for _ in 0..max_letters {
    invariant spelling.char_count() + letter_count(rest) == letter_count(written)

    size = letter_size(rest)
    proof letters_add_up(rest, size)
    letter = try plain_letter(rest[..size])
    proof one_more_char(spelling, letter)
    spelling.push_char(letter)
    rest = rest[size..]
    if rest.is_empty() { return spelling }
  }

  none
}
