import ./lessons { Lesson }
import ./samples { add_words, course_with, skills }

fn small_course() -> Course {
  var course = course_with("a=AE c=K h=HH i=IH p=P s=S sh=SH t=T")
  add_words(edit course, "cat=K.AE.T sat=S.AE.T ship=SH.IH.P the=DH.AH")
  course
}

test "each word is counted as often as it comes, whatever its case" {
  report =
    assess(small_course(), skills("a=AE c=K s=S t=T the"), "The cat sat. The SHIP, the ship, sank!")
  expect report.share == Share { words: 8, readable: 5, needs_teaching: 2, unknown: 1, percent: 62 }
  expect report.words.map(word => "{word.spelling} {word.count} {word.verdict.name}") == [
    "the 3 readable",
    "cat 1 readable",
    "sat 1 readable",
    "ship 2 needs_teaching",
    "sank 1 unknown",
  ]
  expect report.words[3].needs == skills("sh=SH i=IH p=P").keys()
  expect report.pieces.filter(piece => piece.word == 3).map(piece => piece.text)
    == ["SH", "I", "P", "sh", "i", "p"]
}

test "one hard word in a thousand keeps the share under 100%" {
  expect assess(small_course(), skills("the"), "the ".repeat(999) + "cat").share.percent == 99
}

test "a passage with no words has no share" {
  expect assess(small_course(), skills(""), each("", " ?! ")).share.percent is none
}

test "a word too long for the list is unknown" {
  expect assess(small_course(), skills(""), "a".repeat(49)).share.unknown == 1
}

test "a word whose apostrophe curls the wrong way isn't read as two easy ones" {
  var course = small_course()
  add_words(edit course, "s=EH.S")
  report = assess(course, skills("cat s"), "cat‘s")
  expect report.share == Share { words: 1, readable: 0, needs_teaching: 0, unknown: 1, percent: 0 }
}

test "a fraction is an unknown word, as any unlisted number is" {
  expect assess(small_course(), skills("the cat"), "½ the cat").share
    == Share { words: 3, readable: 2, needs_teaching: 0, unknown: 1, percent: 66 }
}

type Scrap = cat | ship | the | space | apostrophe | soft_hyphen | accent | other(Text)

fn Scrap.text(self) -> Text {
  match self {
    :cat => "Cat"
    :ship => "sHip"
    :the => "the"
    :space => " "
    :apostrophe => "’"
    :soft_hyphen => "\u{AD}"
    :accent => "\u{301}"
    :other(text) => text
  }
}

test "the pieces agree with the words, whatever the passage" (scraps: List<Scrap>) {
  passage = scraps.map(scrap => scrap.text()).join("")
  report = assess(small_course(), skills("a=AE c=K t=T p=P the"), passage)
  expect report.pieces.map(piece => piece.text).join("") == passage
  expect report.pieces.all(piece => piece.text.size > 0)
  expect report.share.words == writing.segments(passage).count(segment => segment.is_word)
  for place, word in report.words {
    marks = report.pieces.filter(piece => piece.word == place).map(piece => piece.mark)
    expect (word.verdict is :readable) == marks.all(it => it is :taught | :taught_whole)
    expect (word.verdict is :unknown) == marks.has(:unknown)
  }
}

// The claims take `writing`'s word for what a word is. So this test builds a passage from words
// and gaps, and knows without asking it what should be found.
table Letter | written: Str | plain: Str {
  small      | "c"          | "c"
  capital    | "C"          | "c"
  digit      | "2"          | "2"
  accented   | "É"          | "é"
  combined   | "e\u{301}"   | "é"
  hyphenated | "c\u{AD}"    | "c"
  greek      | "Ω"          | "ω"
}

table Gap         | written: Str {
  space           | " "
  hyphen          | "-"
  line            | ".\r\n"
  quotes          | "’ '"
  two_apostrophes | "''"
  zero_width      | "\u{200B}"
  stray_accent    | " \u{301}"
  emoji           | "👩‍👧"
}

// What keyboards and word processors put where an apostrophe is meant.
table Apostrophe | written: Str {
  straight       | "'"
  closing_quote  | "’"
  opening_quote  | "‘"
  reversed_quote | "‛"
  modifier       | "ʼ"
  acute          | "´"
  grave          | "`"
  prime          | "′"
  full_width     | "＇"
}

test "an apostrophe of any kind is no part of a word that it only stands beside" {
  quote = each(Apostrophe.all).written
  report = assess(small_course(), skills("cat"), "{quote}cat{quote} {quote}cat{quote}{quote}cat")
  expect report.share.words == 3 and report.share.percent == 100
}

type FewLetters = List<Letter> where 1 <= it.size <= 2
data Written { letters: FewLetters, possessive: Apostrophe?, then: Gap }

test "the report finds the words that a passage was built from" (
  opening: Gap?,
  built: List<Written>,
) {
  var course = course_with("c=X 2=X é=X ω=X '=X s=X")
  var pieces = List<Text>(), spellings = List<Text>()
  if opening is some(gap) { pieces.push(gap.written) }
  for word in built {
    spelling = word.letters.map(it => it.plain).join("")
      + if word.possessive is not none { "'s" } else { "" }
    if not course.words.has(spelling) {
      add_words(edit course, "{spelling}=X" + ".X".repeat(spelling.char_count() - 1))
    }

    spellings.push(spelling)
    for letter in word.letters { pieces.push(letter.written) }
    if word.possessive is some(apostrophe) { pieces += [apostrophe.written, "S"] }
    pieces.push(word.then.written)
  }

  report = assess(course, skills(""), pieces.join(""))
  expect report.pieces.map(piece => piece.text) == pieces
  expect report.words.map(word => (word.spelling, Int(word.count)))
    == Set.of(spellings).map(spelling => (spelling, spellings.count(it => it == spelling)))
}

table Hyphen | written: Str {
  keyboard   | "-"
  typeset    | "\u{2010}"
  soft       | "\u{AD}"
}

table Blanks | written: Str {
  nothing    | ""
  space      | " "
  tab        | "\t"
  several    | "\t  \t "
}

table LineEnding | written: Str {
  lf             | "\n"
  cr_lf          | "\r\n"
  cr             | "\r"
}

data Break { hyphen: Hyphen, before: Blanks, ending: LineEnding, after: Blanks }

fn Break.written(self) -> Text {
  "{@hyphen.written}{@before.written}{@ending.written}{@after.written}"
}

// A word of each kind, with a bar wherever it can be broken.
table Breakable  | barred: Str {
  readable       | "C|a|t"
  taught_whole   | "t|h|e"
  needs_teaching | "s|H|i|p"
  soft_hyphen    | "s\u{AD}|h|i|p"
  unlisted       | "c|a|f|e\u{301}|s"
  apostrophe     | "t|h|e|y’r|e"
  number         | "2|½|n|d"
  unlistable     | "X\u{301}|a\u{AD}|b"
}

type FewBreaks = List<Break?> where 1 <= it.size <= 4
data Broken { word: Breakable, is_long: Bool, breaks: FewBreaks, then: Gap }

// Returns the word cut at each place where it can be broken. A long "cat" has just as many letters
// as a listed word may have, and a long "ship" has too many.
fn Broken.parts(self) -> List<Text> {
  barred = List.filled(if @is_long { 16 } else { 1 }, @word.barred).join("|")
  barred.split('|').map(part => copy part)
}

test "breaking words changes nothing in the report but the pieces' text" (built: List<Broken>) {
  var course = small_course()
  add_words(edit course, "cat".repeat(16) + "=K.AE.T" + ".K.AE.T".repeat(15))
  course.lessons.put("sh", Lesson { title: "sh", position: 1, teaches: skills("sh=SH").keys() })
  known = skills("a=AE c=K i=IH p=P t=T the")

  // `breaks` says what follows so many bytes of the whole passage.
  var whole = "", broken = "", breaks = Map<Int, Text>()
  for word in built {
    for at, part in word.parts() {
      if at > 0 and word.breaks[at % word.breaks.size] is some(added) {
        breaks[whole.size] = added.written()
        broken += added.written()
      }

      whole += part
      broken += part
    }

    whole += word.then.written
    broken += word.then.written
  }

  var expected = assess(course, known, whole), done = 0
  for edit piece in expected.pieces {
    var text = ""
    for c in piece.text.chars {
      done += c.utf8_size()
      text.push_char(c)
      if breaks.get(done) is some(added) { text += added }
    }

    piece.text = text
  }

  report = assess(course, known, broken)
  expect report == expected
  expect report.pieces.map(piece => piece.text).join("") == broken
}
