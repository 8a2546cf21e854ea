test spelling_of {
  "Ship"                => "ship"
  "can’t"               => "can't"
  "3rd"                 => "3rd"
  "CAFE\u{301}"         => "café"
  "cat\u{AD}a\u{AD}log" => "catalog"
  ""                    => none
  "ice cream"           => none
  "well-fed"            => none
  "'tis"                => none
  "dogs'"               => none
  "x\u{301}"            => none
}

test "a spelling has at most 48 letters" {
  expect spelling_of("é".repeat(48)) == "é".repeat(48)
  expect spelling_of("a".repeat(49)) is none
}

test "a spelling is its own spelling" (written: Text) {
  if spelling_of("a{written}") is some(spelling) { expect spelling_of(spelling) == spelling }
}

fn words_in(passage: Str) -> Text {
  segments(passage).filter(it => it.is_word).map(it => copy it.text).join("|")
}

test words_in {
  ""                             => ""
  " ...\r\n"                     => ""
  "'Run,' said Sam’s dog."       => "Run|said|Sam’s|dog"
  "a well-fed cat—the dogs' 2nd" => "a|well|fed|cat|the|dogs|2nd"
  "cat\u{AD}nap cat\u{200B}nap"  => "cat\u{AD}nap|cat|nap"
  "\u{FEFF}hi🙂there\u{A0}it''s" => "hi|there|it|s"
}

fn characters_with(property: Str) -> List<Char> {
  ranges = unicode.property_ranges(property) else panic("no such property")
  var found = List<Char>()
  for range in ranges.chunks(2) {
    for point in range[0]..=range[1] { found.push(Char.of(u32(point)) else continue) }
  }

  found
}

test "nothing that Unicode calls a letter or a number is passed over as punctuation" {
  for c in characters_with(each("Alphabetic", "Number")) {
    expect words_in("a{c}a") == "a{c}a"
    if c == 'ʼ' or unicode.category(c).label.starts_with("M") { continue }
    expect words_in("({c})") == "{c}"
  }
}

test "spaces, dashes and brackets always part two words" {
  for c in characters_with(each("White_Space", "Pd", "Ps", "Pe")) {
    expect words_in("a{c}a") == "a|a"
  }
}

// Returns every text of up to that many of the characters.
fn texts_from(characters: Str, most: Int) -> List<Text> {
  var found: List<Text> = [""]
  if most == 0 { return found }
  for rest in texts_from(characters, most - 1) {
    for c in characters.chars { found.push("{c}{rest}") }
  }

  found
}

test "of all the short runs of dashes and spaces, just the breaks join two words" {
  var breaks = Set<Text>()
  for hyphen in "-\u{2010}\u{AD}".chars {
    for before in texts_from(" \t", 3) {
      for ending in ["\n", "\r\n", "\r"] {
        for after in texts_from(" \t", 3) { breaks.add("{hyphen}{before}{ending}{after}") }
      }
    }
  }

  for between in texts_from("-\u{2010}\u{AD}\u{2011} \t\u{A0}\r\n\u{C}", 5) {
    // Soft hyphens belong to the letter before them, so a break may come after some.
    var rest = between[..]
    while not breaks.has(rest) and rest.strip_prefix("\u{AD}") is some(shorter) { rest = shorter }

    passage = "a{between}b"
    expect (words_in(passage) == passage) == (rest.is_empty() or breaks.has(rest))
    expect (spelling_of(passage) is not none) == rest.is_empty()
  }
}

test "a break has a letter or a number on each side" {
  line_end = each("-\n", "\u{2010}\r", "\u{AD}\r\n")
  for before in ["", "a ", "a.", "a'", "aʼ", "a\u{200B}", " \u{301}"] {
    expect words_in("{before}{line_end}b") == words_in("{before} b")
  }

  for after in ["", "'b", "ʼb", "(b", "\u{301}b", "\u{AD}b", "{line_end}b"] {
    expect words_in("a{line_end}{after}") == words_in("a{line_end}.{after}")
  }
}

test "a spelling is its own spelling, whichever letter it has and wherever" {
  (before, after) = (each("", "a"), each("", "\u{301}", "\u{AD}\u{301}"))
  for c in characters_with("Alphabetic") {
    if spelling_of("{before}{c}{after}") is some(spelling) {
      expect spelling_of(spelling) == spelling
    }
  }
}

// The search for a split and the check of it both rely on this.
test "the consonants are the plain small letters other than a, e, i, o and u" {
  expect text_of("abcdefghijklmnopqrstuvwxyzé'2".char_list().filter(is_consonant))
    == "bcdfghjklmnpqrstvwxyz"
}
