import random
import ./course { RuleUse, SuffixSetting, Word }
import ./samples { add_words, course_with }

fn english() -> Course {
  var course = course_with("e=IY m=M -ed=D -ed=T -ed=IH.D -es=Z -ful=F.AH.L -ing=IH.NG -ly=IY -s=Z")
  add_words(edit course, """
    can=K.AE.N hop=HH.AA.P hope=HH.OW.P hopeful=HH.OW.P.F.AH.L cry=K.R.AY acme=AE.K.M.IY we=W.IY
    pi=P.AY pie=P.AY
    """)

  course.suffix_rules.put("double_consonant", RuleUse { suffixes: ["-ed", "-ing"] })
  course.suffix_rules.put("drop_e", RuleUse { suffixes: ["-ed", "-ing"] })
  course.suffix_rules.put("y_to_i", RuleUse { suffixes: ["-ed"] })
  course.suffix_sounds.put("-ed", SuffixSetting {
    after: Map.of_pairs([("P", "T")]),
    otherwise: "D",
  })

  course
}

fn drafts_in(course: Course, spelling: Str) -> Text {
  drafts_for(course, spelling)
    .map(draft => "{draft.sounds}, {draft.base}{draft.suffix}, {draft.rule?.name else "no rule"}")
    .join("; ")
}

fn draft_english(spelling: Str) -> Text { drafts_in(english(), spelling) }

test draft_english {
  "hopped"    => "HH AA P T, hop-ed, double_consonant"
  "hoping"    => "HH OW P IH NG, hope-ing, drop_e"
  "cried"     => "K R AY D, cry-ed, y_to_i"
  "cans"      => "K AE N Z, can-s, no rule"
  "hopefully" => "HH OW P F AH L IY, hopeful-ly, no rule"
  "pies"      => "P AY Z, pie-s, no rule"
  "caned"     => ""
  "cries"     => ""
  "acming"    => ""
  "weed"      => ""
  "hoppings"  => ""
  "ing"       => ""
}

test doubles_its_end {
  "up"    => true
  "strap" => true
  "yap"   => true
  "écran" => true
  "a"     => false
  "gym"   => false
  "rain"  => false
  "quit"  => false
  "jump"  => false
  "visit" => false
  "saw"   => false
  "box"   => false
  "day"   => false
  "a4"    => false
}

test "sounds that are left out for one base aren't drafted from another" {
  var course = english()
  add_words(edit course, "cane=K.AE.N cane=K.EY.N")
  expect drafts_in(course, "caned") == "K EY N D, cane-ed, drop_e"

  // With IH D this would be split as its second pronunciation and D, which the setting rules out.
  add_words(edit course, "end=EH.N.D end=EH.N.D.IH")
  course.suffix_sounds.put("-ed", SuffixSetting { after: Map(), otherwise: "IH D" })
  expect drafts_in(course, "ended") == "EH N D IH IH D, end-ed, no rule"
}

test "a word has the first eight of its drafts, in code point order" {
  var course = course_with("-s=b -s=𝑧 -s=ﬆ -s=Z -s=Z.Z")
  add_words(edit course, "a=ə a=AH")
  expect drafts_for(course, "as").map(draft => draft.sounds).join(",")
    == "AH Z,AH Z Z,AH b,AH ﬆ,AH 𝑧,ə Z,ə Z Z,ə b"
}

test "a draft has at most 48 letters and 48 sounds" {
  var course = english()
  (letters, said) = (each(47, 48), each(47, 48))
  base = "é".repeat(letters)
  add_words(edit course, "{base}=A{".A".repeat(said - 1)}")
  expect drafts_for(course, "{base}s").size == if letters == 47 and said == 47 { 1 } else { 0 }
}

// NOTES.md's definition, taken literally: list the word with these sounds, and read its split.
fn modeled_draft(course: Course, spelling: Str, said: Str) -> Draft? {
  var listed = copy course
  listed.words.put(spelling, Word { pronunciations: [said] })
  [.., before, last] = split.split(listed, spelling, said) else return none
  suffix = last.pattern.letters
  if not suffix.starts_with("-") { return none }

  stem = spelling.trim_suffix(last.letters)
  var draft = Draft { sounds: said, base: stem, suffix, rule: none }
  if last.rules.has(:drop_e) {
    draft = Draft { ..draft, base: stem + "e", rule: :drop_e }
  } else if before.rules.has(:double_consonant) {
    draft = Draft { ..draft, base: stem[..stem.size - 1], rule: :double_consonant }
  } else if before.rules.has(:y_to_i) {
    draft = Draft { ..draft, base: stem[..stem.size - 1] + "y", rule: :y_to_i }
  } else if course.suffixes_for(:double_consonant).has(suffix)
      and stem.bytes.count(letter => "aeiou".has(letter)) == 1
      and stem.bytes is [.., vowel, end]
      and "aeiou".has(vowel)
      and "bcdfghjklmnpqrstvz".has(end) {
    return none
  }

  setting = course.suffix_sounds.get(suffix) else return draft
  var wanted = copy setting.otherwise
  for symbol, sound in setting.after {
    if " {said}".ends_with(" {symbol} {last.sounds}") { wanted = sound }
  }

  if last.sounds == wanted { draft } else { none }
}

// Tries every listed word's sounds, followed by those of every suffix.
fn modeled_drafts(course: Course, spelling: Str) -> List<Draft> {
  var tried = Set<Text>()
  for word in course.words.all().values() {
    for said in word.pronunciations {
      for suffix in samples.all_suffixes.words() {
        tried.add("{said} {samples.pattern(suffix).sounds}")
      }
    }
  }

  copy tried.keys()
    .sorted()
    .filter_map(said => modeled_draft(course, spelling, said))
    .first_items(8)
}

test "the drafts are just what listing the word would bear out" (seed: u64) {
  var rng = random.new(seed)
  var family = samples.word_family(edit rng)
  if rng.below(2) == 0 {
    (usual, other) = if rng.below(2) == 0 { ("D", "I D") } else { ("I D", "D") }
    var setting = SuffixSetting { after: Map(), otherwise: usual }
    for _ in 0..2 { setting.after[samples.one_of(edit rng, "D I T")] = other }
    family.suffix_sounds.put("-ed", setting)
  }

  spellings = family.words.all().keys()
  for _ in 0..4 {
    spelling = spellings[rng.below(spellings.size)]
    var course = copy family
    course.words.remove(spelling)
    expect drafts_for(course, spelling) == modeled_drafts(course, spelling)
  }
}

test "a setting changes no report, even where listed words go against it" (seed: u64) {
  var rng = random.new(seed)
  var course = samples.word_family(edit rng)
  (known, passage) =
    (samples.skills("a=A t=T -ed=D"), course.words.all().keys().join(" ") + " taed")
  before = report.assess(course, known, passage)
  course.suffix_sounds.put("-ed", SuffixSetting {
    after: Map.of_pairs([("T", "I D")]),
    otherwise: "D",
  })

  expect report.assess(course, known, passage) == before
}

test "unknown words go by how often they come, and then by where they first do" {
  drafted =
    draft_passage(english(), "Zed cans hop X\u{301}s, hoping hops; hop hop-\ns HOPING 2 2 2")
  expect drafted.unknown.map(word => "{word.spelling} {word.count}")
    == ["2 3", "hoping 2", "hops 2", "zed 1", "cans 1", "X\u{301}s 1"]
  expect drafted.ready.map(word => word.spelling) == ["hoping", "hops", "cans"]
}

// Drafts "0s" to "1000s", whose bases all have these sounds.
fn draft_numbers(said: Str) -> Drafted {
  var course = course_with("-s=Z")
  for number in 0..=1_000 {
    course.words.put("{number}", Word { pronunciations: [said] })
  }

  draft_passage(course, "zed " + List.filled_by(1_001, number => "{number}s").join(" "))
}

test "the first 1,000 words with one draft are ready" {
  drafted = draft_numbers("A")
  expect drafted.unknown.size == 1_002
  expect drafted.ready
    == List.filled_by(1_000, number => ReadyWord { spelling: "{number}s", sounds: ["A Z"] })
}

test "the ready words fit in one request, however their sounds are escaped" {
  ready = draft_numbers(List.filled(47, "\"".repeat(16)).join(" ")).ready
  body = `{"words":` + json.encode(ready) + "}"
  expect body.size <= 1_000_000 < body.size + 1 + json.encode(ready[ready.size - 1]).size
}
