import random
import ./course { RuleUse }
import ./patterns { Pattern, SuffixRule }
import ./samples { add_words, all_suffixes, course_with, describe, word_family }
import ./sounds { Pronunciation }

fn english() -> Course {
  var course = course_with("""
    a=AE c=K d=D e=EH e=IY ee=IY er=ER h=HH i=IH i_e=AY m=M n=N ng=NG o=AA o_e=OW or=AO.R p=P r=R
    s=S s=Z sh=SH ss=S t=T ve=V y=AY
    -ed=D -ed=T -er=ER -es=Z -ful=F.AH.L -ing=IH.NG -ly=L.IY -ly=IY -s=Z -y=IY
    """)

  add_words(edit course, """
    hop=HH.AA.P hopping=HH.AA.P.IH.NG hopped=HH.AA.P.T hopper=HH.AA.P.ER hope=HH.OW.P
    hoping=HH.OW.P.IH.NG hopeful=HH.OW.P.F.AH.L hopefully=HH.OW.P.F.AH.L.IY cry=K.R.AY
    cried=K.R.AY.D crying=K.R.AY.IH.NG have=HH.AE.V having=HH.AE.V.IH.NG shine=SH.AY.N
    shiny=SH.AY.N.IY shinier=SH.AY.N.IY.ER pass=P.AE.S passing=P.AE.S.IH.NG home=HH.OW.M
    homes=HH.OW.M.Z see=S.IY seed=S.IY.D her=HH.ER herring=HH.EH.R.IH.NG corn=K.AO.R.N
    corner=K.AO.R.N.ER tapping=T.AE.P.IH.NG acme=AE.K.M.IY acmes=AE.K.M.IY.Z acmed=AE.K.M.IY.D
    """)

  course.suffix_rules.put("double_consonant", RuleUse { suffixes: ["-ed", "-ing"] })
  course.suffix_rules.put("drop_e", RuleUse { suffixes: ["-ed", "-es", "-ing", "-y"] })
  course.suffix_rules.put("y_to_i", RuleUse { suffixes: ["-ed", "-er"] })
  course
}

fn split_in(course: Course, spelling: Str) -> Text {
  word = course.words.get(spelling) else panic("it isn't listed")
  describe(course, split(course, spelling, word.pronunciations[0]))
}

fn split_english(spelling: Str) -> Text { split_in(english(), spelling) }

test split_english {
  "hopping"   => "h=HH o=AA pp=P(p)+double_consonant ing=IH.NG(-ing)"
  "hopped"    => "h=HH o=AA pp=P(p)+double_consonant ed=T(-ed)"
  "hoping"    => "h=HH o=OW(o_e) p=P ing=IH.NG(-ing)+drop_e"
  "having"    => "h=HH a=AE v=V(ve) ing=IH.NG(-ing)+drop_e"
  "cried"     => "c=K r=R i=AY(y)+y_to_i ed=D(-ed)"
  "crying"    => "c=K r=R y=AY ing=IH.NG(-ing)"
  "passing"   => "p=P a=AE ss=S ing=IH.NG(-ing)"
  "homes"     => "h=HH o=OW(o_e) m=M e=(o_e) s=Z(-s)"
  "hopefully" => "h=HH o=OW(o_e) p=P e=(o_e) ful=F.AH.L(-ful) ly=IY(-ly)"
  "shinier"   => "sh=SH i=AY(i_e) n=N i=IY(-y)+drop_e+y_to_i er=ER(-er)"
}

test "a word that only looks built from another is split by its letters" {
  expect split_english("seed") == "s=S ee=IY d=D"
  expect split_english("acmed") == "a=AE c=K m=M e=IY d=D"
  expect split_english("herring") == "h=HH e=EH r=R r=? i=IH ng=NG"
}

test "a suffix needs its base on the list, and a rule that covers it" {
  expect split_english("tapping") == "t=T a=AE p=P p=? i=IH ng=NG"
  expect split_english("hopper") == "h=HH o=AA p=P p=? er=ER"
}

test "an e is dropped after a u too" {
  var course = english()
  add_words(edit course, "sue=S.UW suing=S.UW.IH.NG")
  expect split_in(course, "suing") == "s=S u=UW(ue)? ing=IH.NG(-ing)+drop_e"
}

test "a tutor can say that a word has no suffix" {
  var course = english()
  expect split_in(course, "corner") == "c=K or=AO.R n=N er=ER(-er)"
  expect course.words.update("corner", word => word.may_have_suffix = false)
  expect split_in(course, "corner") == "c=K or=AO.R n=N er=ER"
}

test "a word that only looks like another and -s is a base once a tutor says so" {
  var course = english()
  add_words(edit course, "new=N.UW news=N.UW.Z newsy=N.UW.Z.IY")
  expect not split_in(course, "newsy").contains("(-")
  expect course.words.update("news", word => word.may_have_suffix = false)
  expect split_in(course, "newsy") == "n=N ew=UW? s=Z y=IY(-y)"
}

// The code takes a suffix off a word. This model works the other way: it adds every suffix to every
// listed word by every rule, and sees which of them give the word.
const all_rules: List<SuffixRule?> = [none, :double_consonant, :drop_e, :y_to_i]

fn stem_of(base: Str, rule: SuffixRule?) -> Text? {
  consonants = "bcdfghjklmnpqrstvwxyz"
  match (rule, base.bytes) {
    (none, _) => base
    (some(:double_consonant), [.., last]) if consonants.has(last) => base + base.last_bytes(1)
    (some(:drop_e), [.., before, 'e']) if consonants.has(before) or before == 'u' =>
      base[..base.size - 1]
    (some(:y_to_i), [.., 'y']) => base[..base.size - 1] + "i"
    else => none
  }
}

fn modeled_split(course: Course, spelling: Str, said: Str) -> List<Part> {
  whole = align.align(course, spelling, said)
  if course.words.get(spelling)?.may_have_suffix != true { return whole }
  for rule in all_rules {
    for suffix in all_suffixes.words().map(samples.pattern) {
      if rule is some(used)
          and course.suffix_rules.read(used.name, it => it.suffixes.has(suffix.letters)) != true {
        continue
      }

      for (base, word) in course.words.all().to_list() {
        stem = stem_of(base, rule) else continue
        if stem + suffix.letters[1..] != spelling { continue }
        base_said =
          word.pronunciations.first_where(it => "{it} {suffix.sounds}" == said) else continue
        if word.may_have_suffix and with_s(course).has((base, base_said)) { continue }
        if rule is none and is_inside_team(course, spelling, stem.size, base_said) { continue }
        return with_suffix(modeled_split(course, base, base_said), stem, suffix, rule) else whole
      }
    }
  }

  whole
}

// Returns the letters and sounds of each listed word with -s added.
fn with_s(course: Course) -> List<(Text, Text)> {
  course.words.all().to_list().flat_map(((spelling, word)) => {
    word.pronunciations.flat_map(said => ["S", "Z"].map(s => ("{spelling}s", "{said} {s}")))
  })
}

fn is_inside_team(course: Course, spelling: Str, cut: Size, said: Pronunciation) -> Bool {
  pair = spelling[cut - 1..cut + 1]
  with_e = course.words.read(spelling[..cut + 1], word => word.pronunciations.has(said))
  pair == "ee" or ("ae ie oe ue ye".contains(pair) and with_e == true)
}

// Returns none if that would drop an e that's heard.
fn with_suffix(base: [Part], stem: Str, suffix: Pattern, rule: SuffixRule?) -> List<Part>? {
  (start, last) = (base[..base.size - 1], base[base.size - 1])
  changed = Part {
    ..last,
    letters: stem[start.sum(part => part.letters.size)..],
    rules: last.rules + SuffixRule.all.filter(it => rule == it and it is not :drop_e),
  }

  ending = Part {
    letters: suffix.letters[1..],
    sounds: suffix.sounds,
    pattern: suffix,
    rules: if rule == :drop_e { [:drop_e] } else { [] },
  }

  if changed.letters.is_empty() and not changed.sounds.is_empty() { return none }
  (start + [changed, ending]).filter(part => not part.letters.is_empty())
}

test "taking suffixes off agrees with adding them" (seed: u64) {
  var rng = random.new(seed)
  course = word_family(edit rng)
  for (spelling, word) in course.words.all().to_list() {
    for said in word.pronunciations {
      expect split(course, spelling, said) == modeled_split(course, spelling, said)
    }
  }
}

// The harm: a student is credited with an -s in the middle of a word, where it's no suffix at all.
test "nothing follows -s in a split" (seed: u64) {
  var rng = random.new(seed)
  var course = word_family(edit rng)
  for rule in SuffixRule.all {
    // As in English, adding -s changes no letters.
    suffixes = course.suffixes_for(rule).filter(suffix => suffix != "-s")
    course.suffix_rules.put(rule.name, RuleUse { suffixes })
  }

  for (spelling, word) in course.words.all().to_list() {
    for said in word.pronunciations {
      parts = split(course, spelling, said)
      expect parts[..parts.size - 1].all(part => part.pattern.letters != "-s")
    }
  }
}

test "a suffix can have the most letters that a pattern can, and leave just one" {
  var course = course_with("a=A -bcdéfghi=B")
  add_words(edit course, "a=A abcdéfghi=A.B")
  expect split_in(course, "abcdéfghi") == "a=A bcdéfghi=B(-bcdéfghi)"
}
