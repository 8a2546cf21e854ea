// Builds small courses for the other modules' tests.
import random
import ./align { Part }
import ./course { Course, Letters, RuleUse, Word }
import ./lessons { Skill }
import ./patterns { Pattern, SuffixRule }

// Reads a pattern that's written as "x=K.S", or as "e=" if it's silent.
pub fn pattern(written: Str) -> Pattern {
  (letters, sounds) = written.cut('=')
  Pattern { letters, sounds: (sounds else panic("a pattern needs its =")).replace(".", " ") }
}

// Reads patterns, rules such as "+drop_e", and whole words.
pub fn skills(written: Str) -> Set<Skill> {
  Set.of(written.words().map(item => {
    if item.strip_prefix("+") is some(rule) {
      return Skill.suffix_rule(SuffixRule.from_name(rule) else panic("no such rule"))
    }

    if item.has('=') { Skill.pattern(pattern(item)) } else { Skill.whole_word(item) }
  }))
}

pub fn course_with(patterns: Str) -> Course {
  var course = Course {}
  for written in patterns.words() {
    Pattern { letters, sounds } = pattern(written)
    if not course.patterns.update(letters, row => row.sounds.push(sounds)) {
      course.patterns.put(letters, Letters { sounds: [sounds] })
    }
  }

  course
}

// Adds words that are written as patterns are. One that's given twice gets both pronunciations.
pub fn add_words(edit course: Course, words: Str) {
  for written in words.words() { add_word(edit course, pattern(written)) }
}

// A word that's already listed keeps up to three of its other pronunciations.
fn add_word(edit course: Course, new: Pattern, may_have_suffix: Bool = true) {
  others = course.words.read(new.letters, word => copy word.pronunciations.first_items(3)) else []
  course.words.put(new.letters, Word { pronunciations: others + [new.sounds], may_have_suffix })
}

// Writes each part as its letters and sounds, followed by its pattern's letters if they differ, or
// by "?" if the course lacks the pattern, and then by its rules.
pub fn describe(course: Course, parts: [Part]) -> Text {
  parts
    .map(part => {
      var text = "{part.letters}={part.sounds.replace(" ", ".")}"
      if part.pattern.letters != part.letters { text.add("({part.pattern.letters})") }
      if not course.has_pattern(part.pattern) { text.add("?") }
      for rule in part.rules { text.add("+{rule.name}") }
      text
    })
    .join(" ")
}

// Longest first. They overlap, so that a word can often be built in several ways.
pub const all_suffixes = "-ted=D -ed=D -ed=I.D -te=T -d=D -e=I -s=Z -s=S -y=I"

pub fn one_of(edit rng: random.Rng, choices: Str) -> Text {
  items = choices.words().list()
  items[rng.below(items.size)]
}

// Lists words that are built on each other, many of them nearly by the rules but not quite.
pub fn word_family(edit rng: random.Rng) -> Course {
  var course = course_with("{all_suffixes} a=A a_e=A d=D e=I t=T ty=T.I ue=U y=I de=D s=Z se=Z")
  for rule in SuffixRule.all {
    var suffixes = List<Text>()
    for _ in 0..8 {
      suffixes.push_unique(pattern(one_of(edit rng, all_suffixes)).letters)
    }

    course.suffix_rules.put(rule.name, RuleUse { suffixes })
  }

  roots =
    "at=A.T att=A.T ate=A.T ate=A.T.I atte=A.T aty=A.T.I ay=A.I de=D tue=T.U tee=T.I ta=T.A e=I"
  var listed = List<Pattern>()
  for turn in 0..24 {
    var new = pattern(one_of(edit rng, roots))
    if turn >= 4 {
      base = listed[rng.below(listed.size)]
      (start, last) = (base.letters[..base.letters.size - 1], base.letters.last_bytes(1))
      stem = start + ["{last}", "{last}{last}", "", "i"][rng.below(4)]
      suffix = pattern(one_of(edit rng, "{all_suffixes} -ed=T"))
      new = Pattern { letters: stem + suffix.letters[1..], sounds: "{base.sounds} {suffix.sounds}" }
    }

    add_word(edit course, new, may_have_suffix: rng.below(10) > 0)
    listed.push(new)
  }

  // Words like "teas", "tease" and "teasing". Some end in a sound that -s doesn't have.
  for _ in 0..3 {
    base = listed[rng.below(listed.size)]
    suffix = pattern(one_of(edit rng, all_suffixes))
    said = "{base.sounds} {one_of(edit rng, "Z Z S ZH")}"
    ending = one_of(edit rng, "s s ss") + suffix.letters[1..]
    for (letters, sounds) in [("s", said), ("se", said), (ending, "{said} {suffix.sounds}")] {
      if rng.below(5) == 0 { continue }
      new = Pattern { letters: base.letters + letters, sounds }
      add_word(edit course, new, may_have_suffix: rng.below(4) > 0)
    }
  }

  course
}
