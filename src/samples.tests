// Builds small courses for the other modules' tests.
import ./align { Part }
import ./course { Course, Letters, Word }
import ./lessons { Skill }
import ./patterns { Pattern, SuffixRule }

// Reads a pattern that's written as "x=K.S", or as "e=" if it's silent.
pub fn pattern(written: Str) -> Pattern {
  (letters, sounds) = written.cut('=')
  Pattern { letters, sounds: (sounds else panic("a pattern needs its =")).replace(".", " ") }
}

// Reads patterns, rules such as "+drop_e", and whole words.
pub fn skills(written: Str) -> Set<Skill> {
  Set.of(written.words().map(item => {
    if item.strip_prefix("+") is some(rule) {
      return Skill.suffix_rule(SuffixRule.from_name(rule) else panic("no such rule"))
    }

    if item.has('=') { Skill.pattern(pattern(item)) } else { Skill.whole_word(item) }
  }))
}

pub fn course_with(patterns: Str) -> Course {
  var course = Course {}
  for written in patterns.words() {
    Pattern { letters, sounds } = pattern(written)
    if not course.patterns.update(letters, row => row.sounds.push(sounds)) {
      course.patterns.put(letters, Letters { sounds: [sounds] })
    }
  }

  course
}

// Adds words that are written as patterns are. One that's given twice gets both pronunciations.
pub fn add_words(edit course: Course, words: Str) {
  for written in words.words() {
    Pattern { letters, sounds } = pattern(written)
    if not course.words.update(letters, word => word.pronunciations.push(sounds)) {
      course.words.put(letters, Word { pronunciations: [sounds] })
    }
  }
}

// Writes each part as its letters and sounds, followed by its pattern's letters if they differ, or
// by "?" if the course lacks the pattern, and then by its rules.
pub fn describe(course: Course, parts: [Part]) -> Text {
  parts
    .map(part => {
      var text = "{part.letters}={part.sounds.replace(" ", ".")}"
      if part.pattern.letters != part.letters { text.add("({part.pattern.letters})") }
      if not course.has_pattern(part.pattern) { text.add("?") }
      for rule in part.rules { text.add("+{rule.name}") }
      text
    })
    .join(" ")
}
