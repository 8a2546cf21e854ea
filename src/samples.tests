// Builds small courses for the other modules' tests.
import ./align { Part }
import ./course { Course, Letters, Word }
import ./patterns { Pattern }

// Reads a pattern that's written as "x=K.S", or as "e=" if it's silent.
pub fn pattern(written: Str) -> Pattern {
  (letters, sounds) = written.cut('=')
  Pattern { letters, sounds: (sounds else panic("a pattern needs its =")).replace(".", " ") }
}

pub fn course_with(patterns: Str) -> Course {
  var course = Course {}
  for written in patterns.words() {
    Pattern { letters, sounds } = pattern(written)
    if not course.patterns.update(letters, row => row.sounds.push(sounds)) {
      course.patterns.put(letters, Letters { sounds: [sounds] })
    }
  }

  course
}

// Adds words that are written as patterns are. One that's given twice gets both pronunciations.
pub fn add_words(edit course: Course, words: Str) {
  for written in words.words() {
    Pattern { letters, sounds } = pattern(written)
    if not course.words.update(letters, word => word.pronunciations.push(sounds)) {
      course.words.put(letters, Word { pronunciations: [sounds] })
    }
  }
}

// Writes each part as its letters and sounds, followed by its pattern's letters if they differ, or
// by "?" if the course lacks the pattern, and then by its rules.
pub fn describe(course: Course, parts: [Part]) -> Text {
  parts
    .map(part => {
      var text = "{part.letters}={part.sounds.replace(" ", ".")}"
      if part.pattern.letters != part.letters { text.add("({part.pattern.letters})") }
      if not course.has_pattern(part.pattern) { text.add("?") }
      for rule in part.rules { text.add("+{rule.name}") }
      text
    })
    .join(" ")
}
