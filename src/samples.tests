// Builds small courses for the other modules' tests.
import ./align { Part }
import ./course { Course, Letters }
import ./patterns { Pattern }

// Reads a pattern that's written as "x=K.S", or as "e=" if it's silent.
pub fn pattern(written: Str) -> Pattern {
  (letters, sounds) = written.cut('=')
  Pattern { letters, sounds: (sounds else panic("a pattern needs its =")).replace(".", " ") }
}

pub fn course_with(patterns: Str) -> Course {
  var course = Course {}
  for written in patterns.words() {
    Pattern { letters, sounds } = pattern(written)
    if not course.patterns.update(letters, row => row.sounds.push(sounds)) {
      course.patterns.put(letters, Letters { sounds: [sounds] })
    }
  }

  course
}

// Writes each part as its letters and sounds, followed by its pattern's letters if they differ, or
// by "?" if the course lacks the pattern.
pub fn describe(course: Course, parts: [Part]) -> Text {
  parts
    .map(part => {
      var text = "{part.letters}={part.sounds.replace(" ", ".")}"
      if part.pattern.letters != part.letters { text.add("({part.pattern.letters})") }
      if not course.has_pattern(part.pattern) { text.add("?") }
      text
    })
    .join(" ")
}
