// What a change to the course has to meet. `State.rules` enforces each public function here.
import ./course { Course }
import ./state { tutor_role }

const max_words = 250_000
const max_letter_groups = 5_000
const max_lessons = 500

// A student's change passes too, so long as it edits none of these tables.
pub fn is_by_tutor(before: Course, after: Course, role: Int) -> Bool {
  // A new table won't compile until it's listed here.
  Course { words, patterns, suffix_rules, lessons, suffix_sounds } = after
  is_tutor = role >= tutor_role
  words.all_changes(before.words, (_, _, _) => is_tutor)
    and patterns.all_changes(before.patterns, (_, _, _) => is_tutor)
    and suffix_rules.all_changes(before.suffix_rules, (_, _, _) => is_tutor)
    and lessons.all_changes(before.lessons, (_, _, _) => is_tutor)
    and suffix_sounds.all_changes(before.suffix_sounds, (_, _, _) => is_tutor)
}

pub fn words_are_within_limit(course: Course) -> Bool { course.words.size() <= max_words }

pub fn patterns_are_within_limit(course: Course) -> Bool {
  course.patterns.size() <= max_letter_groups
}

pub fn lessons_are_within_limit(course: Course) -> Bool { course.lessons.size() <= max_lessons }

pub fn lessons_are_covered(before: Course, after: Course) -> Bool {
  // Reading every lesson is slow, and an unchanged one can only have lost what was taken away.
  if takes_nothing_away(before, after) {
    after.lessons.all_new_values(
      before.lessons,
      lesson => lesson.teaches,
      skills => skills.all(skill => after.has_skill(skill)),
    )
  } else {
    after.lessons.all().values().all(lesson => lesson.teaches.all(skill => after.has_skill(skill)))
  }
}

// An edited word can still be taught whole, but an edited group of letters may have lost a sound.
fn takes_nothing_away(before: Course, after: Course) -> Bool {
  // `all_old_rows` visits the rows that were edited or removed, so `false` asks that there be none.
  after.words.all_changes(before.words, (_, _, new_row) => new_row is not none)
    and after.patterns.all_old_rows(before.patterns, _ => false)
}

pub fn settings_are_covered(before: Course, after: Course) -> Bool {
  after.suffix_sounds.all_changes(
    before.suffix_sounds,
    (suffix, _, _) => covers_setting(after, suffix),
  )
    and after.patterns.all_changes(
      before.patterns,
      (letters, _, _) => covers_setting(after, letters),
    )
}

fn covers_setting(course: Course, suffix: Str) -> Bool {
  course.suffix_sounds.read(suffix, setting => course.has_sounds_of(suffix, setting)) != false
}
