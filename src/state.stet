// The stored data, and the list of rules that every change to it follows.
import error
import server/private_rows { Private }
import server/saved_state { Tx }
import server/store
import ./course { Course }
import ./course_rules
import ./lessons { LessonId, TaughtLesson }
import ./record_rules

// A member with no role is a student. Head tutors have `head_tutor_role` or more.
pub const tutor_role = 1
pub const head_tutor_role = 2

pub type State {
  pub course: Course = Course {},
  // by student and lesson
  pub taught: store.Table<(Text, Text), Private<TaughtLesson>, store.InMemory, TaughtIndexes> =
    store.Table(),
}

pub State is store.Tables

pub data TaughtIndexes { lesson: store.Index<Text> }

pub TaughtIndexes is store.Indexes<(Text, Text), Private<TaughtLesson>> {
  fn add_keys(edit self, key: (Text, Text), _row: Private<TaughtLesson>) { @lesson.add(key.1) }
}

pub const database = saved_state.Database<State>.new()

// Deletes a removed member's record. The library calls it as that member.
pub fn State.remove_member(edit self, edit tx: Tx, _member_id: Str) {
  State { course: _, taught: _ } = self  // A new table won't compile until it's listed here.
  _ = @taught.remove_range(:under(tx.user_id))
}

// Changes a lesson's id in the course and in every record. Each student keeps their own copy of it.
pub fn State.rename_lesson(edit self, old_id: LessonId, new_id: LessonId) {
  claim succeeds
    == ((old @course.lessons).has(old_id) and (new_id == old_id or not (old self).uses_id(new_id)))
  claim if fails or new_id == old_id { identical(self, old self) }
  claim identical(@course, Course { ..old @course, lessons: @course.lessons })
  claim if succeeds {
    every id: Text {
      @course.lessons.row(id) == (old @course.lessons).row(swapped(id, old_id, new_id))
    }
  }

  // Nothing had the new id, so nothing is left with the old one.
  claim if succeeds {
    every student: Text, id: Text {
      @taught.row((student, id)) == (old @taught).row((student, swapped(id, old_id, new_id)))
    }
  }

  lesson = error.found(@course.lessons.get(old_id))
  if new_id == old_id { return }
  if @course.lessons.has(new_id) { fail error.conflict("Another lesson has that id.") }

  // Records outlast their lessons, and such a row would be overwritten, or pass for this lesson.
  if not @taught_keys(new_id).is_empty() {
    fail error.conflict("A student's record has a deleted lesson with that id.")
  }

  @course.lessons.remove(old_id)
  @course.lessons.insert(new_id, lesson)
  keys = @taught_keys(old_id)
  for done, (student, _) in keys {
    invariant every each: Text, id: Text {
      source = if keys[..done].has((each, old_id)) { swapped(id, old_id, new_id) } else { id }
      @taught.row((each, id)) == (old @taught).row((each, source))
    }

    row = @taught.get((student, old_id)) else panic("the index has only rows that are in the table")
    @taught.remove((student, old_id))
    @taught.insert((student, new_id), row)
  }
}

spec fn State.uses_id(self, id: Text) -> Bool {
  @course.lessons.has(id) or any student: Text { @taught.row((student, id)) is not none }
}

spec fn swapped(id: Text, first: Text, second: Text) -> Text {
  if id == first { second } else if id == second { first } else { id }
}

// Returns the keys of the rows that record this lesson.
fn State.taught_keys(self, lesson: Text) -> List<(Text, Text)> {
  claim every key: (Text, Text) { result.has(key) == (key.1 == lesson and @taught.has(key)) }

  @taught.all_with_key(it => it.lesson, lesson).keys()
}

pub State is saved_state.Stored {
  keeps_members = true

  // Each rule is a function in course_rules.stet or record_rules.stet. They have to be listed here,
  // since a `proved require` in a helper would be asked of this function, and not of each route.
  fn rules(before: State, after: State, edit tx: Tx) {
    State { course: _, taught: _ } = after  // A new table won't compile until it's listed here.

    // The rules for the course.
    course_by_tutor = tx.keeps_rule(
      "only a tutor changes the course",
      course_rules.is_by_tutor(before.course, after.course, tx.role),
    )
    proved require course_by_tutor

    tx.guard_rule(
      "the word list has a limit",
      course_rules.words_are_within_limit(after.course),
      message: "The word list is full.",
    )

    tx.guard_rule(
      "the patterns have a limit",
      course_rules.patterns_are_within_limit(after.course),
      message: "There are too many patterns.",
    )

    tx.guard_rule(
      "the lessons have a limit",
      course_rules.lessons_are_within_limit(after.course),
      message: "There are too many lessons.",
    )

    tx.guard_rule(
      "a lesson teaches only what's in the course",
      course_rules.lessons_are_covered(before.course, after.course),
      message: "A lesson teaches that, so change the lesson first.",
    )

    tx.guard_rule(
      "a suffix's setting uses only sounds that the suffix has",
      course_rules.settings_are_covered(before.course, after.course),
      message: "A suffix's setting uses that sound, so change the setting first.",
    )

    // The rules for the students' records.
    records_by_tutor = tx.keeps_rule(
      "only a tutor changes what a student has been taught",
      record_rules.is_by_tutor(before, after, tx.user_id, tx.role),
    )
    proved require records_by_tutor

    as_taught = tx.keeps_rule(
      "a student is credited with just what the lesson teaches",
      record_rules.credits_what_was_taught(before, after, tx.now),
    )
    proved require as_taught

    nothing_lost = tx.keeps_rule(
      "a student's copy of a lesson loses nothing",
      record_rules.copies_only_grow(before, after),
    )
    proved require nothing_lost

    tx.guard_rule(
      "a student's copy of a lesson has a limit",
      record_rules.copies_are_within_limit(before, after),
      message: "That student's copy of the lesson would have over 200 items.",
    )

    tx.guard_rule(
      "a student's record has a limit",
      record_rules.records_are_within_limit(before, after),
      message: "That student's record is full.",
    )
  }
}
