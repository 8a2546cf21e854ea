// The stored data, and the rules that every change to it follows.
import error
import server/private_rows { Private }
import server/saved_state { Tx }
import server/store
import ./course { Course }
import ./lessons { LessonId, Skill, TaughtLesson }

// A member with no role is a student. Head tutors have `head_tutor_role` or more.
pub const tutor_role = 1
pub const head_tutor_role = 2

pub type State {
  pub course: Course = Course {},
  // by student and lesson
  pub taught: store.Table<(Text, Text), Private<TaughtLesson>, store.InMemory, TaughtIndexes> =
    store.Table(),
}

pub State is store.Tables

pub data TaughtIndexes { lesson: store.Index<Text> }

pub TaughtIndexes is store.Indexes<(Text, Text), Private<TaughtLesson>> {
  fn add_keys(edit self, key: (Text, Text), _row: Private<TaughtLesson>) { @lesson.add(key.1) }
}

pub const database = saved_state.Database<State>.new()

// Deletes a removed member's record. The library calls it as that member.
pub fn State.remove_member(edit self, edit tx: Tx, _member_id: Str) {
  State { course: _, taught: _ } = self  // A new table won't compile until it's listed here.
  _ = @taught.remove_range(:under(tx.user_id))
}

// Changes a lesson's id in the course and in every record. Each student keeps their own copy of it.
pub fn State.rename_lesson(edit self, old_id: LessonId, new_id: LessonId) {
  claim succeeds
    == ((old @course.lessons).has(old_id) and (new_id == old_id or not (old self).uses_id(new_id)))
  claim if fails or new_id == old_id { identical(self, old self) }
  claim identical(@course, Course { ..old @course, lessons: @course.lessons })
  claim if succeeds {
    every id: Text {
      @course.lessons.row(id) == (old @course.lessons).row(swapped(id, old_id, new_id))
    }
  }

  // Nothing had the new id, so nothing is left with the old one.
  claim if succeeds {
    every student: Text, id: Text {
      @taught.row((student, id)) == (old @taught).row((student, swapped(id, old_id, new_id)))
    }
  }

  lesson = error.found(@course.lessons.get(old_id))
  if new_id == old_id { return }
  if @course.lessons.has(new_id) { fail error.conflict("Another lesson has that id.") }

  // Records outlast their lessons, and such a row would be overwritten, or pass for this lesson.
  if not @taught_keys(new_id).is_empty() {
    fail error.conflict("A student's record has a deleted lesson with that id.")
  }

  @course.lessons.remove(old_id)
  @course.lessons.insert(new_id, lesson)
  keys = @taught_keys(old_id)
  for done, (student, _) in keys {
    invariant every each: Text, id: Text {
      source = if keys[..done].has((each, old_id)) { swapped(id, old_id, new_id) } else { id }
      @taught.row((each, id)) == (old @taught).row((each, source))
    }

    row = @taught.get((student, old_id)) else panic("the index has only rows that are in the table")
    @taught.remove((student, old_id))
    @taught.insert((student, new_id), row)
  }
}

spec fn State.uses_id(self, id: Text) -> Bool {
  @course.lessons.has(id) or any student: Text { @taught.row((student, id)) is not none }
}

spec fn swapped(id: Text, first: Text, second: Text) -> Text {
  if id == first { second } else if id == second { first } else { id }
}

// Returns the keys of the rows that record this lesson.
fn State.taught_keys(self, lesson: Text) -> List<(Text, Text)> {
  claim every key: (Text, Text) { result.has(key) == (key.1 == lesson and @taught.has(key)) }

  @taught.all_with_key(it => it.lesson, lesson).keys()
}

pub State is saved_state.Stored {
  keeps_members = true

  fn rules(before: State, after: State, edit tx: Tx) {
    // A new table won't compile until it's listed here.
    State { course: Course { words, patterns, suffix_rules, lessons, suffix_sounds }, taught } =
      after

    is_tutor = tx.role >= tutor_role
    by_tutor = words.all_changes(before.course.words, (_, _, _) => is_tutor)
      and patterns.all_changes(before.course.patterns, (_, _, _) => is_tutor)
      and suffix_rules.all_changes(before.course.suffix_rules, (_, _, _) => is_tutor)
      and lessons.all_changes(before.course.lessons, (_, _, _) => is_tutor)
      and suffix_sounds.all_changes(before.course.suffix_sounds, (_, _, _) => is_tutor)
    kept_by_tutor = tx.keeps_rule("only a tutor changes the course", by_tutor)
    proved require kept_by_tutor

    tx.guard_rule(
      "the word list has a limit",
      words.size() <= 250_000,
      message: "The word list is full.",
    )

    tx.guard_rule(
      "the patterns have a limit",
      patterns.size() <= 5_000,
      message: "There are too many patterns.",
    )

    tx.guard_rule(
      "the lessons have a limit",
      lessons.size() <= 500,
      message: "There are too many lessons.",
    )

    tx.guard_rule(
      "a lesson teaches only what's in the course",
      lessons_are_covered(before.course, after.course),
      message: "A lesson teaches that, so change the lesson first.",
    )

    tx.guard_rule(
      "a suffix's setting uses only sounds that the suffix has",
      settings_are_covered(before.course, after.course),
      message: "A suffix's setting uses that sound, so change the setting first.",
    )

    // A student's rows are removed in their own name when they leave.
    recorded_by_tutor = taught.all_changes(before.taught, ((student, _), _, new) => {
      is_tutor or (new is none and student == tx.user_id)
    })

    kept_recorded_by_tutor =
      tx.keeps_rule("only a tutor changes what a student has been taught", recorded_by_tutor)
    proved require kept_recorded_by_tutor

    as_taught = taught.all_changes(before.taught, ((student, id), was, new) => {
      new is none
        or (lessons.get(id) is some(lesson)
          and new == Private(student, lesson.taught_at(tx.now, had: skills_in(was))))
        or follows_a_rename(before, after, student, id)
    })

    kept_as_taught =
      tx.keeps_rule("a student is credited with just what the lesson teaches", as_taught)
    proved require kept_as_taught

    only_grows = taught.all_changes(before.taught, (_, was, now) => {
      now is none or skills_in(was).all(skill => skills_in(now).has(skill))
    })

    kept_only_grows = tx.keeps_rule("a student's copy of a lesson loses nothing", only_grows)
    proved require kept_only_grows

    tx.guard_rule(
      "a student's copy of a lesson has a limit",
      taught.all_changes(before.taught, (_, _, new) => skills_in(new).size <= 200),
      message: "That student's copy of the lesson would have over 200 items.",
    )

    // Rows outlast their lessons, so the limit on lessons doesn't bound them.
    within_limit = taught.all_changes(
      before.taught,
      ((student, _), _, _) => taught.count_under(student) <= 1_000,
    )
    tx.guard_rule(
      "a student's record has a limit",
      within_limit,
      message: "That student's record is full.",
    )
  }
}

// This reads anyone's row, so main.stet lets only `State.rules` call it.
fn skills_in(row: Private<TaughtLesson>?) -> [Skill] {
  stored = row else return []
  (stored.read(private_rows.read_as(stored.owner)) else panic("its owner can read it")).skills
}

// Whether this change gave a lesson that id, and moved the student's copy of it there as it was.
fn follows_a_rename(before: State, after: State, student: Text, new_id: Text) -> Bool {
  if before.course.lessons.has(new_id) or before.taught.has((student, new_id)) { return false }
  not after.course.lessons.all_changes(before.course.lessons, (old_id, was, now) => {
    is_moved = now is none
      and was == after.course.lessons.get(new_id)
      and not after.taught.has((student, old_id))
      and before.taught.get((student, old_id)) == after.taught.get((student, new_id))
    not is_moved
  })
}

fn lessons_are_covered(before: Course, after: Course) -> Bool {
  // The unchanged lessons are looked at only if this change may have taken something away.
  only_adds = after.words.all_changes(before.words, (_, _, new) => new is not none)
    and after.patterns.all_old_rows(before.patterns, _ => false)
  if only_adds {
    after.lessons.all_new_values(
      before.lessons,
      lesson => lesson.teaches,
      skills => skills.all(skill => after.has_skill(skill)),
    )
  } else {
    after.lessons.all().values().all(lesson => lesson.teaches.all(skill => after.has_skill(skill)))
  }
}

fn settings_are_covered(before: Course, after: Course) -> Bool {
  after.suffix_sounds.all_changes(
    before.suffix_sounds,
    (suffix, _, _) => covers_setting(after, suffix),
  )
    and after.patterns.all_changes(
      before.patterns,
      (letters, _, _) => covers_setting(after, letters),
    )
}

fn covers_setting(course: Course, suffix: Str) -> Bool {
  course.suffix_sounds.read(suffix, setting => course.has_sounds_of(suffix, setting)) != false
}
