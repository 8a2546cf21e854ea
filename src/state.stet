// The stored data, and the rules that every change to it follows.
import server/saved_state { Tx }
import server/store
import ./course { Course }

// A member with no role is a student.
pub const tutor_role = 1
pub const head_tutor_role = 2

pub type State { pub course: Course = Course {} }
pub State is store.Tables

pub const database = saved_state.Database<State>.new()

pub State is saved_state.Stored {
  keeps_members = true

  fn rules(before: State, after: State, edit tx: Tx) {
    // A new table won't compile until it's listed here.
    State { course: Course { words, patterns, suffix_rules, lessons } } = after

    is_tutor = tx.role >= tutor_role
    by_tutor = words.all_changes(before.course.words, (_, _, _) => is_tutor)
      and patterns.all_changes(before.course.patterns, (_, _, _) => is_tutor)
      and suffix_rules.all_changes(before.course.suffix_rules, (_, _, _) => is_tutor)
      and lessons.all_changes(before.course.lessons, (_, _, _) => is_tutor)
    tx.guard_rule("only a tutor changes the course", by_tutor)

    tx.guard_rule(
      "the word list has a limit",
      words.size() <= 250_000,
      message: "The word list is full.",
    )

    tx.guard_rule(
      "the patterns have a limit",
      patterns.size() <= 5_000,
      message: "There are too many patterns.",
    )

    tx.guard_rule(
      "the lessons have a limit",
      lessons.size() <= 500,
      message: "There are too many lessons.",
    )

    tx.guard_rule(
      "a lesson teaches only what's in the course",
      lessons_are_covered(before.course, after.course),
      message: "A lesson teaches that, so change the lesson first.",
    )
  }
}

fn lessons_are_covered(before: Course, after: Course) -> Bool {
  // The unchanged lessons are looked at only if this change may have taken something away.
  only_adds = after.words.all_changes(before.words, (_, _, new) => new is not none)
    and after.patterns.all_old_rows(before.patterns, _ => false)
  if only_adds {
    after.lessons.all_new_values(
      before.lessons,
      lesson => lesson.teaches,
      skills => skills.all(skill => after.has_skill(skill)),
    )
  } else {
    after.lessons.all().values().all(lesson => lesson.teaches.all(skill => after.has_skill(skill)))
  }
}
