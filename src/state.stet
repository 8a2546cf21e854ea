// The stored data, and the rules that every change to it follows.
import server/saved_state { Tx }
import server/store
import ./course { Course }

// A member with no role is a student.
pub const tutor_role = 1
pub const head_tutor_role = 2

pub type State { pub course: Course = Course {} }
pub State is store.Tables

pub const database = saved_state.Database<State>.new()

pub State is saved_state.Stored {
  keeps_members = true

  fn rules(before: State, after: State, edit tx: Tx) {
    // A new table won't compile until it's listed here.
    State { course: Course { words, patterns, suffix_rules } } = after

    is_tutor = tx.role >= tutor_role
    by_tutor = words.all_changes(before.course.words, (_, _, _) => is_tutor)
      and patterns.all_changes(before.course.patterns, (_, _, _) => is_tutor)
      and suffix_rules.all_changes(before.course.suffix_rules, (_, _, _) => is_tutor)
    tx.guard_rule("only a tutor changes the course", by_tutor)

    tx.guard_rule(
      "the word list has a limit",
      words.size() <= 250_000,
      message: "The word list is full.",
    )

    tx.guard_rule(
      "the patterns have a limit",
      patterns.size() <= 5_000,
      message: "There are too many patterns.",
    )
  }
}
