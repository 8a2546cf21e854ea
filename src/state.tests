// These tests break the rules in `State.rules` on purpose, which the routes never do.
import ./course { Letters, RuleUse, SuffixSetting, Word }
import ./lessons { Lesson, Skill }

// Returns whether the rules let Ann make this edit, if she has this role.
fn is_allowed(role: Int, before: State = State {}, make_edit: fn(edit State)) -> Bool {
  var after = copy before, tx = saved_state.fake_tx("ann", Moment.epoch(), role)
  make_edit(edit after)
  saved_state.run_rules(before, after, edit tx)
  tx.broken_rule is none
}

test "only a tutor changes the course" {
  role = each(0, tutor_role)
  word = Word { pronunciations: ["AE T"] }
  expect is_allowed(role, state => state.course.words.put("at", word)) == (role == tutor_role)
  letters = Letters { sounds: ["T"] }
  expect is_allowed(role, state => state.course.patterns.put("t", letters)) == (role == tutor_role)
  covers = RuleUse { suffixes: ["-ed"] }
  expect is_allowed(role, state => state.course.suffix_rules.put("drop_e", covers))
    == (role == tutor_role)
}

test "only a tutor sets a suffix's sound, and only to one that it has" {
  (role, said) = (each(0, tutor_role), each("S", "Z"))
  var before = State {}
  before.course.patterns.put("-s", Letters { sounds: ["S"] })
  setting = SuffixSetting { after: Map(), otherwise: said }
  expect is_allowed(role, before, state => state.course.suffix_sounds.put("-s", setting))
    == (role == tutor_role and said == "S")
}

const lesson = Lesson { title: "Doubling", position: 1, teaches: [:suffix_rule(:double_consonant)] }

test "only a tutor changes the lessons" {
  role = each(0, tutor_role)
  expect is_allowed(role, state => state.course.lessons.put("a", lesson)) == (role == tutor_role)
}

test "there are at most 500 lessons" {
  count = each(500, 501)
  expect is_allowed(
    tutor_role,
    state => for i in 0..count { state.course.lessons.put("{i}", lesson) },
  ) == (count == 500)
}

test "a lesson can't teach a word that isn't listed" {
  unlisted = Lesson { ..lesson, teaches: [:whole_word("the")] }
  expect not is_allowed(tutor_role, state => state.course.lessons.put("a", unlisted))
}

fn with_lesson() -> State {
  var state = State {}
  state.course.lessons.put("a", lesson)
  state
}

fn credit(edit state: State, student: Str, taught: Lesson) {
  state.taught.put((student, "a"), Private(student, taught.taught_at(Moment.epoch())))
}

test "only a tutor changes what a student has been taught" {
  role = each(0, tutor_role)
  var before = with_lesson()
  credit(edit before, "bo", lesson)
  expect is_allowed(role, before, state => credit(edit state, "ann", lesson))
    == (role == tutor_role)
  expect is_allowed(role, before, state => state.taught.remove(("bo", "a"))) == (role == tutor_role)
}

test "a student is credited with just what the lesson teaches" {
  more = Lesson { ..lesson, teaches: lesson.teaches + [:suffix_rule(:drop_e)] }
  expect not is_allowed(tutor_role, with_lesson(), state => credit(edit state, "bo", more))
  expect not is_allowed(tutor_role, state => credit(edit state, "bo", lesson))
}

test "a student's copy of a lesson loses nothing, though it can be taken back" {
  var before = with_lesson()
  credit(edit before, "bo", Lesson { ..lesson, teaches: [:suffix_rule(:drop_e)] })
  expect not is_allowed(tutor_role, before, state => credit(edit state, "bo", lesson))
  expect is_allowed(tutor_role, before, state => state.taught.remove(("bo", "a")))
}

test "a lesson that's recorded again adds just what it teaches" {
  var before = with_lesson()
  credit(edit before, "bo", Lesson { ..lesson, teaches: [:suffix_rule(:drop_e)] })
  both = Lesson { ..lesson, teaches: [Skill.suffix_rule(:drop_e)] + lesson.teaches }
  expect is_allowed(tutor_role, before, state => credit(edit state, "bo", both))
  more = Lesson { ..lesson, teaches: both.teaches + [:suffix_rule(:y_to_i)] }
  expect not is_allowed(tutor_role, before, state => credit(edit state, "bo", more))
}

// Bo had lesson "a" before it was edited, and Cy had it afterward. Di has had only a deleted
// lesson.
fn with_records() -> State {
  var state = with_lesson()
  state.course.lessons.put("other", Lesson { ..lesson, position: 2 })
  credit(edit state, "bo", Lesson {
    ..lesson,
    title: "Dropping e",
    teaches: [:suffix_rule(:drop_e)],
  })

  credit(edit state, "cy", lesson)
  state.taught.put(("di", "deleted"), Private("di", lesson.taught_at(Moment.epoch() - 1h)))
  state
}

test "a rename moves each student's own copy of the lesson" {
  before = with_records()
  var after = copy before
  after.rename_lesson("a", "b")
  expect after.course.lessons.all().keys() == ["b", "other"]
  expect after.course.lessons.get("b") == lesson
  expect after.taught.all().keys() == [("bo", "b"), ("cy", "b"), ("di", "deleted")]
  expect after.taught.all().values() == before.taught.all().values()
}

test "a rename that's refused, or is to the same id, changes nothing" {
  before = with_records()
  var after = copy before
  after.rename_lesson("a", "a")
  expect after.rename_lesson("deleted", each("b", "deleted", "a")) fails error.Error {
    status: 404,
    ..,
  }

  expect after.rename_lesson("a", each("other", "deleted")) fails error.Error { status: 409, .. }
  expect after.course.lessons.all().to_list() == before.course.lessons.all().to_list()
  expect after.taught.all().to_list() == before.taught.all().to_list()
}

test "only a tutor renames a lesson" {
  role = each(0, tutor_role)
  expect is_allowed(role, with_records(), state => state.rename_lesson("a", "b"))
    == (role == tutor_role)
}

test "a lesson can be renamed when the course and a record are both full" {
  var before = with_lesson()
  credit(edit before, "bo", lesson)
  for i in 1..500 { before.course.lessons.put("{i}", lesson) }
  for i in 1..1_000 { before.taught.put(("bo", "{i}"), row_of(before, "bo", "a")) }
  expect is_allowed(tutor_role, before, state => state.rename_lesson("a", "b"))
}

type Slip = keeps_old_lesson | keeps_old_row | edits_lesson | edits_row | moves_another_row

test "an old copy of a lesson moves only in a rename, and only as it was" {
  expect not is_allowed(tutor_role, with_records(), state => {
    state.rename_lesson("a", "b")
    match each(Slip.all) {
      :keeps_old_lesson => state.course.lessons.put("a", lesson)
      :keeps_old_row => state.taught.put(("bo", "a"), row_of(state, "bo", "b"))
      :edits_lesson => state.course.lessons.put("b", Lesson { ..lesson, position: 3 })
      :edits_row =>
        state.taught.put(("bo", "b"), Private("bo", lesson.taught_at(Moment.epoch() + 1s)))
      :moves_another_row => move_row(edit state, "di", "deleted", "b")
    }
  })
}

test "a rename replaces neither a lesson nor a row" {
  var before = with_records()
  before.taught.put(("bo", "deleted"), Private("bo", lesson.taught_at(Moment.epoch())))
  taken = each("other", "deleted")
  expect not is_allowed(tutor_role, before, state => {
    state.course.lessons.remove("a")
    state.course.lessons.put(taken, lesson)
    move_row(edit state, "bo", "a", taken)
  })
}

fn row_of(state: State, student: Str, id: Str) -> Private<TaughtLesson> {
  state.taught.get((student, id)) else panic("the test made that row")
}

fn move_row(edit state: State, student: Str, old_id: Str, new_id: Str) {
  state.taught.put((student, new_id), row_of(state, student, old_id))
  state.taught.remove((student, old_id))
}

test "a record holds at most 1,000 lessons, counting those that have left the course" {
  count = each(1_000, 1_001)
  var before = with_lesson()
  for i in 1..count {
    before.taught.put(("bo", "{i}"), Private("bo", lesson.taught_at(Moment.epoch())))
  }

  expect is_allowed(tutor_role, before, state => credit(edit state, "bo", lesson))
    == (count == 1_000)
  expect is_allowed(tutor_role, before, state => credit(edit state, "cy", lesson))
}

test "a removed member's record is deleted, and nobody else's is" {
  var before = with_lesson(), tx = saved_state.fake_tx("ann", Moment.epoch())
  for student in ["ann", "bo"] { credit(edit before, student, lesson) }
  expect is_allowed(0, before, state => {
    state.remove_member(edit tx, "ann")
    expect state.taught.all().keys() == [("bo", "a")]
  })
}
