// These tests break the rules in `State.rules` on purpose, which the routes never do.
import ./course { Letters, RuleUse, SuffixSetting, Word }
import ./lessons { Lesson }

// Returns whether the rules let Ann make this edit, if she has this role.
fn is_allowed(role: Int, before: State = State {}, make_edit: fn(edit State)) -> Bool {
  var after = copy before, tx = saved_state.fake_tx("ann", Moment.epoch(), role)
  make_edit(edit after)
  saved_state.run_rules(before, after, edit tx)
  tx.broken_rule is none
}

test "only a tutor changes the course" {
  role = each(0, tutor_role)
  word = Word { pronunciations: ["AE T"] }
  expect is_allowed(role, state => state.course.words.put("at", word)) == (role == tutor_role)
  letters = Letters { sounds: ["T"] }
  expect is_allowed(role, state => state.course.patterns.put("t", letters)) == (role == tutor_role)
  covers = RuleUse { suffixes: ["-ed"] }
  expect is_allowed(role, state => state.course.suffix_rules.put("drop_e", covers))
    == (role == tutor_role)
}

test "only a tutor sets a suffix's sound, and only to one that it has" {
  (role, said) = (each(0, tutor_role), each("S", "Z"))
  var before = State {}
  before.course.patterns.put("-s", Letters { sounds: ["S"] })
  setting = SuffixSetting { after: Map(), otherwise: said }
  expect is_allowed(role, before, state => state.course.suffix_sounds.put("-s", setting))
    == (role == tutor_role and said == "S")
}

const lesson = Lesson { title: "Doubling", position: 1, teaches: [:suffix_rule(:double_consonant)] }

test "only a tutor changes the lessons" {
  role = each(0, tutor_role)
  expect is_allowed(role, state => state.course.lessons.put("a", lesson)) == (role == tutor_role)
}

test "there are at most 500 lessons" {
  count = each(500, 501)
  expect is_allowed(
    tutor_role,
    state => for i in 0..count { state.course.lessons.put("{i}", lesson) },
  ) == (count == 500)
}

test "a lesson can't teach a word that isn't listed" {
  unlisted = Lesson { ..lesson, teaches: [:whole_word("the")] }
  expect not is_allowed(tutor_role, state => state.course.lessons.put("a", unlisted))
}

fn with_lesson() -> State {
  var state = State {}
  state.course.lessons.put("a", lesson)
  state
}

fn credit(edit state: State, student: Str, taught: Lesson) {
  state.taught.put((student, "a"), Private(student, taught.taught_at(Moment.epoch())))
}

test "only a tutor changes what a student has been taught" {
  role = each(0, tutor_role)
  var before = with_lesson()
  credit(edit before, "bo", lesson)
  expect is_allowed(role, before, state => credit(edit state, "ann", lesson))
    == (role == tutor_role)
  expect is_allowed(role, before, state => state.taught.remove(("bo", "a"))) == (role == tutor_role)
}

test "a student is credited with just what the lesson teaches" {
  more = Lesson { ..lesson, teaches: lesson.teaches + [:suffix_rule(:drop_e)] }
  expect not is_allowed(tutor_role, with_lesson(), state => credit(edit state, "bo", more))
  expect not is_allowed(tutor_role, state => credit(edit state, "bo", lesson))
}

test "a record holds at most 1,000 lessons, counting those that have left the course" {
  count = each(1_000, 1_001)
  var before = with_lesson()
  for i in 1..count {
    before.taught.put(("bo", "{i}"), Private("bo", lesson.taught_at(Moment.epoch())))
  }

  expect is_allowed(tutor_role, before, state => credit(edit state, "bo", lesson))
    == (count == 1_000)
  expect is_allowed(tutor_role, before, state => credit(edit state, "cy", lesson))
}

test "a removed member's record is deleted, and nobody else's is" {
  var before = with_lesson(), tx = saved_state.fake_tx("ann", Moment.epoch())
  for student in ["ann", "bo"] { credit(edit before, student, lesson) }
  expect is_allowed(0, before, state => {
    state.remove_member(edit tx, "ann")
    expect state.taught.all().keys() == [("bo", "a")]
  })
}
