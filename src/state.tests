// These tests break the rules in `State.rules` on purpose, which the routes never do.
import ./course { Letters, RuleUse, Word }

// Returns whether the rules let Ann make this edit, if she has this role.
fn is_allowed(role: Int, before: State = State {}, make_edit: fn(edit State)) -> Bool {
  var after = copy before, tx = saved_state.fake_tx("ann", Moment.epoch(), role)
  make_edit(edit after)
  saved_state.run_rules(before, after, edit tx)
  tx.broken_rule is none
}

test "only a tutor changes the course" {
  role = each(0, tutor_role)
  word = Word { pronunciations: ["AE T"] }
  expect is_allowed(role, state => state.course.words.put("at", word)) == (role == tutor_role)
  letters = Letters { sounds: ["T"] }
  expect is_allowed(role, state => state.course.patterns.put("t", letters)) == (role == tutor_role)
  covers = RuleUse { suffixes: ["-ed"] }
  expect is_allowed(role, state => state.course.suffix_rules.put("drop_e", covers))
    == (role == tutor_role)
}
