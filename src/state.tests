// These tests break each rule in `State.rules` on purpose. The mutations never do, so nothing else
// would notice if a rule were weakened or removed.
import ./duty { duty, march }

// Returns the name of the rule that this edit breaks, if Sam makes it in this role.
fn broken_by(role: Role, before: State, make_edit: fn(edit State)) -> Text? {
  var after = copy before, tx = saved_state.fake_tx("sam", Moment.epoch(), role.rank())
  make_edit(edit after)
  saved_state.run_rules(before, after, edit tx)
  tx.broken_rule.map(rule => Text(rule.text()))
}

test "only a supervisor adds or changes someone else" {
  ann = Person { name: "Ann", is_rostered: true }
  expect broken_by(:supervisor, State {}, db => db.people.put("ann", ann)) is none
  expect broken_by(:planner, State {}, db => db.people.put("ann", ann))
    == "only a supervisor adds or changes someone else"
}

test "only an admin changes the policy" {
  expect broken_by(:admin, State {}, db => db.policy.rest_hours = 8) is none
  expect broken_by(:supervisor, State {}, db => db.policy.rest_hours = 8)
    == "only an admin changes the policy"
}

test "only a planner edits the draft" {
  entry = Private(planners, DraftEntry { duty: duty(3, 6, 14), editor_id: "sam" })
  expect broken_by(:planner, State {}, db => db.draft.put(("ann", march(3)), entry)) is none
  expect broken_by(:officer, State {}, db => db.draft.put(("sam", march(3)), entry))
    == "only a planner edits the draft"
}
