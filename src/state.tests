// These tests break each rule in `State.rules` on purpose. The routes never do, so nothing else
// would notice if a rule were weakened or removed.

// Returns whether the rules let `user_id` make this edit. Ann is in team red, and Bo in team blue.
fn is_allowed(user_id: Str, make_edit: fn(edit State)) -> Bool {
  var before = State {}
  before.teams.put("ann", "red")
  before.teams.put("bo", "blue")
  var after = copy before, tx = saved_state.fake_tx(user_id, Moment.epoch())
  make_edit(edit after)
  saved_state.run_rules(before, after, edit tx)
  tx.broken_rule is none
}

test "an operator can't change who is in a team" {
  expect is_allowed("bo", _ => {})
  expect not is_allowed("bo", state => state.teams.put("bo", "red"))
  expect not is_allowed("bo", state => state.teams.remove("ann"))
}
