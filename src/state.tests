// These tests break each rule in `State.rules` on purpose. The routes never do, so nothing else
// would notice if a rule were weakened or removed.
import server/attachments

const red_key: BatchKey = ("red", "1")

fn new_batch() -> Batch {
  Batch {
    name: "",
    mode: :stop_on_error,
    uploaded_at: Moment.epoch(),
    upload: attachments.fake_file("a\n"),
  }
}

// Returns whether the rules let `user_id` make this edit. Ann is in team red, which has
// one batch, and Bo is in team blue.
fn is_allowed(user_id: Str, make_edit: fn(edit State)) -> Bool {
  var before = State {}
  before.teams.put("ann", "red")
  before.teams.put("bo", "blue")
  before.batches.put(red_key, Private("red", new_batch()))
  var after = copy before, tx = saved_state.fake_tx(user_id, Moment.epoch())
  make_edit(edit after)
  saved_state.run_rules(before, after, edit tx)
  tx.broken_rule is none
}

test "an operator can't change who is in a team" {
  expect is_allowed("bo", _ => {})
  expect not is_allowed("bo", state => state.teams.put("bo", "red"))
  expect not is_allowed("bo", state => state.teams.remove("ann"))
}

test "an operator changes only their own team's batches" {
  expect is_allowed("ann", state => state.batches.remove(red_key))
  expect not is_allowed("bo", state => state.batches.remove(red_key))
  expect not is_allowed("bo", state => state.batches.put(("red", "2"), Private("red", new_batch())))
}

test "a batch belongs to the team in its key" {
  expect is_allowed("bo", state => state.batches.put(("blue", "2"), Private("blue", new_batch())))
  expect not is_allowed(
    "bo",
    state => state.batches.put(("blue", "2"), Private("red", new_batch())),
  )
}
