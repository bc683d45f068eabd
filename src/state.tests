// These tests break each rule in `State.rules` on purpose. The routes never do, so nothing else
// would notice if a rule were weakened or removed.
import server/attachments
import ./batch { EntryCount, Reports, Tally }
import ./outcomes { Outcome }

const red_key: BatchKey = ("red", "1")

fn new_batch() -> Batch {
  Batch {
    name: "",
    mode: :stop_on_error,
    uploaded_at: Moment.epoch(),
    upload: attachments.fake_file("a\n"),
    entries: 1,
  }
}

fn piece(take outcomes: List<Outcome>) -> Private<Piece> { Private("red", Piece { outcomes }) }

// Returns whether the rules let `user_id` make this edit. Ann is in team red, which has
// one batch with one outcome, and Bo is in team blue.
fn is_allowed(user_id: Str, make_edit: fn(edit State)) -> Bool {
  var before = State {}
  before.teams.put("ann", "red")
  before.teams.put("bo", "blue")
  before.batches.put(red_key, Private("red", new_batch()))
  before.pieces.put(("red", "1", 1), piece([:ok]))
  var after = copy before, tx = saved_state.fake_tx(user_id, Moment.epoch())
  make_edit(edit after)
  saved_state.run_rules(before, after, edit tx)
  tx.broken_rule is none
}

test "an operator can't change who is in a team" {
  expect is_allowed("bo", _ => {})
  expect not is_allowed("bo", state => state.teams.put("bo", "red"))
  expect not is_allowed("bo", state => state.teams.remove("ann"))
}

test "an operator changes only their own team's batches" {
  expect is_allowed("ann", state => state.batches.remove(red_key))
  expect not is_allowed("bo", state => state.batches.remove(red_key))
  expect not is_allowed("bo", state => state.batches.put(("red", "2"), Private("red", new_batch())))
}

test "a row belongs to the team in its key" {
  expect not is_allowed("", state => state.runs.put(red_key, Private("blue", Run(:stop_on_error))))
  expect is_allowed("bo", state => state.batches.put(("blue", "2"), Private("blue", new_batch())))
  expect not is_allowed(
    "bo",
    state => state.batches.put(("blue", "2"), Private("red", new_batch())),
  )
}

test "only a worker edits a batch, and it can't add or delete one" {
  running = Private("red", Batch { ..new_batch(), tally: Tally { ok: 1 } })
  expect is_allowed("", state => state.batches.put(red_key, running))
  expect not is_allowed("ann", state => state.batches.put(red_key, running))
  expect not is_allowed("", state => state.batches.put(("red", "2"), running))
  expect not is_allowed("", state => state.remove_batch(red_key))
}

test "a batch's outcomes never change" {
  expect is_allowed("", state => state.pieces.put(("red", "1", 2), piece([:skipped])))
  expect not is_allowed("", state => state.pieces.put(("red", "1", 1), piece([:skipped])))
  expect not is_allowed("", state => state.pieces.remove(("red", "1", 1)))
  expect not is_allowed("", state => state.pieces.put(("red", "2", 1), piece([:ok])))
}

// Adds two outcomes, which start at entry `first`, and marks the batch as finished.
fn finish(edit state: State, first: Int, entries: EntryCount) {
  state.pieces.put(("red", "1", first), piece([:ok, :ok]))
  reports = Reports { results: attachments.fake_file(), state: attachments.fake_file() }
  batch = Batch { ..new_batch(), stage: :finished(reports), entries, tally: Tally { ok: entries } }
  state.batches.put(red_key, Private("red", batch))
}

test "a finished batch has exactly one outcome for each entry" {
  expect is_allowed("", state => finish(edit state, 2, 3))
  expect not is_allowed("", state => finish(edit state, 2, each(2, 4)))
  expect not is_allowed("", state => finish(edit state, 3, each(3, 4)))
}
