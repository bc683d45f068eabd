// Races that a scene can't time, since a turn's own work takes no simulated time.
import ./batch { Input }

const key: BatchKey = ("red", "1")

// Has one batch, whose two entries take a turn each.
fn uploaded() -> State {
  batch = Batch {
    name: "",
    mode: :continue_on_error,
    uploaded_at: Moment.epoch(),
    upload: attachments.fake_file(),
    entries: 2,
  }

  var state = State {}
  state.batches.put(key, Private("red", batch))
  for first in 1..=2 {
    state.inputs.put(("red", "1", first), Private("red", Input {
      text: copy "create_disk d 1\n".bytes,
    }))
  }

  state
}

fn begin_turn(state: State) -> Turn {
  viewer = access.worker_for("red")
  stored = state.batches.get(key) else panic("the sample has this batch")
  Turn { viewer, key, batch: viewer.open(stored) }
}

fn run_one_turn(edit state: State) {
  turn = begin_turn(state)
  (piece, run) = turn.run_next_part(state)
  turn.save_piece(edit state, piece, run)
}

test "a turn saves nothing if another has overtaken it, or its batch has been deleted" {
  var state = uploaded()
  late = begin_turn(state)
  (piece, run) = late.run_next_part(state)
  if each(false, true) { run_one_turn(edit state) } else { state.remove_batch(key) }

  before = copy state
  late.save_piece(edit state, piece, run)
  expect state.batches.get(key) == before.batches.get(key)
  expect state.pieces.size() == before.pieces.size() and state.runs.size() == before.runs.size()
}

test "a result file isn't ended early if its batch is deleted partway through" {
  var state = uploaded(), written: Size = 0
  for _ in 0..2 { run_one_turn(edit state) }
  turn = begin_turn(state)
  expect turn.next_results(state, edit written) is some(lines) and lines == "1\t0\tok\tDone\n".bytes

  state.remove_batch(key)
  expect turn.next_results(state, edit written) fails error.Error { status: 409, .. }
}
