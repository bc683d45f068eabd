// A turn does the next small part of a batch's work, and saves it in one change. So after a crash
// or a failure, the batch goes on from its last saved turn, and no entry is applied twice.
import server/private_rows { Private }
import server/rules
import ./access { Viewer }
import ./batch { Batch, Piece, max_entries }
import ./runner { Run }
import ./state { BatchKey, State, database }
import ./uploads

// How much of an upload one turn runs, which is about 2,500 ordinary entries.
const turn_bytes = 64 << 10

// Returns false if there's nothing left to do, because the batch is over or has been deleted.
pub fn take_turn(key: BatchKey) -> Bool {
  viewer = access.worker_for(key.0)
  (batch, run) = load(database.state(), viewer, key) else return false
  match batch.stage {
    :queued => start(viewer, key, batch)
    :running => run_entries(viewer, key, batch, run)
    :finished | :too_large => return false
  }

  true
}

fn load(state: State, viewer: Viewer, key: BatchKey) -> (Batch, Run)? {
  batch = viewer.open(try state.batches.get(key))
  (batch, if state.runs.get(key) is some(run) { viewer.open(run) } else { Run(batch.mode) })
}

// Replaces the batch, unless it was deleted or changed after this turn read it as `was`.
fn replace_batch(
  edit state: State,
  viewer: Viewer,
  key: BatchKey,
  was: Batch,
  take now: Batch,
) -> Bool {
  stored = state.batches.get(key) else return false
  if viewer.open(stored) != was { return false }
  state.batches.put(key, Private(viewer.team(), now))
  true
}

fn start(viewer: Viewer, key: BatchKey, batch: Batch) {
  entries = uploads.count_entries(batch.upload)
  started = Batch {
    ..batch,
    entries,
    stage: if entries > max_entries { :too_large } else { :running },
  }

  _ = database.change(
    rules.no_caller(),
    (state, _) => replace_batch(edit state, viewer, key, batch, started),
  )
}

fn run_entries(viewer: Viewer, key: BatchKey, batch: Batch, take run: Run) {
  text = uploads.read_whole_lines(batch.upload, batch.bytes_done, turn_bytes)
  var next_run = run, next = copy batch
  outcomes = next_run.advance(uploads.entries_in(text))
  next.bytes_done += text.size
  next.tally.add(outcomes)
  if next.bytes_done == batch.upload.blob.size { next.stage = :finished }

  (team, id) = key
  database.change(rules.no_caller(), (state, _) => {
    if not replace_batch(edit state, viewer, key, batch, next) { return }
    state.runs.put(key, Private(team, next_run))
    state.pieces.insert((team, id, batch.tally.done() + 1), Private(team, Piece { outcomes }))
  })
}
