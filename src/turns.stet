// A turn does the next small part of a batch's work, and saves it in one change. So after a crash
// or a failure, the batch goes on from its last saved turn, and no entry is applied twice.
import error
import tasks
import server/attachments { File }
import server/private_rows { Private }
import server/rules
import ./access { Viewer }
import ./batch { Batch, Piece, Reports, max_entries }
import ./inventory
import ./outcomes
import ./runner { Run }
import ./state { BatchKey, State, database }
import ./uploads

// How much of an upload one turn runs, which is about 2,500 ordinary entries.
const turn_bytes = 64 << 10

// More than the largest result file or state file.
const max_report_bytes = 128 << 20

// A batch as it was when the turn began.
type Turn { viewer: Viewer, key: BatchKey, batch: Batch }

// Returns false if there's nothing left to do, because the batch is over or has been deleted.
pub fn take_turn(key: BatchKey) -> Bool {
  viewer = access.worker_for(key.0)
  batch = viewer.open(database.state().batches.get(key) else return false)
  turn = Turn { viewer, key, batch }
  match batch.stage {
    :queued => turn.start()
    :running if batch.bytes_done < batch.upload.blob.size => turn.run_entries()
    :running => turn.write_state_file()
    :reporting(state_file) => turn.write_result_file(state_file)
    :finished(_) | :too_large => return false
  }

  true
}

// Saves nothing, and returns false, if the batch was deleted or changed since this turn began. What
// the turn read of its other rows may then be wrong too.
fn Turn.save(self, edit state: State, take next: Batch) -> Bool {
  stored = state.batches.get(@key) else return false
  if @viewer.open(stored) != @batch { return false }
  state.batches.put(@key, Private(@viewer.team(), next))
  true
}

// A batch has no saved Run until some of its entries have been run.
fn Turn.load_run(self) -> Run {
  @viewer.open(database.state().runs.get(@key) else return Run(@batch.mode))
}

fn Turn.start(self) {
  entries = uploads.count_entries(@batch.upload)
  next = Batch {
    ..@batch,
    entries,
    stage: if entries > max_entries { :too_large } else { :running },
  }

  _ = database.change(rules.no_caller(), (state, _) => @save(edit state, next))
}

fn Turn.run_entries(self) {
  text = uploads.read_whole_lines(@batch.upload, @batch.bytes_done, turn_bytes)
  var run = @load_run(), next = copy @batch
  piece = Piece { outcomes: run.advance(uploads.entries_in(text)) }
  next.bytes_done += text.size
  next.tally.add(piece.outcomes)

  (team, id) = @key
  database.change(rules.no_caller(), (state, _) => {
    if not @save(edit state, next) { return }
    state.runs.put(@key, Private(team, run))
    state.pieces.insert((team, id, @batch.tally.done() + 1), Private(team, piece))
  })
}

// The hypervisor moves to a file, so that a finished batch doesn't keep it in memory.
fn Turn.write_state_file(self) {
  contents = inventory.state_file(@load_run().hypervisor)
  attachments.create_many(
    rules.no_caller(),
    @viewer.team(),
    database.upload_folder(),
    [contents.bytes],
    database,
    (state, _, files) => {
      if @save(edit state, Batch { ..@batch, stage: :reporting(files[0]) }) {
        state.runs.remove(@key)
      }
    },
  )
}

fn Turn.write_result_file(self, state_file: File) {
  (team, id) = @key
  var first = 1
  attachments.create(
    rules.no_caller(),
    team,
    database.upload_folder(),
    max_report_bytes,
    () => {
      if not tasks.yield_now() { fail error.unavailable("the server is stopping") }
      piece = @viewer.open(try database.state().pieces.get((team, id, first)))
      lines = outcomes.result_lines(first, piece.outcomes)
      first += piece.outcomes.size
      lines.into_bytes()
    },
    database,
    (state, _, results) => {
      _ = @save(edit state, Batch {
        ..@batch,
        stage: :finished(Reports { results, state: state_file }),
      })
    },
  )
}
