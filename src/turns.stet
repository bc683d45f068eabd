// A turn does the next small part of a batch's work, and saves it in one change. So after a crash
// or a failure, the batch goes on from its last saved turn, and no entry is applied twice.
import error
import tasks
import server/attachments { File }
import server/private_rows { Private }
import server/rules
import ./access { Viewer }
import ./batch { Batch, Piece, Reports }
import ./course { Upload, is_on_course }
import ./expected
import ./fairness { giving_way }
import ./inventory
import ./outcomes
import ./runner { Run }
import ./state { BatchKey, PartKey, State, database, part_key }
import ./uploads

// More than the largest result file or state file.
const max_report_bytes = 128 << 20

// A batch as it was when the turn began.
type Turn { viewer: Viewer, key: BatchKey, batch: Batch }

// Returns false if there's nothing left to do, because the batch has finished or has been deleted.
pub fn take_turn(key: BatchKey) -> Bool {
  (team, _) = key
  viewer = access.worker_for(team)
  state = database.state()
  batch = viewer.open(state.batches.get(key) else return false)
  turn = Turn { viewer, key, batch }
  match batch.stage {
    :running if batch.tally.done() < batch.entries => turn.run_entries(state)
    :running => turn.write_state_file(state)
    :reporting(_) => turn.write_result_file()
    :finished(_) => return false
  }

  true
}

// Saves nothing, and returns false, if the batch was deleted or changed since this turn began.
fn Turn.save(self, edit state: State, take next: Batch) -> Bool {
  stored = state.batches.get(@key) else return false
  if @viewer.open(stored) != @batch { return false }
  state.batches.put(@key, Private(@viewer.team(), next))
  true
}

// A batch has no saved Run until some of its entries have been run.
fn Turn.load_run(self, saved: State) -> Run {
  claim every upload: Upload {
    if @is_running_in(saved) and is_on_course(saved, @key, upload) {
      expected.is_run(result, upload.mode, upload.syntax, upload.lines, course.done(@batch))
    }
  }

  @viewer.open(saved.runs.get(@key) else return Run(@batch.mode, @batch.syntax))
}

fn Turn.run_entries(self, saved: State) {
  proved require @is_running_in(saved)

  (piece, run) = giving_way(() => @run_next_part(saved))
  database.change(rules.no_caller(), (state, _) => @save_piece(edit state, piece, run))
}

fn Turn.run_next_part(self, saved: State) -> (Piece, Run) {
  claim every upload: Upload {
    if @is_running_in(saved) and is_on_course(saved, @key, upload) {
      @is_next(upload, result.0, result.1)
    }
  }

  input = saved.inputs.get(@part()) else panic("an entry that hasn't been run has its input")
  var run = @load_run(saved)
  piece = Piece { outcomes: run.advance(uploads.entries_in(@viewer.open(input).text)) }
  (piece, run)
}

// The key of this turn's input, and then of its outcomes.
fn Turn.part(self) -> PartKey { part_key(@key, @batch.tally.done() + 1) }

fn Turn.save_piece(self, edit state: State, piece: Piece, run: Run) {
  require @batch.stage is :running

  // This holds whatever has been saved since the turn began, even by another turn of this batch.
  claim every upload: Upload {
    if is_on_course(old state, @key, upload) and @is_next(upload, piece, run) {
      is_on_course(state, @key, upload)
    }
  }

  claim course.leaves_others(old state, state, @key)

  // If the batch is as the turn found it, the work is saved.
  claim if @is_running_in(old state) { course.contents(state.pieces.row(@part())) == some(piece) }

  var next = copy @batch
  next.tally.add(piece.outcomes)
  if not @save(edit state, next) { return }
  state.inputs.remove(@part())
  state.pieces.insert(@part(), Private(@viewer.team(), piece))
  state.runs.put(@key, Private(@viewer.team(), run))
}

// The hypervisor moves to a file, so that a finished batch doesn't keep it in memory.
fn Turn.write_state_file(self, saved: State) {
  proved require @is_running_in(saved)

  run = @load_run(saved)
  contents = giving_way(() => inventory.state_file(run.hypervisor))
  attachments.create_many(
    rules.no_caller(),
    @viewer.team(),
    database.upload_folder(),
    [contents.bytes],
    database,
    (state, _, files) => @save_state_file(edit state, files[0]),
  )
}

fn Turn.save_state_file(self, edit state: State, file: File) {
  require @batch.stage is :running and @batch.tally.done() == @batch.entries
  claim course.is_kept(old state, state)
  claim course.leaves_others(old state, state, @key)

  if @save(edit state, Batch { ..@batch, stage: :reporting(file) }) { state.runs.remove(@key) }
}

fn Turn.write_result_file(self) {
  var written: Size = 0
  attachments.create(
    rules.no_caller(),
    @viewer.team(),
    database.upload_folder(),
    max_report_bytes,
    () => {
      if not tasks.yield_now() { fail error.unavailable("the server is stopping") }
      @next_results(database.state(), edit written)
    },
    database,
    (state, _, results) => @save_result_file(edit state, results),
  )
}

// Returns the result file's next lines, after those of the first `written` entries, and counts
// them.
fn Turn.next_results(self, saved: State, edit written: Size) -> List<u8>? {
  // The file ends after its last entry, and no sooner.
  claim if succeeds { (result is none) == (old written == @batch.entries) }
  claim fails
    == (old written != @batch.entries and course.piece_row(saved, @key, old written + 1) is none)

  // A file that was right so far is still right with these lines.
  claim every upload: Upload {
    every file: List<u8> {
      if succeeds
          and is_on_course(saved, @key, upload)
          and course.is_result_file(file, upload, old written) {
        course.is_result_file(file + (result else []), upload, written)
      }
    }
  }

  if written == @batch.entries { return none }
  stored = saved.pieces.get(part_key(@key, written + 1))
    else fail error.conflict("its outcomes are gone, so it may have been deleted")
  piece = @viewer.open(stored)
  lines = outcomes.result_lines(written + 1, piece.outcomes)
  prove every upload: Upload {
    every file: List<u8> {
      if course.is_right_piece(upload, written, piece)
          and course.is_result_file(file, upload, written) {
        course.is_result_file(file + lines, upload, written + piece.outcomes.size)
      }
    }
  } by {
    course.result_file_grows(file, upload, written, piece, lines)
  }

  written += piece.outcomes.size
  lines.into_bytes()
}

fn Turn.save_result_file(self, edit state: State, results: File) {
  claim course.is_kept(old state, state)
  claim course.leaves_others(old state, state, @key)

  :reporting(state_file) = @batch.stage else panic("the state file is written first")
  reports = Reports { results, state: state_file }
  _ = @save(edit state, Batch { ..@batch, stage: :finished(reports) })
}

// The rest is only for claims.

spec fn Turn.is_running_in(self, state: State) -> Bool {
  @batch.stage is :running and course.contents(state.batches.row(@key)) == some(@batch)
}

// Whether these are the batch's next outcomes, and its run after them.
spec fn Turn.is_next(self, upload: Upload, piece: Piece, run: Run) -> Bool {
  start = course.done(@batch)
  course.is_right_piece(upload, start, piece)
    and expected.is_run(run, upload.mode, upload.syntax, upload.lines, start + piece.outcomes.size)
}
