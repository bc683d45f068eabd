// What it means for a batch's saved rows to be right, for claims to use. Nothing here runs.
// An upload puts a batch on course, and each turn is proved to keep it there.
import server/private_rows { Private }
import ./batch { Batch, Input, Piece }
import ./calls { Syntax }
import ./expected { Lines }
import ./outcomes
import ./runner { Mode, Run }
import ./state { BatchKey, State }
import ./uploads

// What an operator asked for. The store doesn't keep all of its lines, so claims take it as given.
pub data Upload { mode: Mode, syntax: Syntax, lines: Lines }

// The lines that wait are the upload's, and the outcomes and the hypervisor are what those before
// them should give. It doesn't say that no row is missing, which `State.rules` checks.
pub spec fn is_on_course(state: State, key: BatchKey, upload: Upload) -> Bool {
  has_right_inputs(state, key, upload)
    and has_right_pieces(state, key, upload)
    and has_right_run(state, key, upload)
}

spec fn has_right_inputs(state: State, key: BatchKey, upload: Upload) -> Bool {
  every first: Int {
    if contents(input_row(state, key, first)) is some(input) {
      uploads.has_lines(input.text, upload.lines, first)
    }
  }
}

spec fn has_right_pieces(state: State, key: BatchKey, upload: Upload) -> Bool {
  every first: Int {
    if contents(piece_row(state, key, first)) is some(piece) {
      is_right_piece(upload, first - 1, piece)
    }
  }
}

spec fn has_right_run(state: State, key: BatchKey, upload: Upload) -> Bool {
  batch = contents(state.batches.row(key)) else return true
  if batch.mode != upload.mode or batch.syntax != upload.syntax { return false }
  if batch.entries != upload.lines.size { return false }
  if batch.stage is not :running { return true }
  run = contents(state.runs.row(key)) else return done(batch) == 0
  expected.is_run(run, upload.mode, upload.syntax, upload.lines, done(batch))
}

// Whether these are the right outcomes for the entries that follow the first `start`.
pub spec fn is_right_piece(upload: Upload, start: Int, piece: Piece) -> Bool {
  end = start + piece.outcomes.size
  0 <= start
    and end <= upload.lines.size
    and piece.outcomes == expected.outcomes(upload.mode, upload.syntax, upload.lines)[start..end]
}

// Whether the file has exactly one line for each of the first `count` entries, with its outcome.
pub spec fn is_result_file(file: [u8], upload: Upload, count: Int) -> Bool {
  0 <= count <= upload.lines.size
    and outcomes.reports(
      file,
      1,
      expected.outcomes(upload.mode, upload.syntax, upload.lines)[..count],
    )
}

pub proof fn result_file_grows(file: [u8], upload: Upload, count: Int, piece: Piece, more: [u8]) {
  require is_result_file(file, upload, count), is_right_piece(upload, count, piece)
  require outcomes.reports(more, count + 1, piece.outcomes)

  claim is_result_file(file + more, upload, count + piece.outcomes.size)

  all = expected.outcomes(upload.mode, upload.syntax, upload.lines)
  outcomes.reports_join(file, 1, all[..count], more, piece.outcomes)
}

pub spec fn done(batch: Batch) -> Int { batch.tally.ok + batch.tally.failed + batch.tally.skipped }

pub spec fn is_unused(state: State, key: BatchKey) -> Bool {
  state.runs.row(key) is none and every first: Int {
    input_row(state, key, first) is none and piece_row(state, key, first) is none
  }
}

// Whether every batch that was on course still is.
pub spec fn is_kept(was: State, now: State) -> Bool {
  every key: BatchKey {
    every upload: Upload {
      if is_on_course(was, key, upload) { is_on_course(now, key, upload) }
    }
  }
}

// Whether every other batch has exactly the rows that it had. Staying on course isn't enough, since
// a batch that has lost its rows still is.
pub spec fn leaves_others(was: State, now: State, changed: BatchKey) -> Bool {
  every key: BatchKey { key == changed or has_same_rows(was, now, key) }
}

spec fn has_same_rows(was: State, now: State, key: BatchKey) -> Bool {
  identical(now.batches.row(key), was.batches.row(key))
    and identical(now.runs.row(key), was.runs.row(key))
    and every first: Int {
      identical(input_row(now, key, first), input_row(was, key, first))
        and identical(piece_row(now, key, first), piece_row(was, key, first))
    }
}

// These two spell a part's key themselves, so that a slip in `part_key` can't change them too.
pub spec fn input_row(state: State, key: BatchKey, first: Int) -> Private<Input>? {
  (team, id) = key
  state.inputs.row((team, id, first))
}

pub spec fn piece_row(state: State, key: BatchKey, first: Int) -> Private<Piece>? {
  (team, id) = key
  state.pieces.row((team, id, first))
}

pub spec fn contents<T: Copy>(row: Private<T>?) -> T? {
  stored = try row
  stored.read(private_rows.read_as(stored.owner))
}
