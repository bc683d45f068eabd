// The conditions behind `State.rules`, in its order. Each starts from the rows that were edited.
part of state

// Opens any team's row. The claim in main.stet keeps this for the rules.
fn open<T>(row: Private<T>) -> read T {
  row.read(private_rows.read_as(row.owner)) else panic("a row's owner can read it")
}

fn only_admin_changes_teams(before: State, after: State, role: Int) -> Bool {
  after.teams.all_changes(before.teams, (_, _, _) => role >= admin_role)
}

fn only_team_or_worker_changes_batch(before: State, after: State, user_id: Str) -> Bool {
  is_worker = user_id.is_empty()
  own_team = before.teams.get(user_id)
  after.batches.all_changes(before.batches, ((team, _), was, now) => {
    if was is none or now is none { own_team == some(team) } else { is_worker }
  })
}

fn rows_have_true_owners(before: State, after: State) -> Bool {
  State { teams: _, batches, runs, inputs, pieces } = after  // A new table has to be listed here.
  batches.all_changes(before.batches, ((team, _), _, row) => is_owned(row, team))
    and runs.all_changes(before.runs, ((team, _), _, row) => is_owned(row, team))
    and inputs.all_changes(before.inputs, ((team, _, _), _, row) => is_owned(row, team))
    and pieces.all_changes(before.pieces, ((team, _, _), _, row) => is_owned(row, team))
}

fn is_owned<T>(row: Private<T>?, team: Str) -> Bool { row is none or row?.owner == some(team) }

fn batches_stay_as_uploaded(before: State, after: State) -> Bool {
  after.batches.all_changes(before.batches, (_, was, now) => {
    (old_batch, batch) = (open(was else return true), open(now else return true))
    Batch { ..batch, stage: old_batch.stage, tally: old_batch.tally } == old_batch
  })
}

fn batches_move_forward(before: State, after: State) -> Bool {
  after.batches.all_changes(before.batches, (_, was, now) => {
    batch = open(now else return true)
    if was is some(stored) {
      may_follow(open(stored), batch)
    } else {
      batch.stage is :running and batch.tally == Tally {}
    }
  })
}

fn may_follow(was: Batch, now: Batch) -> Bool {
  match (was.stage, now.stage) {
    (:running, :running) => true
    (:running, :reporting(_)) => now.tally == was.tally and now.tally.done() == now.entries
    (:reporting(file), :finished(reports)) => now.tally == was.tally and reports.state == file
    else => false
  }
}

fn outcomes_are_final(before: State, after: State) -> Bool {
  after.pieces.all_changes(before.pieces, ((team, id, _), was, now) => {
    if after.batches.has((team, id)) { was is none } else { now is none }
  })
}

fn outcomes_follow_mode(before: State, after: State) -> Bool {
  after.pieces.all_changes(before.pieces, ((team, id, _), _, row) => {
    piece = open(row else return true)
    batch = open(before.batches.get((team, id)) else return false)
    agrees_with_mode(batch, piece.outcomes)
  })
}

// `batch` is as it was before these outcomes.
fn agrees_with_mode(batch: Batch, outcomes: [Outcome]) -> Bool {
  var has_failed = batch.tally.failed > 0
  for outcome in outcomes {
    if (outcome is :skipped) != (has_failed and batch.mode is :stop_on_error) { return false }
    if not outcome.is_ok() { has_failed = true }
  }

  true
}

// A new piece has to begin at its batch's next entry, since `counts_next_piece` sees no other.
fn new_pieces_are_counted(before: State, after: State) -> Bool {
  after.pieces.all_changes(before.pieces, ((team, id, first), _, row) => {
    if row is none { return true }
    was = open(before.batches.get((team, id)) else return false)
    first == was.tally.done() + 1 and counts_next_piece(after, (team, id), was.tally)
  })
}

fn counts_change_by_next_piece(before: State, after: State) -> Bool {
  after.batches.all_changes(before.batches, (key, was, now) => {
    counted = open(was else return true).tally
    open(now else return true).tally == counted or counts_next_piece(after, key, counted)
  })
}

// Whether the batch's tally is `counted`, plus the piece that follows those entries.
fn counts_next_piece(state: State, key: BatchKey, counted: Tally) -> Bool {
  tally = open(state.batches.get(key) else return false).tally
  stored = state.pieces.get(part_key(key, counted.done() + 1)) else return false
  outcomes = open(stored).outcomes
  tally.ok - counted.ok == outcomes.count(outcome => outcome.is_ok())
    and tally.skipped - counted.skipped == outcomes.count(outcome => outcome is :skipped)
    and tally.done() - counted.done() == outcomes.size
}

// An input comes only with its new batch, and goes only with that batch or for its outcomes.
fn inputs_wait_for_outcomes(before: State, after: State) -> Bool {
  after.inputs.all_changes(before.inputs, (part, was, now) => {
    (team, id, _) = part
    has_batch = after.batches.has((team, id))
    stored = was else return has_batch and not before.batches.has((team, id))
    now is none and (not has_batch or is_answered(open(stored), after.pieces.get(part)))
  })
}

// Whether there's an outcome for each of the input's lines. Its last byte ends one, LF or not.
fn is_answered(input: Input, stored: Private<Piece>?) -> Bool {
  lines = input.text[..input.text.size - 1].count(byte => byte == '\n') + 1
  open(stored else return false).outcomes.size == lines
}

fn pieces_replace_inputs(before: State, after: State) -> Bool {
  after.pieces.all_changes(before.pieces, (part, _, now) => {
    now is none or (before.inputs.has(part) and not after.inputs.has(part))
  })
}

// A run may also be removed, once its batch has been deleted or has no more entries to run.
fn runs_change_with_counts(before: State, after: State) -> Bool {
  after.runs.all_changes(before.runs, (key, _, now) => {
    batch = open(after.batches.get(key) else return now is none)
    if now is none { return batch.stage is not :running }
    before.batches.get(key) is some(was) and open(was).tally != batch.tally
  })
}

fn deletions_leave_nothing(before: State, after: State) -> Bool {
  after.batches.all_changes(before.batches, (key, _, now) => {
    if now is not none { return true }
    not after.runs.has(key)
      and after.inputs.count_under(key) == 0
      and after.pieces.count_under(key) == 0
  })
}

fn finished_batches_are_complete(before: State, after: State) -> Bool {
  after.batches.all_changes(before.batches, (key, _, row) => {
    batch = open(row else return true)
    if batch.stage is not :finished(_) { return true }
    var next = 1
    for piece in after.pieces.all().under(key) {
      (_, _, first) = piece.key()
      if first != next { return false }
      next += open(piece.value()).outcomes.size
    }

    next - 1 == batch.entries == batch.tally.done()
  })
}
