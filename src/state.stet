// The stored data, and the rules that every change to it follows.
import server/private_rows { Private }
import server/saved_state { Tx }
import server/store
import ./batch { Batch, Input, Piece, Tally }
import ./course
import ./outcomes { Outcome }
import ./room
import ./runner { Run }

pub const admin_role = 1

const team_name_bytes = ascii_set_where(c => c is 'a'..='z' | '0'..='9' | '-')

// A team is just the name that an admin gives to some operators.
pub type Team = Text
  where 1 <= it.size <= 40 and it.bytes.all(c => team_name_bytes.has(c)),
    "must be 1 to 40 lower-case letters, digits or hyphens"

// A batch's team and its id.
pub type BatchKey = (Text, Text)

// The key of the part of a batch that one turn runs: the batch's team and its id, and then the
// number of the part's first entry. It's a tuple so that a batch's parts are `under` its own key.
pub type PartKey = (Text, Text, Int)

pub fn part_key(batch: BatchKey, first_entry: Int) -> PartKey {
  (team, id) = batch
  (team, id, first_entry)
}

// Each key begins with the team, except that `all_room` has one key for every batch.
pub data BatchIndexes {
  unfinished: store.Index<Text>,
  repeat_key: store.Index<(Text, Text)>,
  team_room: store.Index<Text>,
  all_room: store.Index<Text>,
}

pub BatchIndexes is store.Indexes<BatchKey, Private<Batch>> {
  fn add_keys(edit self, key: BatchKey, stored: Private<Batch>) {
    (team, _) = key
    if not stored.read_for_index(@unfinished).is_finished() { @unfinished.add(team) }
    if stored.read_for_index(@repeat_key).repeat_key is some(hash) {
      @repeat_key.add_unique((team, hash))
    }

    held = room.held_by(stored.read_for_index(@team_room))
    @team_room.add_amount(team, held)
    @all_room.add_amount("", held)
  }
}

// `failures` has each piece that holds one, under its batch's key.
pub data PieceIndexes { failures: store.Index<BatchKey> }

pub PieceIndexes is store.Indexes<PartKey, Private<Piece>> {
  fn add_keys(edit self, key: PartKey, stored: Private<Piece>) {
    (team, id, _) = key
    if stored.read_for_index(@failures).outcomes.any(outcome => outcome.is_failure()) {
      @failures.add((team, id))
    }
  }
}

pub type State {
  // Each operator's team, by their member id.
  pub teams: store.Table<Text, Text> = store.Table(),
  pub batches: store.Table<BatchKey, Private<Batch>, store.InMemory, BatchIndexes> = store.Table(),
  // Where each running batch's last turn left its hypervisor.
  pub runs: store.Table<BatchKey, Private<Run>> = store.Table(),
  // Each turn replaces a part's input with a piece, which has its outcomes.
  pub inputs: store.Table<PartKey, Private<Input>> = store.Table(),
  pub pieces: store.Table<PartKey, Private<Piece>, store.InMemory, PieceIndexes> = store.Table(),
}

pub State is store.Tables

pub const database = saved_state.Database<State>.new()

pub fn State.unfinished(self) -> List<BatchKey> { @batches.all_by(it => it.unfinished).keys() }

pub fn State.room_taken(self, team: Str) -> room.Taken {
  room.Taken {
    by_team: @batches.sum_by(it => it.team_room, team),
    by_all: @batches.sum_by(it => it.all_room, ""),
  }
}

pub fn State.remove_batch(edit self, key: BatchKey) {
  claim @batches.row(key) is none and course.is_unused(self, key)
  claim course.leaves_others(old self, self, key)

  @batches.remove(key)
  @runs.remove(key)
  _ = @inputs.remove_range(:under(key))
  _ = @pieces.remove_range(:under(key))
}

pub State is saved_state.Stored {
  keeps_members = true
  keeps_files = true

  fn rules(before: State, after: State, edit tx: Tx) {
    State { teams, batches, runs, inputs, pieces } = after  // A new table has to be listed here.

    by_admin = teams.all_changes(before.teams, (_, _, _) => tx.role >= admin_role)
    tx.guard_rule("only an admin changes who is in a team", by_admin)

    is_worker = tx.user_id.is_empty()
    own_team = before.teams.get(tx.user_id)
    only_own = batches.all_changes(before.batches, ((team, _), was, now) => {
      if was is none or now is none { own_team == some(team) } else { is_worker }
    })

    tx.guard_rule("only its team adds or deletes a batch, and only a worker edits it", only_own)

    true_owner = batches.all_changes(before.batches, ((team, _), _, row) => is_owned(row, team))
      and runs.all_changes(before.runs, ((team, _), _, row) => is_owned(row, team))
      and inputs.all_changes(before.inputs, ((team, _, _), _, row) => is_owned(row, team))
      and pieces.all_changes(before.pieces, ((team, _, _), _, row) => is_owned(row, team))
    tx.guard_rule("a row belongs to the team in its key", true_owner)

    is_as_uploaded = batches.all_changes(before.batches, (_, was, now) => {
      (old_batch, batch) = (open(was else return true), open(now else return true))
      Batch { ..batch, stage: old_batch.stage, tally: old_batch.tally } == old_batch
    })

    kept_is_as_uploaded = tx.keeps_rule("only a batch's stage and counts change", is_as_uploaded)
    proved require kept_is_as_uploaded

    is_forward = batches.all_changes(before.batches, (_, was, now) => {
      batch = open(now else return true)
      if was is some(stored) {
        may_follow(open(stored), batch)
      } else {
        batch.stage is :running and batch.tally == Tally {}
      }
    })

    kept_is_forward = tx.keeps_rule(
      "a batch only moves forward, and never changes once it has finished",
      is_forward,
    )
    proved require kept_is_forward

    is_final = pieces.all_changes(before.pieces, ((team, id, _), was, now) => {
      if batches.has((team, id)) { was is none } else { now is none }
    })

    tx.guard_rule("a batch's outcomes never change", is_final)

    follows_mode = pieces.all_changes(before.pieces, ((team, id, _), _, row) => {
      piece = open(row else return true)
      batch = open(before.batches.get((team, id)) else return false)
      agrees_with_mode(batch, piece.outcomes)
    })

    tx.guard_rule("an entry is skipped exactly if a failure has stopped its batch", follows_mode)

    // A piece can only go in the one place that the second half looks at.
    is_counted = pieces.all_changes(before.pieces, ((team, id, first), _, row) => {
      if row is none { return true }
      was = open(before.batches.get((team, id)) else return false)
      first == was.tally.done() + 1 and counts_next_piece(after, (team, id), was.tally)
    })
      and batches.all_changes(before.batches, (key, was, now) => {
        counted = open(was else return true).tally
        open(now else return true).tally == counted or counts_next_piece(after, key, counted)
      })

    tx.guard_rule("a batch's counts are those of its outcomes", is_counted)

    // With the next rule, this keeps anything but a batch's own turns from changing what they read.
    lines_wait = inputs.all_changes(before.inputs, (part, was, now) => {
      (team, id, _) = part
      key = (team, id)
      stored = was else return batches.has(key) and not before.batches.has(key)
      now is none and (not batches.has(key) or is_answered(open(stored), pieces.get(part)))
    })
      and pieces.all_changes(before.pieces, (part, _, now) => {
        now is none or (before.inputs.has(part) and not inputs.has(part))
      })

    tx.guard_rule("an upload's lines wait unchanged until each has an outcome", lines_wait)

    only_in_turn = runs.all_changes(before.runs, (key, _, now) => {
      batch = open(batches.get(key) else return now is none)
      if now is none { return batch.stage is not :running }
      before.batches.get(key) is some(was) and open(was).tally != batch.tally
    })

    tx.guard_rule("a running batch's hypervisor changes only as entries are run", only_in_turn)

    leaves_nothing = batches.all_changes(before.batches, (key, _, now) => {
      now is not none
        or (not runs.has(key) and inputs.count_under(key) == 0 and pieces.count_under(key) == 0)
    })

    tx.guard_rule("a deleted batch leaves no rows", leaves_nothing)

    is_complete = batches.all_changes(before.batches, (key, _, row) => {
      batch = open(row else return true)
      if batch.stage is not :finished(_) { return true }
      var next = 1
      for piece in pieces.all().under(key) {
        (_, _, first) = piece.key()
        if first != next { return false }
        next += open(piece.value()).outcomes.size
      }

      next - 1 == batch.entries == batch.tally.done()
    })

    tx.guard_rule("a finished batch has exactly one outcome for each entry", is_complete)
  }
}

fn is_owned<T>(row: Private<T>?, team: Str) -> Bool { row is none or row?.owner == some(team) }

// Opens any team's row. The claim in main.stet keeps this for the rules.
fn open<T>(row: Private<T>) -> read T {
  row.read(private_rows.read_as(row.owner)) else panic("a row's owner can read it")
}

fn may_follow(was: Batch, now: Batch) -> Bool {
  match (was.stage, now.stage) {
    (:running, :running) => true
    (:running, :reporting(_)) => now.tally == was.tally and now.tally.done() == now.entries
    (:reporting(file), :finished(reports)) => now.tally == was.tally and reports.state == file
    else => false
  }
}

// `batch` is as it was before these outcomes.
fn agrees_with_mode(batch: Batch, outcomes: [Outcome]) -> Bool {
  var has_failed = batch.tally.failed > 0
  for outcome in outcomes {
    if (outcome is :skipped) != (has_failed and batch.mode is :stop_on_error) { return false }
    if not outcome.is_ok() { has_failed = true }
  }

  true
}

// Whether the batch's tally is `counted`, plus the piece that follows those entries.
fn counts_next_piece(state: State, key: BatchKey, counted: Tally) -> Bool {
  tally = open(state.batches.get(key) else return false).tally
  stored = state.pieces.get(part_key(key, counted.done() + 1)) else return false
  outcomes = open(stored).outcomes
  tally.ok - counted.ok == outcomes.count(outcome => outcome.is_ok())
    and tally.skipped - counted.skipped == outcomes.count(outcome => outcome is :skipped)
    and tally.done() - counted.done() == outcomes.size
}

// Whether there's an outcome for each of the input's lines. Its last byte ends one, LF or not.
fn is_answered(input: Input, stored: Private<Piece>?) -> Bool {
  lines = input.text[..input.text.size - 1].count(byte => byte == '\n') + 1
  open(stored else return false).outcomes.size == lines
}
