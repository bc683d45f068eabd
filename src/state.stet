// The stored data, and the rules that every change to it follows.
part state_rules

import server/private_rows { Private }
import server/saved_state { Tx }
import server/store
import ./batch { Batch, Input, Piece, Tally }
import ./course
import ./outcomes { Outcome }
import ./room
import ./runner { Run }

pub const admin_role = 1

const team_name_bytes = ascii_set_where(c => c is 'a'..='z' | '0'..='9' | '-')

// A team is just the name that an admin gives to some operators.
pub type Team = Text
  where 1 <= it.size <= 40 and it.bytes.all(c => team_name_bytes.has(c)),
    "must be 1 to 40 lower-case letters, digits or hyphens"

// A batch's team and its id.
pub type BatchKey = (Text, Text)

// The key of the part of a batch that one turn runs: the batch's team and its id, and then the
// number of the part's first entry. It's a tuple so that a batch's parts are `under` its own key.
pub type PartKey = (Text, Text, Int)

pub fn part_key(batch: BatchKey, first_entry: Int) -> PartKey {
  (team, id) = batch
  (team, id, first_entry)
}

// Each key begins with the team, except that `all_room` has one key for every batch.
pub data BatchIndexes {
  unfinished: store.Index<Text>,
  repeat_key: store.Index<(Text, Text)>,
  team_room: store.Index<Text>,
  all_room: store.Index<Text>,
}

pub BatchIndexes is store.Indexes<BatchKey, Private<Batch>> {
  fn add_keys(edit self, key: BatchKey, stored: Private<Batch>) {
    (team, _) = key
    if not stored.read_for_index(@unfinished).is_finished() { @unfinished.add(team) }
    if stored.read_for_index(@repeat_key).repeat_key is some(hash) {
      @repeat_key.add_unique((team, hash))
    }

    held = room.held_by(stored.read_for_index(@team_room))
    @team_room.add_amount(team, held)
    @all_room.add_amount("", held)
  }
}

// `failures` has each piece that holds one, under its batch's key.
pub data PieceIndexes { failures: store.Index<BatchKey> }

pub PieceIndexes is store.Indexes<PartKey, Private<Piece>> {
  fn add_keys(edit self, key: PartKey, stored: Private<Piece>) {
    (team, id, _) = key
    if stored.read_for_index(@failures).outcomes.any(outcome => outcome.is_failure()) {
      @failures.add((team, id))
    }
  }
}

pub type State {
  // Each operator's team, by their member id.
  pub teams: store.Table<Text, Text> = store.Table(),
  pub batches: store.Table<BatchKey, Private<Batch>, store.InMemory, BatchIndexes> = store.Table(),
  // Where each running batch's last turn left its hypervisor.
  pub runs: store.Table<BatchKey, Private<Run>> = store.Table(),
  // Each turn replaces a part's input with a piece, which has its outcomes.
  pub inputs: store.Table<PartKey, Private<Input>> = store.Table(),
  pub pieces: store.Table<PartKey, Private<Piece>, store.InMemory, PieceIndexes> = store.Table(),
}

pub State is store.Tables

pub const database = saved_state.Database<State>.new()

pub fn State.unfinished(self) -> List<BatchKey> { @batches.all_by(it => it.unfinished).keys() }

pub fn State.room_taken(self, team: Str) -> room.Taken {
  room.Taken {
    by_team: @batches.sum_by(it => it.team_room, team),
    by_all: @batches.sum_by(it => it.all_room, ""),
  }
}

pub fn State.remove_batch(edit self, key: BatchKey) {
  claim @batches.row(key) is none and course.is_unused(self, key)
  claim course.leaves_others(old self, self, key)

  @batches.remove(key)
  @runs.remove(key)
  _ = @inputs.remove_range(:under(key))
  _ = @pieces.remove_range(:under(key))
}

pub State is saved_state.Stored {
  keeps_members = true
  keeps_files = true

  // A change is refused under the first of these that it breaks.
  fn rules(before: State, after: State, edit tx: Tx) {
    tx.guard_rule(
      "only an admin changes who is in a team",
      only_admin_changes_teams(before, after, tx.role),
    )
    tx.guard_rule(
      "only its team adds or deletes a batch, and only a worker edits it",
      only_team_or_worker_changes_batch(before, after, tx.user_id),
    )
    tx.guard_rule("a row belongs to the team in its key", rows_have_true_owners(before, after))

    is_as_uploaded = tx.keeps_rule(
      "only a batch's stage and counts change",
      batches_stay_as_uploaded(before, after),
    )
    proved require is_as_uploaded

    is_forward = tx.keeps_rule(
      "a batch only moves forward, and never changes once it has finished",
      batches_move_forward(before, after),
    )
    proved require is_forward

    tx.guard_rule("a batch's outcomes never change", outcomes_are_final(before, after))
    tx.guard_rule(
      "an entry is skipped exactly if a failure has stopped its batch",
      outcomes_follow_mode(before, after),
    )
    tx.guard_rule(
      "a batch's counts are those of its outcomes",
      new_pieces_are_counted(before, after) and counts_change_by_next_piece(before, after),
    )

    // These two keep anything but a batch's own turns from changing what those turns read.
    tx.guard_rule(
      "an upload's lines wait unchanged until each has an outcome",
      inputs_wait_for_outcomes(before, after) and pieces_replace_inputs(before, after),
    )
    tx.guard_rule(
      "a running batch's hypervisor changes only as entries are run",
      runs_change_with_counts(before, after),
    )

    tx.guard_rule("a deleted batch leaves no rows", deletions_leave_nothing(before, after))
    tx.guard_rule(
      "a finished batch has exactly one outcome for each entry",
      finished_batches_are_complete(before, after),
    )
  }
}
