// The stored data, and the rules that every change to it follows.
import server/private_rows { Private }
import server/saved_state { Tx }
import server/store
import ./batch { Batch }

pub const admin_role = 1

const team_name_bytes = ascii_set_where(c => c is 'a'..='z' | '0'..='9' | '-')

// A team is just the name that an admin gives to some operators.
pub type Team = Text
  where 1 <= it.size <= 40 and it.bytes.all(c => team_name_bytes.has(c)),
    "must be 1 to 40 lower-case letters, digits or hyphens"

// A batch's team and its id.
pub type BatchKey = (Text, Text)

pub type State {
  pub teams: store.Table<Text, Text> = store.Table(),  // each operator's team, by their member id
  pub batches: store.Table<BatchKey, Private<Batch>> = store.Table(),
}

pub State is store.Tables

pub const database = saved_state.Database<State>.new()

pub State is saved_state.Stored {
  keeps_members = true
  keeps_files = true

  fn rules(before: State, after: State, edit tx: Tx) {
    State { teams, batches } = after  // A new table won't compile until it's listed here.

    by_admin = teams.all_changes(before.teams, (_, _, _) => tx.role >= admin_role)
    tx.guard_rule("only an admin changes who is in a team", by_admin)

    own_team = before.teams.get(tx.user_id)
    only_own = batches.all_changes(before.batches, ((team, _), _, _) => own_team == some(team))
    tx.guard_rule("an operator changes only their own team's batches", only_own)

    true_owner = batches.all_changes(
      before.batches,
      ((team, _), _, row) => row is none or row?.owner == some(team),
    )
    tx.guard_rule("a batch belongs to the team in its key", true_owner)
  }
}
