// The stored data, and the rules that every change to it follows.
import server/saved_state { Tx }
import server/store

pub const admin_role = 1

const team_name_bytes = ascii_set_where(c => c is 'a'..='z' | '0'..='9' | '-')

// A team is just the name that an admin gives to some operators.
pub type Team = Text
  where 1 <= it.size <= 40 and it.bytes.all(c => team_name_bytes.has(c)),
    "must be 1 to 40 lower-case letters, digits or hyphens"

pub type State {
  pub teams: store.Table<Text, Text> = store.Table(),  // each operator's team, by their member id
}

pub State is store.Tables

pub const database = saved_state.Database<State>.new()

pub State is saved_state.Stored {
  keeps_members = true

  fn rules(before: State, after: State, edit tx: Tx) {
    State { teams } = after  // A new table won't compile until it's listed here.

    by_admin = teams.all_changes(before.teams, (_, _, _) => tx.role >= admin_role)
    tx.guard_rule("only an admin changes who is in a team", by_admin)
  }
}
