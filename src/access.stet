// Who may do what. An operator may do anything with their team's batches, and nothing with others.
import error
import server/http
import server/private_rows { Private, Reader }
import server/verbs
import ./batch { Batch, Summary }
import ./course
import ./outcomes { Outcome }
import ./state { BatchKey, State, database }

// Someone who was in a team when their request arrived. Anyone else is refused before their body is
// read, so that they can't make the server hold one.
pub check Operator { pub readonly account: http.SignedIn<Text> }

pub Operator is verbs.Caller<Text> {
  checks = ["in a team"]
  fn admit(take by: http.SignedIn<Text>, _: (), edit _tx: verbs.NoDatabase) -> Operator {
    caller = Operator { account: by }
    _ = viewer_for(database.state(), caller)
    caller
  }
}

// The right to read one team's rows.
pub check Viewer { reader: Reader }

// This looks up the team each time, so someone who is taken out of it loses access at once.
pub fn viewer_for(state: State, caller: Operator) -> Viewer {
  claim succeeds == (state.teams.row(caller.account.id) is not none)
  claim if succeeds {
    state.teams.row(caller.account.id) is some(team) and result.reader.owner == team
  }

  team = state.teams.get(caller.account.id)
    else fail error.forbidden("an admin has to put you in a team first", code: "no_team")
  Viewer { reader: private_rows.read_as(team) }
}

// For the worker that runs one of this team's batches. package.stet keeps routes from calling it.
pub fn worker_for(team: Str) -> Viewer { Viewer { reader: private_rows.read_as(team) } }

pub fn Viewer.team(self) -> Str { @reader.owner }

pub fn Viewer.key(self, id: Str) -> BatchKey { (@team(), id) }

// Opens a row that was found under this viewer's team.
pub fn Viewer.open<T>(self, stored: Private<T>) -> read T {
  stored.read(@reader) else panic("a row belongs to the team in its key")
}

// Every route finds a batch by this. Another team's gets 404, as if it didn't exist.
pub fn team_batch(state: State, caller: Operator, id: Str) -> Batch {
  claim if state.teams.row(caller.account.id) is some(team)
      and state.batches.row((team, id)) is some(row) {
    succeeds and some(result) == course.contents(some(row))
  } else {
    fails
  }

  viewer = viewer_for(state, caller)
  viewer.open(error.found(state.batches.get(viewer.key(id))))
}

// `batch` is the one that the viewer's team has under this id.
pub fn summary(state: State, viewer: Viewer, id: Str, batch: Batch) -> Summary {
  batch.summary(id, first_failure(state, viewer, id))
}

fn first_failure(state: State, viewer: Viewer, id: Str) -> Int? {
  failing = state.pieces.all_with_key(it => it.failures, viewer.key(id))
  [((_, _, first), stored)] = failing.limit(1).to_list() else return none
  at = viewer.open(stored).outcomes.find_where(outcome => outcome.is_failure())
  first + (at else panic("a piece in this index has a failure"))
}

// The outcomes of the entries that have been run so far.
pub fn outcomes(state: State, viewer: Viewer, id: Str) -> List<Outcome> {
  var found = List<Outcome>()
  for row in state.pieces.all().under(viewer.key(id)) {
    stored = row.value()
    found.extend(viewer.open(stored).outcomes)
  }

  found
}

// The rest is only for a proof.

type Answer = found(Batch) | refused(error.Error)

fn answer(state: State, caller: Operator, id: Str) -> Answer {
  :found(team_batch(state, caller, id) catch failure { return :refused(failure) })
}

// Adding, changing or deleting another team's batch makes no difference to what a caller finds, or
// to how they're refused.
pub fn hides_other_teams(
  edit state: State,
  caller: Operator,
  id: Str,
  other: BatchKey,
  row: Private<Batch>?,
) -> ProofOnly<Bool> fails nothing {
  claim result

  (other_team, _) = other
  if state.teams.get(caller.account.id) == some(other_team) { return proof_only(true) }
  before = answer(state, caller, id)
  if row is some(stored) { state.batches.put(other, stored) } else { state.batches.remove(other) }
  after = answer(state, caller, id)
  proof_only(identical(before, after))
}
