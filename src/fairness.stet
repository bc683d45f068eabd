// Keeps one team's long work from holding up the others.
//
// A look is a request whose work grows with its batch. It passes these limits in order, and any of
// them can refuse it with 429 `try_again`:
// 1. `if_long_request_is_spare`, only if it's for an earlier state
// 2. `if_team_has_few_open`
// 3. `when_team_is_free`
// 4. `when_server_is_free`
import cores
import error
import server/http
import server/slots
import ./access { Operator }
import ./hypervisor
import ./room { Memory }
import ./state { database }

// The workers share one core, with each other and with requests. This lets those run during `work`.
pub fn giving_way<R: Copy + Owned>(work: pure fn() -> R) -> R {
  cores.compute(work) else fail error.unavailable("the work was stopped, or too much is waiting")
}

// A look at entries can take longer than the 30 s that a request usually gets, since it may wait
// its turn. Its CPU time is still limited, so a route for an earlier state needs `any_cpu` instead.
pub const entries_route_options = http.Options { time_limit: 30m }

// For a list of a batch's entries or a comparison, as JSON or as a page.
pub fn look_at_entries<R: Owned>(caller: Operator, work: fn() -> R fails error.Error) -> R {
  // A batch's page waits for this kind of look, so no call is run during one.
  claim never uses hypervisor.Hypervisor.apply

  Look { kind: :entries, team: team_of(caller) }.in_turn(room.looks_at_once(Memory.limit()), work)
}

// This runs a batch's lines again, so it can take as long as the batch did.
pub fn look_at_earlier_state<R: Owned>(caller: Operator, work: fn() -> R fails error.Error) -> R {
  look = Look { kind: :earlier_state, team: team_of(caller) }
  capacity = http.capacity() else panic("the server is running")
  if_long_request_is_spare(look.team, capacity.max_long_running / 2, () => {
    look.in_turn(room.looks_at_once(Memory.limit()), work)
  })
}

fn team_of(caller: Operator) -> Text { copy access.viewer_for(database.state(), caller).team() }

// The server takes only so many long requests at once, and a look counts as one even while it
// waits. Looks at earlier states mustn't leave none for pages, so each team gets one to itself, and
// any more come from the `shared` ones.
fn if_long_request_is_spare<R>(team: Str, shared: Int, work: fn() -> R fails error.Error) -> R {
  own = slots.Limit { name: "a team's own long request", max_per_key: 1 }
  spare = slots.Limit { name: "shared long requests", max_per_key: shared }
  slots.try_run(own, team, work) else slots.try_run(spare, "all teams", work) else fail try_again()
}

// The other limits count each kind apart, so that neither waits for the other.
type Kind = entries | earlier_state

type Look { kind: Kind, team: Text }

fn Look.in_turn<R>(self, at_once: Int, work: fn() -> R fails error.Error) -> R {
  @if_team_has_few_open(() => @when_team_is_free(() => @when_server_is_free(at_once, work)))
}

// This counts the looks that are waiting, as well as the one that's under way.
fn Look.if_team_has_few_open<R>(self, work: fn() -> R fails error.Error) -> R {
  open = slots.Limit { name: "open looks", max_per_key: 32 }
  slots.try_run(open, @team_key(), work) else fail try_again()
}

const longest_wait = 30s

// A team has one look under way at a time, so only one of its looks waits for the server.
fn Look.when_team_is_free<R>(self, work: fn() -> R fails error.Error) -> R {
  slots.run_when_free(@team_key(), () => 1, longest_wait, work) else fail try_again()
}

// The server has the memory for `at_once` looks, whichever teams they're from.
fn Look.when_server_is_free<R>(self, at_once: Int, work: fn() -> R fails error.Error) -> R {
  slots.run_when_free(@server_key(), () => at_once, longest_wait, work) else fail try_again()
}

// server/slots counts together all work that has the same key.
fn Look.team_key(self) -> Text { "{@kind} of {@team}" }
fn Look.server_key(self) -> Str { @kind.name }

fn try_again() -> error.Error {
  busy =
    error.new(429, "too much is being asked about batches at once, so try again", code: "try_again")
  error.with_retry_after(busy, 1s)
}
