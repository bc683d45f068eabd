// Keeps one team's long work from holding up the others.
import cores
import error
import server/http
import server/slots
import ./access { Operator }
import ./hypervisor
import ./room { Memory }
import ./state { database }

// The workers share one core, with each other and with requests. This lets those run during `work`.
pub fn giving_way<R: Copy + Owned>(work: pure fn() -> R) -> R {
  cores.compute(work) else fail error.unavailable("the work was stopped, or too much is waiting")
}

// For a route that reads through a batch. It allows only 10 s of CPU time, which is plenty for
// that, but not for running the batch's lines again.
pub const long_look = http.Options { time_limit: 30m }

// A request that's waiting holds one of the server's places too, so a team can't have many.
const open_looks = slots.Limit { name: "open looks", max_per_key: 32 }
const longest_wait = 30s

// A replay runs a batch's lines again, so it can take as long as the batch did. Each kind has its
// own lines and places, so that nothing else waits for one.
type Kind = reading | replay

// Reads through a batch, once its team has no other such look under way and there's a place for it.
pub fn one_look<R: Owned>(caller: Operator, look: fn() -> R fails error.Error) -> R {
  // A batch's page needs one of these places, so none is held while calls are run.
  claim never uses hypervisor.Hypervisor.apply

  in_line(:reading, team_of(caller), room.looks_at_once(Memory.limit()), look)
}

// The same for a look that finds an earlier state.
pub fn one_replay<R: Owned>(caller: Operator, look: fn() -> R fails error.Error) -> R {
  team = team_of(caller)
  capacity = http.capacity() else panic("the server is running")
  within_share(team, capacity.max_long_running / 2, () => {
    in_line(:replay, team, room.looks_at_once(Memory.limit()), look)
  })
}

// Many teams' waiting replays could hold all of the server's places for long requests, which pages
// need too. So each team has one to itself, and any more come from what they all share.
fn within_share<R>(team: Str, to_share: Int, replay: fn() -> R fails error.Error) -> R {
  slots.try_run(slots.Limit { name: "own replay", max_per_key: 1 }, team, replay)
    else slots.try_run(slots.Limit { name: "shared replays", max_per_key: to_share }, "", replay)
    else fail try_again()
}

fn team_of(caller: Operator) -> Text { copy access.viewer_for(database.state(), caller).team() }

fn in_line<R>(kind: Kind, team: Str, at_once: Int, look: fn() -> R fails error.Error) -> R {
  line = "{kind} of {team}"
  slots.try_run(open_looks, line, () => {
    when_free(line, 1, () => when_free(kind.name, at_once, look))
  }) else fail try_again()
}

fn when_free<R>(key: Str, places: Int, work: fn() -> R fails error.Error) -> R {
  slots.run_when_free(key, () => places, longest_wait, work) else fail try_again()
}

fn try_again() -> error.Error {
  busy =
    error.new(429, "too much is being asked about batches at once, so try again", code: "try_again")
  error.with_retry_after(busy, 1s)
}
