// Looks back at what a batch has run, by putting its saved outcomes together with its file's lines.
import error
import ./access { Operator }
import ./batch { Batch, EntryCount, Summary }
import ./expected { Lines }
import ./fairness { giving_way }
import ./filters { Filter }
import ./hypervisor { Hypervisor }
import ./lines
import ./outcomes { Entry, Outcome }
import ./runner { Run }
import ./state { State }

// A batch at one moment, with the outcome of each entry that had been run by then.
pub data History { batch: Batch, summary: Summary, outcomes: List<Outcome> }

pub fn find(state: State, caller: Operator, id: Str) -> History {
  viewer = access.viewer_for(state, caller)
  batch = access.team_batch(state, caller, id)
  summary = access.summary(state, viewer, id, batch)
  History { batch, summary, outcomes: access.outcomes(state, viewer, id) }
}

// Returns the entries with these numbers, which are in order, up to the last that has been run.
pub fn History.entries(self, numbers: [Int]) -> List<Entry> {
  last = numbers.last_where(number => number <= @outcomes.size) else return []
  var found = List<Entry>()
  lines.each_part(@batch.upload, last, (done, part) => {
    while numbers.get(found.size) is some(number) and number <= done + part.size {
      found.push(Entry(number, @outcomes[number - 1], part[number - 1 - done]))
    }
  })

  found
}

// Returns whether each entry that has been run matches the filter.
pub fn History.matches(self, filter: Filter) -> List<Bool> {
  var matches = List.filled(@outcomes.size, true)
  if filter.status is some(status) {
    matches = giving_way(() => @outcomes.map(outcome => filters.has_status(outcome, status)))
  }

  name = filter.about else return matches
  lines.each_part(@batch.upload, matches.size, (done, part) => {
    are_about = giving_way(() => part.map(line => filters.is_about(@batch.syntax, line, name)))
    for at, is_about in are_about {
      if not is_about { matches[done + at] = false }
    }
  })

  matches
}

// Fails unless the batch's first `count` entries have been run.
pub fn require_run(batch: Batch, count: EntryCount) {
  error.check(count <= batch.entries, "the batch doesn't have that many entries")
  if count > batch.tally.done() {
    fail error.conflict("that entry hasn't been run yet", code: "not_run_yet")
  }
}

// Only a batch's last state is saved, so this runs its first `count` entries again.
pub fn hypervisor_after(batch: Batch, count: EntryCount) -> Hypervisor {
  require_run(batch, count)
  var run = Run(batch.mode, batch.syntax)
  lines.each_part(batch.upload, count, (_, part) => run = giving_way(() => advanced(run, part)))
  run.hypervisor
}

fn advanced(run: Run, part: [[u8]]) -> Run {
  // Given a batch's run so far and its next lines, this is its run after those.
  claim every batch: Lines {
    every start: Size {
      if expected.is_run(run, run.mode, run.syntax, batch, start)
          and batch.slice(start, start + part.size) == some(part) {
        expected.is_run(result, run.mode, run.syntax, batch, start + part.size)
      }
    }
  }

  var next = copy run
  _ = next.advance(part)
  next
}
