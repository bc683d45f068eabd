// Looks back at what a batch has run, by putting its saved outcomes together with its file's lines.
import ./access { Operator }
import ./batch { Batch, Summary }
import ./lines
import ./outcomes { Entry, Outcome }
import ./state { State }

// A batch at one moment, with the outcome of each entry that had been run by then.
pub data History { batch: Batch, summary: Summary, outcomes: List<Outcome> }

pub fn find(state: State, caller: Operator, id: Str) -> History {
  viewer = access.viewer_for(state, caller)
  History {
    batch: access.batch(state, viewer, id),
    summary: access.summary(state, viewer, id),
    outcomes: access.outcomes(state, viewer, id),
  }
}

// Returns the entries with these numbers, which are in order, up to the last that has been run.
pub fn History.entries(self, numbers: [Int]) -> List<Entry> {
  last = numbers.last_where(number => number <= @outcomes.size) else return []
  var found = List<Entry>()
  lines.each_part(@batch.upload, last, (done, part) => {
    while numbers.get(found.size) is some(number) and number <= done + part.size {
      found.push(Entry(number, @outcomes[number - 1], part[number - 1 - done]))
    }
  })

  found
}
