// Compares two finished batches, entry by entry and by the state that they left.
import json { Json }
import server/http { Request }
import server/verbs { Verbs }
import ./access { Operator }
import ./batch { Summary }
import ./fairness { giving_way }
import ./history { History }
import ./outcomes { Entry, Outcome }
import ./progress { EntryRange }
import ./state { database }

pub fn add_routes(edit router: http.Router<Text>) {
  router.with(
    fairness.entries_route_options,
    group => group.read("GET /batches/:id/compare/:other", compare),
  )
}

// A side is none if its batch is too short to have this entry.
pub data Difference { entry: Int, left: Entry?, right: Entry? }
pub Difference is Json { writes_null = true }

pub data Comparison {
  left: Summary,
  right: Summary,
  same_upload: Bool,
  same_state: Bool,
  different_entries: Int,
  differences: List<Difference>,  // one page of them
}

pub Comparison is Json { writes_null = true }

pub fn compare(
  caller: Operator,
  request: Request,
  id: Str,
  other: Str,
  wanted: EntryRange,
) -> Comparison {
  fairness.look_at_entries(caller, () => {
    (left, right) = database.read(
      request,
      state => (history.find(state, caller, id), history.find(state, caller, other)),
    )

    comparison(left, right, wanted)
  })
}

fn comparison(left: History, right: History, wanted: EntryRange) -> Comparison {
  same_state = left.batch.reports().state.sha256 == right.batch.reports().state.sha256
  (different_entries, numbers) =
    giving_way(() => find_differences(left.outcomes, right.outcomes, wanted))
  (left_entries, right_entries) = (left.entries(numbers), right.entries(numbers))
  Comparison {
    left: left.summary,
    right: right.summary,
    same_upload: left.batch.upload.sha256 == right.batch.upload.sha256,
    same_state,
    different_entries,
    differences: List.filled_by(numbers.size, at => Difference {
      entry: numbers[at],
      left: left_entries.get(at),
      right: right_entries.get(at),
    }),
  }
}

// Returns how many entries differ in all, and the numbers of the wanted page of them.
fn find_differences(left: [Outcome], right: [Outcome], wanted: EntryRange) -> (Int, List<Int>) {
  var total = 0, page = List<Int>()
  for at in 0..max(left.size, right.size) {
    if left.get(at) == right.get(at) { continue }
    total += 1
    entry = at + 1
    if entry > wanted.after and page.size < wanted.limit { page.push(entry) }
  }

  (total, page)
}
