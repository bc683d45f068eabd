// Compares two finished batches, entry by entry and by the state that they left.
import json { Json }
import server/http { Request }
import server/verbs { Verbs }
import ./access { Operator, Viewer }
import ./batch { Summary, max_entries }
import ./outcomes { Entry, Outcome }
import ./progress { Wanted }
import ./state { State, database }

pub fn add_routes(edit router: http.Router<Text>) {
  router.read("GET /batches/:id/compare/:other", compare)
}

// A side is none if its batch is too short to have this entry.
pub data Difference { entry: Int, left: Entry?, right: Entry? }
pub Difference is Json { writes_null = true }

pub data Comparison {
  left: Summary,
  right: Summary,
  same_upload: Bool,
  same_state: Bool,
  different_entries: Int,
  differences: List<Difference>,  // one page of them
}

pub Comparison is Json { writes_null = true }

pub fn compare(
  caller: Operator,
  request: Request,
  id: Str,
  other: Str,
  wanted: Wanted,
) -> Comparison {
  database.read(
    request,
    state => comparison(state, access.viewer_for(state, caller), id, other, wanted),
  )
}

fn comparison(
  state: State,
  viewer: Viewer,
  left_id: Str,
  right_id: Str,
  wanted: Wanted,
) -> Comparison {
  (left, right) = (access.batch(state, viewer, left_id), access.batch(state, viewer, right_id))
  same_state = left.reports().state.sha256 == right.reports().state.sha256
  (different_entries, differences) = find_differences(
    access.outcomes(state, viewer, left_id, 0, max_entries),
    access.outcomes(state, viewer, right_id, 0, max_entries),
    wanted,
  )

  Comparison {
    left: access.summary(state, viewer, left_id),
    right: access.summary(state, viewer, right_id),
    same_upload: left.upload.sha256 == right.upload.sha256,
    same_state,
    different_entries,
    differences,
  }
}

// Returns how many entries differ in all, and the wanted page of them.
fn find_differences(left: [Outcome], right: [Outcome], wanted: Wanted) -> (Int, List<Difference>) {
  var total = 0, page = List<Difference>()
  for at in 0..max(left.size, right.size) {
    if left.get(at) == right.get(at) { continue }
    total += 1
    entry = at + 1
    if entry > wanted.after and page.size < wanted.limit {
      page.push(Difference {
        entry,
        left: left.get(at).map(outcome => Entry(entry, outcome)),
        right: right.get(at).map(outcome => Entry(entry, outcome)),
      })
    }
  }

  (total, page)
}
