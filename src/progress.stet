// The routes that show a batch's entries as they're run, and tell an open page when there are more.
import json { Json }
import server/http { Request }
import server/updates
import server/verbs { Verbs }
import ./access { Operator }
import ./batch { EntryCount, Summary }
import ./fairness
import ./filters { Filter }
import ./history
import ./outcomes { Entry }
import ./state { database }

pub fn add_routes(edit router: http.Router<Text>) {
  router.with(
    fairness.entries_route_options,
    group => group.read("GET /batches/:id/entries", list_entries),
  )
  router.stream("GET /batches/:id/events", watch)
}

pub type EntriesPerPage = Int where 1 <= it <= 1000
pub data EntryRange is http.Query { after: EntryCount = 0, limit: EntriesPerPage = 100 }

pub data EntryList { batch: Summary, entries: List<Entry>, matching: Int, next: Int? }
pub EntryList is Json { writes_null = true }

pub fn list_entries(
  caller: Operator,
  request: Request,
  id: Str,
  wanted: EntryRange,
  filter: Filter,
) -> EntryList {
  fairness.look_at_entries(caller, () => {
    found = database.read(request, state => history.find(state, caller, id))
    page = filters.page_of(found.matches(filter), wanted.after, wanted.limit)
    entries = found.entries(page.numbers)
    EntryList { batch: found.summary, entries, matching: page.matching, next: page.next }
  })
}

// Sends a `changed` event at once, and again as the batch moves on. The client then reads the
// entries that it wants, so a page isn't sent a million that it has no room to show.
fn watch(caller: Operator, edit out: http.Stream, request: Request, id: Str) {
  updates.notify_on_change(request, caller.account.id, edit out, () => {
    batch = access.team_batch(database.state(), caller, id)
    (batch.tally.done(), batch.is_finished())
  })
}
