// The routes that show a batch's entries as they're run, and tell an open page when there are more.
import json { Json }
import server/http { Request }
import server/updates
import server/verbs { Verbs }
import ./access { Operator }
import ./batch { EntryCount, Summary }
import ./history
import ./outcomes { Entry }
import ./state { database }

pub fn add_routes(edit router: http.Router<Text>) {
  router.read("GET /batches/:id/entries", list_entries)
  router.stream("GET /batches/:id/events", watch)
}

pub type PageSize = Int where 1 <= it <= 1000
pub data Wanted is http.Query { after: EntryCount = 0, limit: PageSize = 100 }
pub data EntryList is Json { batch: Summary, entries: List<Entry> }

pub fn list_entries(caller: Operator, request: Request, id: Str, wanted: Wanted) -> EntryList {
  found = database.read(request, state => history.find(state, caller, id))
  count = (found.outcomes.size - wanted.after).clamp(0, wanted.limit)
  entries = found.entries(List.filled_by(count, at => wanted.after + at + 1))
  EntryList { batch: found.summary, entries }
}

// Sends a `changed` event at once, and again as the batch moves on. The client then reads the
// entries that it wants, so a page isn't sent a million that it has no room to show.
fn watch(caller: Operator, edit out: http.Stream, request: Request, id: Str) {
  updates.notify_on_change(request, caller.account.id, edit out, () => {
    batch = access.own_batch(database.state(), caller, id)
    (batch.tally.done(), batch.is_finished())
  })
}
