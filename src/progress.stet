// The routes that show a batch's entries as they're run, a page at a time or as live events.
import error
import json { Json }
import sse
import server/http { Request, SignedIn }
import server/rules
import server/updates
import server/verbs { Verbs }
import ./access { Viewer }
import ./batch { EntryCount, Summary }
import ./outcomes { Entry }
import ./state { State, database }

pub fn add_routes(edit router: http.Router<Text>) {
  router.read("GET /batches/:id/entries", list_entries)
  router.stream("GET /batches/:id/events", watch)
}

pub type PageSize = Int where 1 <= it <= 1000
pub data Wanted is http.Query { after: EntryCount = 0, limit: PageSize = 100 }
pub data EntryList is Json { batch: Summary, entries: List<Entry> }

fn entry_list(state: State, viewer: Viewer, id: Str, wanted: Wanted) -> EntryList {
  batch = access.batch(state, viewer, id).summary(id)
  var entries = List<Entry>()
  for at, outcome in access.outcomes(state, viewer, id, wanted.after, wanted.limit) {
    entries.push(Entry(wanted.after + at + 1, outcome))
  }

  EntryList { batch, entries }
}

pub fn list_entries(
  caller: SignedIn<Text>,
  request: Request,
  id: Str,
  wanted: Wanted,
) -> EntryList {
  database.read(request, state => entry_list(state, access.viewer_for(state, caller), id, wanted))
}

data Start is http.Query { after: EntryCount = 0 }

// What a stream has sent so far.
data Sent { entries: EntryCount, batch: Summary? = none }

fn entry_count(text: Str) -> EntryCount? { EntryCount.of(try text.to_int()) }

fn watch(caller: SignedIn<Text>, edit out: http.Stream, request: Request, id: Str, start: Start) {
  // A browser sends this when it reconnects.
  after = if request.header("last-event-id") is some(last) {
    entry_count(last) else fail error.bad_request("Last-Event-ID isn't an entry's number")
  } else {
    start.after
  }

  updates.stream(
    request,
    rules.caller(caller),
    updates.Options {},
    edit out,
    Sent { entries: after },
    () => (database.state(), database.members()),
    (state, sent, events) => next_events(
      state,
      access.viewer_for(state, caller),
      id,
      edit sent,
      edit events,
    ),
  )
}

// The summary goes ahead of the entries, so that it's current even for a client that's far behind.
fn next_events(
  state: State,
  viewer: Viewer,
  id: Str,
  edit sent: Sent,
  edit events: List<sse.Event>,
) -> updates.Next {
  EntryList { batch, entries } = entry_list(state, viewer, id, Wanted { after: sent.entries })
  if sent.batch != some(batch) {
    events.push(sse.Event { name: "batch", data: json.encode(batch) })
  }

  for entry in entries {
    events.push(sse.Event { name: "entry", id: "{entry.entry}", data: json.encode(entry) })
  }

  sent = Sent { entries: sent.entries + entries.size, batch }
  if sent.entries < batch.done { return :more }
  if not access.batch(state, viewer, id).is_over() { return :wait }
  events.push(sse.Event { name: "end", data: "\{}" })
  :end
}
