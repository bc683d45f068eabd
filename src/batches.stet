// The routes that list, download and delete a team's batches.
import json { Json }
import server/attachments
import server/http { Created, Reply, Request, Response }
import server/verbs { Verbs }
import ./access { Operator, Viewer }
import ./batch { Batch, BatchName, EntryCount, Summary }
import ./fairness { giving_way }
import ./history
import ./inventory
import ./state { database, State }

pub fn add_routes(edit router: http.Router<Text>) {
  router.read("GET /batches", list)
  router.read("GET /batches/:id", show)
  router.write("DELETE /batches/:id", delete)
  router.stream("GET /batches/:id/upload", send_upload)
  router.stream("GET /batches/:id/results", send_results)

  // An earlier state takes as long as its entries did, and gives way to other work meanwhile.
  router.any_cpu(group => group.stream("GET /batches/:id/state", send_state))
}

type BatchesPerPage = Int where 1 <= it <= 200
pub data BatchRange is http.Query { from: Text = "", limit: BatchesPerPage = 50 }

pub data BatchList { batches: List<Summary>, next: Text? }
pub BatchList is Json { writes_null = true }

// The newest batch comes first.
pub fn list(caller: Operator, request: Request, wanted: BatchRange) -> BatchList {
  database.read(request, state => {
    viewer = access.viewer_for(state, caller)
    rows = state.batches.all().under(viewer.team()).reversed()
    page = rows.page(wanted.from, wanted.limit, ((_, id), stored) => {
      access.summary(state, viewer, id, viewer.open(stored))
    })

    BatchList { batches: page.items, next: page.next }
  })
}

fn find(caller: Operator, request: Request, id: Str) -> Batch {
  database.read(request, state => access.team_batch(state, caller, id))
}

pub fn show(caller: Operator, request: Request, id: Str) -> Summary {
  database.read(request, state => {
    access.summary(
      state,
      access.viewer_for(state, caller),
      id,
      access.team_batch(state, caller, id),
    )
  })
}

fn delete(caller: Operator, request: Request, id: Str) -> Response {
  database.write(request, caller.account, (state, _) => {
    _ = access.team_batch(state, caller, id)  // This fails unless the team has such a batch.
    state.remove_batch(access.viewer_for(state, caller).key(id))
    http.empty(204)
  })
}

fn send_upload(caller: Operator, edit out: http.Stream, request: Request, id: Str) {
  file = find(caller, request, id).upload
  attachments.send(request, database.upload_folder(), file, "text/plain", "{id}.txt", edit out)
}

fn send_results(caller: Operator, edit out: http.Stream, request: Request, id: Str) {
  file = find(caller, request, id).reports().results
  attachments.send(
    request,
    database.upload_folder(),
    file,
    "text/tab-separated-values",
    "{id}.results.tsv",
    edit out,
  )
}

data AfterEntry { after: EntryCount? = none }
AfterEntry is http.Query { null_is_none = false }

fn send_state(
  caller: Operator,
  edit out: http.Stream,
  request: Request,
  id: Str,
  point: AfterEntry,
) {
  if point.after is some(count) { return out.send(state_after(caller, request, id, count)) }

  file = find(caller, request, id).reports().state
  attachments.send(
    request,
    database.upload_folder(),
    file,
    "application/json",
    "{id}.state.json",
    edit out,
  )
}

fn state_after(caller: Operator, request: Request, id: Str, count: EntryCount) -> Response {
  fairness.look_at_earlier_state(caller, () => {
    hypervisor = history.hypervisor_after(find(caller, request, id), count)
    http.json(200, giving_way(() => inventory.state_file(hypervisor)))
  })
}
