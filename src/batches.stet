// The routes that upload, list, download and delete a team's batches.
import error
import json { Json }
import server/attachments
import server/http { Created, Reply, Request, Response, SignedIn }
import server/private_rows { Private }
import server/rules
import server/verbs { Verbs }
import ./access { Viewer }
import ./batch { Batch, BatchName, Summary }
import ./runner { Mode }
import ./state { database, State }

pub const max_upload_bytes = 64 << 20

// These are only checked at an upload, so that a batch that was accepted can always save its
// results.
const max_batches_per_team = 1000
const max_unfinished_per_team = 100
const max_bytes_per_team = 1 << 30

// The store's own limit has room for a team's quota, and the results of all its unfinished batches.
pub const file_limits = attachments.Options { max_bytes_per_owner: 16 << 30 }

pub fn add_routes(edit router: http.Router<Text>) {
  router.with(
    http.Options { max_body: max_upload_bytes, stream_body: true, time_limit: 30m },
    group => { group.write_stream("POST /batches", upload) },
  )

  router.read("GET /batches", list)
  router.read("GET /batches/:id", show)
  router.write("DELETE /batches/:id", delete)
  router.stream("GET /batches/:id/upload", send_upload)
  router.stream("GET /batches/:id/results", send_results)
  router.stream("GET /batches/:id/state", send_state)
}

data NewBatch is http.Query { mode: Mode, name: BatchName = "" }

fn upload(caller: SignedIn<Text>, edit out: http.Stream, request: Request, new: NewBatch) {
  attachments.receive(
    request,
    rules.caller(caller),
    database.upload_folder(),
    max_upload_bytes,
    edit out,
    database,
    (state, tx) => {
      viewer = access.viewer_for(state, caller)
      check_quota(state, viewer.team(), tx.files.bytes_used_by(viewer.team()))
      viewer.team()
    },
    (state, tx, file) => {
      viewer = access.viewer_for(state, caller)
      id = tx.new_id()
      batch = Batch { name: new.name, mode: new.mode, uploaded_at: tx.now, upload: file }
      state.batches.insert(viewer.key(id), Private(viewer.team(), batch))
      Created(batch.summary(id)).respond()
    },
  )
}

fn check_quota(state: State, team: Str, bytes_used: Int) {
  if state.batches.count_under(team) >= max_batches_per_team or bytes_used >= max_bytes_per_team {
    fail error.forbidden("your team's storage is full, so delete some batches", code: "over_quota")
  }

  if state.batches.count_by(it => it.unfinished, team) >= max_unfinished_per_team {
    fail error.new(
      429,
      "wait for some of your team's batches to finish",
      code: "too_many_unfinished",
    )
  }
}

type PageSize = Int where 1 <= it <= 200
pub data Wanted is http.Query { from: Text = "", limit: PageSize = 50 }

pub data BatchList { batches: List<Summary>, next: Text? }
pub BatchList is Json { writes_null = true }

// The newest batch comes first.
pub fn list(caller: SignedIn<Text>, request: Request, wanted: Wanted) -> BatchList {
  database.read(request, state => {
    viewer = access.viewer_for(state, caller)
    rows = state.batches.all().under(viewer.team()).reversed()
    page =
      rows.page(wanted.from, wanted.limit, ((_, id), stored) => viewer.open(stored).summary(id))
    BatchList { batches: page.items, next: page.next }
  })
}

fn find(caller: SignedIn<Text>, request: Request, id: Str) -> Batch {
  database.read(request, state => access.batch(state, access.viewer_for(state, caller), id))
}

fn show(caller: SignedIn<Text>, request: Request, id: Str) -> Summary {
  find(caller, request, id).summary(id)
}

fn delete(caller: SignedIn<Text>, request: Request, id: Str) -> Response {
  database.write(request, caller, (state, _) => {
    viewer = access.viewer_for(state, caller)
    _ = access.batch(state, viewer, id)  // This fails unless the team has such a batch.
    state.remove_batch(viewer.key(id))
    http.empty(204)
  })
}

fn send_upload(caller: SignedIn<Text>, edit out: http.Stream, request: Request, id: Str) {
  file = find(caller, request, id).upload
  attachments.send(request, database.upload_folder(), file, "text/plain", "{id}.txt", edit out)
}

fn send_results(caller: SignedIn<Text>, edit out: http.Stream, request: Request, id: Str) {
  file = find(caller, request, id).reports().results
  attachments.send(
    request,
    database.upload_folder(),
    file,
    "text/tab-separated-values",
    "{id}.results.tsv",
    edit out,
  )
}

fn send_state(caller: SignedIn<Text>, edit out: http.Stream, request: Request, id: Str) {
  file = find(caller, request, id).reports().state
  attachments.send(
    request,
    database.upload_folder(),
    file,
    "application/json",
    "{id}.state.json",
    edit out,
  )
}
