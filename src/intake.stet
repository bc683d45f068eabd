// The route that accepts a batch. One change saves its row, its file and the lines for its turns.
import error
import server/attachments { File }
import server/http { Created, Reply, Request, Response }
import server/private_rows { Private }
import server/repeats
import server/rules
import server/verbs { Verbs }
import ./access { Operator, Viewer }
import ./batch { Batch, BatchName, EntryCount, Input, Tally, max_entries }
import ./calls
import ./course { Upload }
import ./room { Memory }
import ./runner { Mode }
import ./state { BatchKey, database, State }
import ./uploads { Layout }
import ./wrapping

// This has to fit in one change, and in one row if it's a single line. Each can hold 64 MiB.
const max_upload_bytes = 60 << 20

// How much of an upload one turn runs, which is about 2,500 ordinary entries.
const turn_bytes = 64 << 10

// These are only checked at an upload, so a batch that was accepted can always save its results.
const max_batches_per_team = 1000
const max_bytes_per_team = 1 << 30
const max_unfinished_per_team = 100
const max_unfinished_bytes_per_team = 256 << 20  // Lines are kept in memory until they're run.

// The store's own limit has room for a team's quota, and the results of all its unfinished batches.
pub const file_limits = attachments.Options { max_bytes_per_owner: 16 << 30 }

pub fn add_routes(edit router: http.Router<Text>) {
  options = http.Options { max_body: max_upload_bytes, memory: 512 << 20, cpu: 5s, time_limit: 30m }
  router.with(options, group => group.write("POST /batches", upload))
}

data NewBatch is http.Query { mode: Mode, name: BatchName = "" }

fn upload(caller: Operator, request: Request, new: NewBatch, body: http.Body) -> Response {
  wrapping.require_unwrapped(request)
  if uploads.has_cr_line_ends(body.bytes) {
    fail error.new(400, "end each line with LF or CRLF", code: "cr_line_ends")
  }

  team = database.read(request, state => copy access.viewer_for(state, caller).team())
  layout = request.compute(() => uploads.lay_out(body.bytes, turn_bytes))
  entries = EntryCount.of(layout.entries) else fail error.new(
    413,
    "a batch can have at most {max_entries} entries",
    code: "too_many_entries",
  )

  repeat_key = read_repeat_key(caller, request)
  (wanted, limit) = (room.wanted_by(body.bytes.size, layout), Memory.limit())

  // If there's no room, say so before writing the file. A request that holds a large body can be
  // stopped when memory is short, and its file would then stay until the next start.
  if not room.fits(wanted, database.state().room_taken(team), limit) {
    database.change(caller.account, (state, tx) => {
      viewer = access.viewer_for(state, caller)
      if find_repeat(state, viewer, repeat_key) is not none { return }
      check_quota(state, viewer, tx.files.bytes_used_by(viewer.team()))
      check_room(state, viewer, wanted, limit)
    })
  }

  attachments.create_many(
    rules.caller(caller.account),
    team,
    database.upload_folder(),
    [body.bytes],
    database,
    (state, tx, files) => {
      viewer = access.viewer_for(state, caller)
      if viewer.team() != team { fail error.conflict("your team changed during the upload") }
      batch = Batch {
        name: new.name,
        mode: new.mode,
        syntax: calls.newest_syntax,
        uploaded_at: tx.now,
        upload: files[0],
        repeat_key,
        entries,
      }

      if reply_to_repeat(state, viewer, batch) is some(reply) { return reply }
      check_quota(state, viewer, tx.files.bytes_used_by(team))
      check_room(state, viewer, wanted, limit)

      id = tx.new_id()
      add_batch(edit state, viewer.key(id), batch, body.bytes, layout)
      Created(batch.summary(id, first_failure: none)).respond()
    },
  )
}

// `create_many` doesn't look at this header, so the batch keeps it.
fn read_repeat_key(caller: Operator, request: Request) -> Text? {
  key = try request.header("idempotency-key")
  repeats.require_key(request)  // This refuses an empty one, as the other writes do.
  rules.hash_key("{caller.account.id} {key}")
}

// Saves a new batch, with the lines for each of its turns.
fn add_batch(edit state: State, key: BatchKey, batch: Batch, contents: [u8], layout: Layout) {
  require batch.entries == layout.entries and batch.tally == Tally {}

  claim every upload: Upload {
    if upload.mode == batch.mode
        and upload.syntax == batch.syntax
        and upload.lines == uploads.lines_of(contents)
        and uploads.is_layout_of(contents, layout)
        and course.is_unused(old state, key) {
      course.is_on_course(state, key, upload)
    }
  }

  claim course.contents(state.batches.row(key)) == some(batch)
  claim every part in layout.parts { state.inputs.row((key.0, key.1, part.first)) is not none }
  claim course.leaves_others(old state, state, key)

  (team, id) = key
  state.batches.insert(key, Private(team, batch))
  for part in layout.parts {
    input = Input { text: copy contents[part.start..part.end] }
    state.inputs.insert((team, id, part.first), Private(team, input))
  }
}

fn find_repeat(state: State, viewer: Viewer, repeat_key: Text?) -> (BatchKey, Private<Batch>)? {
  state.batches.find(it => it.repeat_key, (viewer.team(), try repeat_key))
}

// Returns none unless the team already has a batch under this one's idempotency key.
fn reply_to_repeat(state: State, viewer: Viewer, batch: Batch) -> Response? {
  ((_, id), stored) = try find_repeat(state, viewer, batch.repeat_key)
  first = viewer.open(stored)
  if first.upload.sha256 != batch.upload.sha256
      or first.mode != batch.mode
      or first.name != batch.name {
    fail error.conflict("that key was used for another upload", code: "key_reused")
  }

  Created(access.summary(state, viewer, id)).respond()
}

fn check_quota(state: State, viewer: Viewer, bytes_used: Int) {
  if state.batches.count_under(viewer.team()) >= max_batches_per_team
      or bytes_used >= max_bytes_per_team {
    fail error.forbidden("your team's storage is full, so delete some batches", code: "over_quota")
  }

  unfinished = state.batches.all_with_key(it => it.unfinished, viewer.team()).values()
  bytes = unfinished.sum(stored => viewer.open(stored).upload.blob.size)
  if unfinished.size >= max_unfinished_per_team or bytes >= max_unfinished_bytes_per_team {
    fail error.new(
      429,
      "wait for some of your team's batches to finish",
      code: "too_many_unfinished",
    )
  }
}

fn check_room(state: State, viewer: Viewer, wanted: Size, limit: Size) {
  if not room.fits(wanted, state.room_taken(viewer.team()), limit) { fail server_full() }
}

fn server_full() -> error.Error {
  error.with_client_message(
    error.new(507, "there isn't the memory for another batch", code: "server_full"),
    "the server has no room for this batch, so try later or delete some batches",
  )
}

// The store and the runtime have limits of their own, which large bodies that arrive together can
// reach. An upload that they refuse for memory gets the same answer as one that we do.
pub fn as_reported(request: Request, failure: error.Error) -> error.Error {
  is_upload = request.method == "POST" and request.route() == "/batches"
  is_for_memory = failure.cause is :no_memory or failure.server_kind() is :over_memory
  if is_upload and is_for_memory { server_full() } else { failure }
}
