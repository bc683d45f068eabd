// The route that accepts a batch. One change saves its row, its file and the lines for its turns.
import error
import server/attachments { File }
import server/http { Created, Reply, Request, Response }
import server/private_rows { Private }
import server/repeats
import server/rules
import server/saved_state { Tx }
import server/verbs { Verbs }
import ./access { Operator, Viewer }
import ./batch { Batch, BatchName, EntryCount, Input, Tally, max_entries }
import ./calls
import ./course { Upload }
import ./line_ends
import ./room { Memory }
import ./runner { Mode }
import ./state { BatchKey, State, database, part_key }
import ./uploads { Layout }
import ./wrapping

// This has to fit in one change, and in one row if it's a single line. Each can hold 64 MiB.
const max_upload_bytes = 60 << 20

// How much of an upload one turn runs, which is about 2,500 ordinary entries.
const turn_bytes = 64 << 10

// These are only checked at an upload, so a batch that was accepted can always save its results.
const max_batches_per_team = 1000
const max_bytes_per_team = 1 << 30
const max_unfinished_per_team = 100
const max_unfinished_bytes_per_team = 256 << 20  // Lines are kept in memory until they're run.

// The store's own limit has room for a team's quota, and the results of all its unfinished batches.
pub const file_limits = attachments.Options { max_bytes_per_owner: 16 << 30 }

pub fn add_routes(edit router: http.Router<Text>) {
  options = http.Options { max_body: max_upload_bytes, memory: 512 << 20, cpu: 5s, time_limit: 30m }
  router.with(options, group => group.write("POST /batches", upload))
}

data NewBatch is http.Query { mode: Mode, name: BatchName = "" }

// An upload that's fit to run, though there may be no room for it.
type Incoming {
  new: NewBatch,
  contents: [u8],
  layout: Layout,
  entries: EntryCount,
  repeat_key: Text?,
  team: Text,
  room_wanted: Size,
  memory_limit: Size,
}

// An upload is refused first for what's in it, and then by `admit`, for what's already stored.
fn upload(caller: Operator, request: Request, new: NewBatch, body: http.Body) -> Response {
  wrapping.require_unwrapped(request)
  line_ends.require_lf_or_crlf(body.bytes)
  incoming = examine(caller, request, new, body.bytes)

  // If there's no room, say so before writing the file. A request that holds a large body can be
  // stopped when memory is short, and its file would then stay until the next start.
  if not incoming.fits(database.state(), incoming.team) {
    database.change(caller.account, (state, tx) => {
      _ = incoming.admit(state, tx, access.viewer_for(state, caller))
    })
  }

  incoming.save(caller)
}

// Refuses too many entries, and then an empty idempotency key.
fn examine(caller: Operator, request: Request, take new: NewBatch, contents: [u8]) -> Incoming {
  team = database.read(request, state => copy access.viewer_for(state, caller).team())
  layout = request.compute(() => uploads.lay_out(contents, turn_bytes))
  entries = EntryCount.of(layout.entries) else fail error.new(
    413,
    "a batch can have at most {max_entries} entries",
    code: "too_many_entries",
  )

  repeat_key = read_repeat_key(caller, request)
  (room_wanted, memory_limit) = (room.wanted_by(contents.size, layout), Memory.limit())
  Incoming { new, contents, layout, entries, repeat_key, team, room_wanted, memory_limit }
}

// `create_many` doesn't look at this header, so the batch keeps it.
fn read_repeat_key(caller: Operator, request: Request) -> Text? {
  key = try request.header("idempotency-key")
  repeats.require_key(request)  // This refuses an empty one, as the other writes do.
  rules.hash_key("{caller.account.id} {key}")
}

fn Incoming.fits(self, state: State, team: Str) -> Bool {
  room.fits(@room_wanted, state.room_taken(team), @memory_limit)
}

// `used_key` has the batch that was uploaded under the same idempotency key.
type Admission = new_batch | used_key(id: Text, first: Batch)

// A used key adds no batch, so it's answered whatever the quotas and the room are.
fn Incoming.admit(self, state: State, tx: Tx, viewer: Viewer) -> Admission {
  if find_repeat(state, viewer, @repeat_key) is some(((_, id), stored)) {
    return :used_key(id, viewer.open(stored))
  }

  check_quota(state, viewer, tx.files.bytes_used_by(viewer.team()))
  if not @fits(state, viewer.team()) { fail server_full() }
  :new_batch
}

// Writes the file, and then makes the change. The file is deleted unless a new batch holds it.
fn Incoming.save(self, caller: Operator) -> Response {
  attachments.create_many(
    rules.caller(caller.account),
    @team,
    database.upload_folder(),
    [@contents],
    database,
    (state, tx, files) => {
      viewer = access.viewer_for(state, caller)
      if viewer.team() != @team { fail error.conflict("your team changed during the upload") }

      batch = @as_batch(files[0], tx.now)
      match @admit(state, tx, viewer) {
        :used_key(id, first) => {
          require_same_upload(first, batch)
          Created(access.summary(state, viewer, id, first)).respond()
        }
        :new_batch => {
          id = tx.new_id()
          add_batch(edit state, viewer.key(id), batch, @contents, @layout)
          Created(batch.summary(id, first_failure: none)).respond()
        }
      }
    },
  )
}

fn Incoming.as_batch(self, file: File, now: Moment) -> Batch {
  Batch {
    name: @new.name,
    mode: @new.mode,
    syntax: calls.newest_syntax,
    uploaded_at: now,
    upload: file,
    repeat_key: @repeat_key,
    entries: @entries,
  }
}

// Saves a new batch, with the lines for each of its turns.
fn add_batch(edit state: State, key: BatchKey, batch: Batch, contents: [u8], layout: Layout) {
  require batch.entries == layout.entries and batch.tally == Tally {}

  claim every upload: Upload {
    if upload.mode == batch.mode
        and upload.syntax == batch.syntax
        and upload.lines == uploads.lines_of(contents)
        and uploads.is_layout_of(contents, layout)
        and course.is_unused(old state, key) {
      course.is_on_course(state, key, upload)
    }
  }

  claim course.contents(state.batches.row(key)) == some(batch)
  claim every part in layout.parts { course.input_row(state, key, part.first) is not none }
  claim course.leaves_others(old state, state, key)

  (team, _) = key
  state.batches.insert(key, Private(team, batch))
  for part in layout.parts {
    input = Input { text: copy contents[part.start..part.end] }
    state.inputs.insert(part_key(key, part.first), Private(team, input))
  }
}

fn find_repeat(state: State, viewer: Viewer, repeat_key: Text?) -> (BatchKey, Private<Batch>)? {
  state.batches.find(it => it.repeat_key, (viewer.team(), try repeat_key))
}

fn require_same_upload(first: Batch, again: Batch) {
  if first.upload.sha256 != again.upload.sha256
      or first.mode != again.mode
      or first.name != again.name {
    fail error.conflict("that key was used for another upload", code: "key_reused")
  }
}

fn check_quota(state: State, viewer: Viewer, bytes_used: Int) {
  if state.batches.count_under(viewer.team()) >= max_batches_per_team
      or bytes_used >= max_bytes_per_team {
    fail error.forbidden("your team's storage is full, so delete some batches", code: "over_quota")
  }

  unfinished = state.batches.all_with_key(it => it.unfinished, viewer.team()).values()
  bytes = unfinished.sum(stored => viewer.open(stored).upload.blob.size)
  if unfinished.size >= max_unfinished_per_team or bytes >= max_unfinished_bytes_per_team {
    fail error.new(
      429,
      "wait for some of your team's batches to finish",
      code: "too_many_unfinished",
    )
  }
}

fn server_full() -> error.Error {
  error.with_client_message(
    error.new(507, "there isn't the memory for another batch", code: "server_full"),
    "the server has no room for this batch, so try later or delete some batches",
  )
}

// The store and the runtime have limits of their own, which large bodies that arrive together can
// reach. An upload that they refuse for memory gets the same answer as one that we do.
pub fn as_reported(request: Request, failure: error.Error) -> error.Error {
  is_upload = request.method == "POST" and request.route() == "/batches"
  is_for_memory = failure.cause is :no_memory or failure.server_kind() is :over_memory
  if is_upload and is_for_memory { server_full() } else { failure }
}
