// Starts the built server and calls it, for the scripts in test/.
import error
import exec
import io
import json { Json }
import settings
import tasks
import web

pub data Summary { id: Text, stage: Text, done: Int, first_failure: Int? }
pub Summary is Json

// Starts the server, and waits until it says that it's ready. `data` is its folder.
pub fn start(memory: Str = "2G", data: Path = "data") -> exec.Child {
  program = settings.program("PROGRAM") else panic("PROGRAM isn't set")
  options = exec.Start {
    output: :pipe,
    error: :inherit,
    env: [
      exec.Variable { name: "ADMIN_NAME", value: "root" },
      exec.Variable { name: "ADMIN_PASSWORD", value: "root password" },
      exec.Variable { name: "STET_MEMORY", value: memory },
      exec.Variable { name: "DATA", value: data.display() },
    ],
    overrides: exec.any_environment(),
  }

  :started(server) = exec.start(program, options) else panic("the server didn't start")
  if Exec.stream(server, :output)?.next() is none { panic("the server didn't start") }
  server
}

pub fn stop(server: exec.Child) {
  if exec.stop(server, :term, 10s) is not :exited(0) { panic("the server didn't stop cleanly") }
}

// Fills the server's folder with the embedded files of an earlier program's.
pub fn restore(files: [(Str, [u8])]) {
  io.make_folders("data/blobs")
  for (name, bytes) in files {
    (folder, file) = name.cut('/')
    io.save(if file is some(inner) { "data/blobs/{inner}" } else { "data/{folder}" }, bytes)
  }
}

// Counts the uploads, result files and state files in a server's folder.
pub fn count_files(data: Path) -> Int {
  io.list_names("{data}/blobs").count(name => not name.starts_with("-"))
}

pub type Operator { api: web.Client, cookie: Text }

pub fn log_in(name: Str) -> Operator { enter("/login", name) }

fn enter(path: Url, name: Str) -> Operator {
  api = web.Client { site: web.site(settings.url("URL") else panic("URL isn't set")) }
  login = json.object().put("name", name).put("password", "{name} password").finish()
  cookie = api.post(path, :json(login)).header("set-cookie") else panic("there's no session")
  Operator { api, cookie: cookie.cut(';').0 }
}

pub fn Operator.call(self, method: Str, path: Url, body: web.Body = :empty) -> List<u8> {
  @api.request(path, web.Request {
    method,
    body,
    headers: [("cookie", @cookie)],
    credential_headers: web.allow_credential_headers(),
    max_body: 128 << 20,
    timeout: 60s,
  }).body
}

pub fn Operator.upload(self, contents: Str) -> Text {
  json.decode<Summary>(@call("POST", "/batches?mode=continue", :bytes("text/plain", contents))).id
}

// A refusal has its status and its error, as in "507 server_full".
pub type Answer = accepted(id: Text) | refused(Text) | lost

pub fn Operator.try_upload(self, contents: Str, key: Str? = none) -> Answer {
  var headers: List<(Str, Str)> = [("cookie", @cookie)]
  if key is some(given) { headers.push(("idempotency-key", given)) }
  sent = @api.send("/batches?mode=continue", web.Request {
    method: "POST",
    body: :bytes("text/plain", contents),
    headers,
    credential_headers: web.allow_credential_headers(),
    timeout: 60s,
  })

  :response(reply) = sent else return :lost
  body = reply.json()
  if reply.status == 201 { return :accepted(body.at("id").text()) }
  :refused("{reply.status} {body.at("error").text()}")
}

// Returns the ids of the accepted uploads. The others have to be refused for room or for a quota.
pub fn accepted_ids(answers: [Answer]) -> List<Text> {
  answers.filter_map(answer => match answer {
    :accepted(id) => some(copy id)
    :refused("507 server_full" | "403 over_quota" | "429 too_many_unfinished") => none
    else => panic("an upload's answer was {answer}")
  })
}

data Page is Json { batches: List<Summary>, next: Text? }

pub fn Operator.list(self) -> List<Summary> {
  var all = List<Summary>(), from = ""
  loop {
    page = json.decode<Page>(@call("GET", "/batches?limit=200&from={from}"))
    all.extend(page.batches)
    from = page.next else return all
  }
}

// Waits for all of the team's batches to finish, and returns their ids, sorted.
pub fn Operator.wait_for_all(self) -> List<Text> {
  var seen = @list(), moved_at = Clock.monotonic()
  while seen.any(batch => batch.stage != "finished") {
    // A turn that fails is tried again within 30 s.
    if Clock.monotonic() - moved_at > 1m { panic("the team's batches are stuck") }
    _ = tasks.sleep(50ms)
    latest = @list()
    if latest != seen { moved_at = Clock.monotonic() }
    seen = latest
  }

  seen.map(batch => copy batch.id).sorted()
}

pub fn Operator.summary(self, id: Str) -> Summary {
  json.decode<Summary>(@call("GET", "/batches/{id}"))
}

pub fn Operator.wait_for(self, id: Str, test: fn(Summary) -> Bool) {
  deadline = Clock.monotonic() + 5m
  while not test(@summary(id)) {
    if Clock.monotonic() > deadline { panic("the batch is stuck") }
    _ = tasks.sleep(2ms)
  }
}

// Uploads a batch, waits for it to finish, and returns its id.
pub fn Operator.run(self, contents: Str) -> Text {
  id = @upload(contents)
  @wait_for(id, batch => batch.stage == "finished")
  id
}

pub fn Operator.get(self, path: Url) -> Text { @call("GET", path).utf8_lossy() }

// Returns the reply, whatever its status.
pub fn Operator.try_get(self, path: Url) -> web.Response {
  sent = @api.send(path, web.Request {
    headers: [("cookie", @cookie)],
    credential_headers: web.allow_credential_headers(),
    max_body: 128 << 20,
    timeout: 2m,
  })

  :response(reply) = sent else fail error.other("there was no reply")
  reply
}

pub data Entry { entry: Int, call: Text, call_cut: Bool }
pub data EntryList is Json { entries: List<Entry>, matching: Int, next: Int? }

pub fn Operator.entries(self, path: Url) -> EntryList { json.decode<EntryList>(@get(path)) }

// Signs someone up, and has the admin put them in the team.
pub fn operator(name: Str, team: Str) -> Operator {
  (root, joined) = (log_in("root"), enter("/join", name))
  _ = root.call("PUT", "/operators/{name}", :json(json.object().put("team", team).finish()))
  joined
}

pub fn full_hypervisor() -> Text {
  var file = ""
  for machine in 0..1024 {
    file.add("create_machine {machine.zero_pad(32)} 16\n")
    for at in 0..16 {
      file.add("take_snapshot {machine.zero_pad(32)} {at.zero_pad(32)}\n")
    }
  }

  for disk in 0..4096 { file.add("create_disk {disk.zero_pad(32)} 1\n") }
  file
}
