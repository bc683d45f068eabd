// Starts the built server and calls it, for the scripts in test/.
import exec
import json { Json }
import settings
import tasks
import web

pub data Summary { id: Text, stage: Text, done: Int }
pub Summary is Json

// Starts the server, and waits until it says that it's ready.
pub fn start() -> exec.Child {
  program = settings.program("PROGRAM") else panic("PROGRAM isn't set")
  options = exec.Start {
    output: :pipe,
    error: :inherit,
    env: [
      exec.Variable { name: "ADMIN_NAME", value: "root" },
      exec.Variable { name: "ADMIN_PASSWORD", value: "root password" },
    ],
    overrides: exec.any_environment(),
  }

  :started(server) = exec.start(program, options) else panic("the server didn't start")
  if Exec.stream(server, :output)?.next() is none { panic("the server didn't start") }
  server
}

pub type Operator { api: web.Client, cookie: Text }

fn enter(path: Url, name: Str) -> Operator {
  api = web.Client { site: web.site(settings.url("URL") else panic("URL isn't set")) }
  login = json.object().put("name", name).put("password", "{name} password").finish()
  cookie = api.post(path, :json(login)).header("set-cookie") else panic("there's no session")
  Operator { api, cookie: cookie.cut(';').0 }
}

pub fn Operator.call(self, method: Str, path: Url, body: web.Body = :empty) -> List<u8> {
  @api.request(path, web.Request {
    method,
    body,
    headers: [("cookie", @cookie)],
    credential_headers: web.allow_credential_headers(),
    max_body: 128 << 20,
    timeout: 60s,
  }).body
}

pub fn Operator.upload(self, contents: Str) -> Text {
  json.decode<Summary>(@call("POST", "/batches?mode=continue", :bytes("text/plain", contents))).id
}

pub fn Operator.summary(self, id: Str) -> Summary {
  json.decode<Summary>(@call("GET", "/batches/{id}"))
}

pub fn Operator.wait_for(self, id: Str, test: fn(Summary) -> Bool) {
  deadline = Clock.monotonic() + 5m
  while not test(@summary(id)) {
    if Clock.monotonic() > deadline { panic("the batch is stuck") }
    _ = tasks.sleep(2ms)
  }
}

// Signs someone up, and has the admin put them in the team.
pub fn operator(name: Str, team: Str) -> Operator {
  (root, joined) = (enter("/login", "root"), enter("/join", name))
  _ = root.call("PUT", "/operators/{name}", :json(json.object().put("team", team).finish()))
  joined
}
