// Steps that the scenario tests share.
import json
import server/scenarios { Reply, TestClient, anonymous, as_user }
import ./main

pub fn with_server(scene: fn()) {
  scenarios.run(main.main, settings: ["ADMIN_NAME=root", "ADMIN_PASSWORD=root password"], scene)
}

fn enter(path: Str, name: Str) -> TestClient {
  as_user(name).with_login(anonymous().post(path, "name={name}&password={name}+password", :form))
}

pub fn sign_up(name: Str) -> TestClient { enter("/join", name) }

pub fn admin() -> TestClient { enter("/login", "root") }

pub fn set_team(by: TestClient, name: Str, team: Str) -> Reply {
  by.put("/operators/{name}", json.object().put("team", team).finish())
}

// Signs someone up, and has the admin put them in the team.
pub fn operator(name: Str, team: Str) -> TestClient {
  client = sign_up(name)
  expect set_team(admin(), name, team).status() == 204
  client
}

pub fn try_upload(client: TestClient, mode: Str, contents: Str) -> Reply {
  client.post("/batches?mode={mode}&name={client.name}+batch", contents, :text)
}

// Returns the path of the batch that an upload made.
pub fn accepted(reply: Reply) -> Text {
  expect reply.status() == 201
  "/batches/{reply.text_at("id")}"
}

// Returns the new batch's path.
pub fn upload(client: TestClient, mode: Str, contents: Str) -> Text {
  accepted(try_upload(client, mode, contents))
}

// Waits for the batch to finish, and returns its summary.
pub fn finished(client: TestClient, path: Str) -> Reply {
  expect scenarios.becomes_true(5m, () => client.get(path).text_at("stage") == "finished")
  client.get(path)
}

// Uploads a batch, waits for it to finish, and returns its path.
pub fn run_batch(client: TestClient, contents: Str, mode: Str = "continue") -> Text {
  path = upload(client, mode, contents)
  _ = finished(client, path)
  path
}

// Waits for the batch that an upload made, and returns its result file.
pub fn results_of(client: TestClient, reply: Reply) -> Text {
  path = accepted(reply)
  _ = finished(client, path)
  client.get("{path}/results").body
}

// Pads a line with spaces, so that a few lines take several turns.
pub fn wide(line: Str) -> Text { "{line.pad_end(40_000)}\n" }

// Its first turn has two entries, and so does its second. The last entry needs the first.
pub fn three_turns() -> Text {
  lines = [
    "create_machine a 64",
    "create_disk d 1",
    "start_machine a",
    "start_machine a",
    "attach_disk a d",
  ]
  lines.map(wide).join("")
}

// In continue mode, entry 5 is wrong_state, 6 is parse_error, 7 is not_found and the rest are ok.
pub const sample = """
  create_machine web 512
  create_disk root 10
  attach_disk web root
  start_machine web
  delete_disk root
  set_memory web lots
  start_machine web2
  take_snapshot web root
  stop_machine web
  """

// In continue mode, entry 2 is not_found and the others are ok.
pub const short_sample = "create_machine web 512\nstart_machine db\nstart_machine web\n"
