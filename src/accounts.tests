// Scenes of people signing up under unusual names, and logging out.
import json
import server/scenarios { Reply, TestClient, anonymous, as_user }
import ./main
import ./scenes { try_upload }

with scenarios

const admin_name = "root@example.com"

// Logging in trims a name, so a shared password would let "a " into the account of "a".
fn password(name: Str) -> Text { "the password of <{name}>" }

fn with_email_admin(scene: fn()) {
  settings: List<Text> = ["ADMIN_NAME={admin_name}", "ADMIN_PASSWORD={password(admin_name)}"]
  scenarios.run(main.main, settings: settings, scene)
}

fn enter(path: Str, name: Str) -> Reply {
  anonymous().post(path, json.object().put("name", name).put("password", password(name)).finish())
}

fn expect_can_work(name: Str, joined: Reply) {
  root = as_user("root").with_login(enter("/login", admin_name))
  expect scenes.set_team(root, name.percent_encode(), "red").status() == 204
  expect try_upload(as_user("newcomer").with_login(joined), "continue", "").status() == 201
}

test "an email address is refused as a name, and gets no account" {
  with_email_admin(() => {
    for name in ["ann@example.com", "a@b", "cy@", "@cy@", "é@"] {
      reply = enter("/join", name)
      expect reply.status() == 400 and reply.text_at("error") == "bad_name"
      expect reply.text_at("message") == "use a name that isn't an email address"
      expect enter("/login", name).status() == 401
    }

    expect enter("/join", admin_name).text_at("error") == "bad_name"
  })
}

test "a name may have a dot or begin with @, and the admin's may be an email address" {
  with_email_admin(() => {
    for name in ["ann.lee", "@cy"] { expect_can_work(name, enter("/join", name)) }
  })
}

// Most of these mean something in an email address or in a path.
const name_chars = "aé@./\\%?; "

test "whoever signs up under a short name can be put in a team, or else has no account" {
  chars = name_chars.char_list()
  first = "{each(chars)}"
  pairs = chars.map(char => "{first}{char}")
  with_email_admin(() => {
    for name in [first].list() + pairs + pairs.flat_map(pair => chars.map(char => "{pair}{char}")) {
      joined = enter("/join", name)
      if joined.status() == 200 {
        expect_can_work(name, joined)
      } else {
        expect joined.status() == 400
        expect enter("/login", name).status() == if name.is_blank() { 400 } else { 401 }
      }
    }
  })
}

test "logging out ends just that session" {
  with_email_admin(() => {
    expect_can_work("ann", enter("/join", "ann"))
    first = as_user("first").with_login(enter("/login", "ann"))
    second = as_user("second").with_login(enter("/login", "ann"))
    expect first.post("/logout", "").status() == 204
    expect first.get("/batches").status() == 401 and second.get("/batches").status() == 200
  })
}
