// These tests run the real server on a simulated network, disk and clock.
import tasks
import server/access_test { Customer }
import server/request_search
import server/scenarios
import server/two_worlds
import ./scenes {
  admin, operator, set_team, short_sample, sign_up, try_upload, upload, with_server,
}

test "anyone can ask whether the server is up, with no cookie" with scenarios {
  with_server(() => {
    health = scenarios.anonymous().get("/healthz")
    expect health.status() == 200 and health.body == "ok"
  })
}

test "only an admin puts an operator in a team" with scenarios {
  with_server(() => {
    (ann, root) = (sign_up("ann"), admin())
    expect set_team(ann, "ann", "red").status() == 403
    expect set_team(root, "nobody", "red").status() == 404
    expect set_team(root, "ann", "Red Team").status() == 400
    expect root.put("/operators/ann", `{}`).status() == 400
    expect scenarios.stored_rows("teams").is_empty()

    expect set_team(root, "ann", "red").status() == 204
    expect scenarios.stored_rows("teams").size == 1
    expect root.put("/operators/ann", `{"team":null}`).status() == 204
    expect scenarios.stored_rows("teams").is_empty()
  })
}

test "a team shares its batches, which outlast a crash" with scenarios {
  with_server(() => {
    (ann, al, bo) = (operator("ann", "red"), operator("al", "red"), operator("bo", "blue"))
    first = upload(ann, "stop_on_error", "create_disk a 1\n")
    _ = upload(al, "continue", "")
    scenarios.power_loss()
    scenarios.start([])

    expect al.get("{first}/upload").body == "create_disk a 1\n"
    expect al.get(first).text_at("mode") == "stop_on_error"
    newest = ann.get("/batches?limit=1")
    expect newest.text_at("batches.0.name") == "al batch"
      and newest.text_at("batches.0.mode") == "continue"
    expect ann.get("/batches?from={newest.text_at("next")}").text_at("batches.0.name")
      == "ann batch"

    expect bo.get("/batches").int_at("batches.size") == 0
    _ = scenes.finished(ann, first)
    for part in ["", "/upload", "/results", "/state", "/entries"] {
      expect al.get("{first}{part}").status() == 200 and bo.get("{first}{part}").status() == 404
    }

    expect bo.get("{first}/events").status() == 404
    expect bo.delete(first).status() == 404
    expect al.delete(first).status() == 204 and ann.get(first).status() == 404
  })
}

test "an upload needs a team, a mode and a name that fits" with scenarios {
  with_server(() => {
    expect try_upload(sign_up("cy"), "continue", "").text_at("error") == "no_team"
    ann = operator("ann", "red")
    expect try_upload(ann, "sometimes", "").status() == 400
    expect ann.post("/batches", "", :text).status() == 400
    expect ann.post("/batches?mode=continue&name={"a".repeat(256)}", "", :text).status() == 400
  })
}

test "someone in no team is refused before their upload is read" with scenarios {
  with_server(() => {
    (cy, start) = (sign_up("cy").with_slow_body(50s), Clock.monotonic())
    expect try_upload(cy, "continue", "a".repeat(1 << 20)).text_at("error") == "no_team"
    expect Clock.monotonic() - start < 5s
  })
}

test "an upload that's repeated with its idempotency key is saved once" with scenarios {
  with_server(() => {
    ann = operator("ann", "red").with_header("idempotency-key", "k")
    paths = simulate(only: [], () => tasks.map_index(2, _ => upload(ann, "continue", "a")))
    expect paths[0] == paths[1]
    expect try_upload(ann, "continue", "b").text_at("error") == "key_reused"
    expect try_upload(ann, "stop_on_error", "a").text_at("error") == "key_reused"
    expect ann.get("/batches").int_at("batches.size") == 1
  })
}

test "a key is one operator's, for an upload of one name, until its batch is deleted"
    with scenarios {
  with_server(() => {
    ann = operator("ann", "red").with_header("idempotency-key", "k")
    al = operator("al", "red").with_header("idempotency-key", "k")
    (as_one, as_two) = ("/batches?mode=continue&name=one", "/batches?mode=continue&name=two")
    first = ann.post(as_one, short_sample, :text).text_at("id")
    renamed = ann.post(as_two, short_sample, :text)
    expect renamed.status() == 409 and renamed.text_at("error") == "key_reused"

    teammates = al.post(as_one, short_sample, :text)
    expect teammates.status() == 201 and teammates.text_at("id") != first

    expect ann.delete("/batches/{first}").status() == 204
    again = ann.post(as_two, short_sample, :text)
    expect again.status() == 201 and again.text_at("id") != first
    expect again.text_at("id") != teammates.text_at("id")
  })
}

test "an empty idempotency key doesn't make a second upload a repeat of the first" with scenarios {
  with_server(() => {
    // HTTP trims the space. With "", the test's client would leave the header out.
    ann = operator("ann", "red").with_header("idempotency-key", " ")
    for _ in 0..2 { expect try_upload(ann, "continue", "a").status() == 400 }
  })
}

table KeyPart | text: Str {
  letter      | "k"
  space       | " "
  comma       | ","
  quote       | "\""
  accent      | "é"
  long        | "k".repeat(300)
}

type KeyParts = List<KeyPart> where it.size <= 3
type KeyHeaders = List<KeyParts> where it.size <= 2

// An upload keeps its own key, and the library keeps those of the other writes.
test "an upload takes the same idempotency keys as any other write" (headers: KeyHeaders)
    with scenarios {
  with_server(() => {
    var ann = operator("ann", "red")
    path = upload(ann, "continue", "a")
    for parts in headers {
      ann.headers.push(("idempotency-key", parts.map(part => part.text).join("")))
    }

    (uploaded, deleted) = (try_upload(ann, "continue", "a"), ann.delete(path))
    if deleted.status() == 204 {
      expect uploaded.status() == 201
    } else {
      expect uploaded.status() == deleted.status() and uploaded.body == deleted.body
    }
  })
}

test "someone who has left a team isn't shown its batch by repeating their upload" with scenarios {
  with_server(() => {
    ann = operator("ann", "red").with_header("idempotency-key", "k")
    id = try_upload(ann, "continue", "a").text_at("id")
    expect set_team(admin(), "ann", "blue").status() == 204
    expect not try_upload(ann, "continue", "a").contains(id)
  })
}

// Creates one team. The tests below find each route by themselves.
fn set_up_team(name: Str) -> Customer {
  (owner, spare, root) = (operator(name, name), operator("{name}2", name), admin())
  ids = ["continue", "stop_on_error"].map(mode => {
    path = upload(owner, mode, "create_machine {name} 64\nnonsense\nstart_machine {name}\n")
    scenes.finished(owner, path).text_at("id")
  })

  _ = owner.get("/batches/{ids[0]}/compare/{ids[1]}")
  _ = owner.get("/batches/{ids[0]}/entries?status=ok&about={name}")
  _ = owner.get("/batches/{ids[0]}/state?after=1")
  _ = owner.get("/ui/batches/{ids[0]}/state?before=3")
  _ = owner.get("/ui/compare?left={ids[0]}&right={ids[1]}")
  Customer {
    people: [owner],
    staff: [root],
    staff_only: ["/operators/*"],
    leavers: [(spare, root.new_request("PUT", "/operators/{name}2", `{"team":null}`))],
  }
}

test "each route keeps teams apart" with scenarios {
  set_time_limit(5m)
  access_test.run(with_server, set_up_team, [:shared("/page.js"), :shared("/style.css")])
}

test "no sequence of requests breaks a rule" (seed: request_search.Seed) with scenarios {
  request_search.run(with_server, seed, set_up_team)
}

// The access test knows a leak by a team's own text, and /results and /events have none. This one
// compares every byte that outsiders are sent, with and without red's batch. The admin isn't an
// outsider, since they can put themselves in any team.
test "nobody outside a team can tell that it has a batch" with scenarios {
  set_time_limit(5m)
  two_worlds.run(with_server, worlds => {
    (ann, bo, cy) = (operator("ann", "red"), operator("bo", "blue"), sign_up("cy"))
    _ = scenes.finished(bo, upload(bo, "continue", "nonsense\n"))
    _ = worlds.secretly(owner: ann, outsiders: [bo, cy, scenarios.anonymous()], () => {
      reply = try_upload(ann, "continue", "create_disk d 1\nstart_machine m\n")
      _ = scenes.finished(ann, "/batches/{reply.text_at("id")}")
      reply
    })

    _ = scenes.finished(bo, upload(bo, "continue", "create_disk d 1\n"))
  })
}
