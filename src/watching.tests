// Scenes of operators following their batches.
import server/scenarios { OpenStream, Reply, set_disk_fault }
import ./main
import ./scenes { admin, finished, operator, set_team, three_turns, upload }

with scenarios

fn with_server(scene: fn()) { scenarios.run(main.main, settings: scenes.settings, scene) }

// Reads a stream to its end.
fn events_of(stream: OpenStream) -> List<Reply> {
  events = stream.read_for(1m)
  _ = stream.wait_for_close(1s)
  events
}

fn named(events: [Reply], name: Str) -> List<Reply> {
  events.filter(event => event.header("event") == name)
}

test "an open stream gets each entry once, in order, as the batch runs" {
  with_server(() => {
    ann = operator("ann", "red")
    set_disk_fault(:slow(1s))
    events = events_of(ann.stream("{upload(ann, "stop_on_error", three_turns())}/events"))

    entries = named(events, "entry").map(event => (event.int_at("entry"), event.text_at("status")))
    expect entries == [(1, "ok"), (2, "ok"), (3, "ok"), (4, "wrong_state"), (5, "skipped")]
    expect named(events, "batch").map(event => event.int_at("done")) == [0, 0, 2, 4, 5, 5]
    expect events.last()?.header("event") == "end"
  })
}

test "a stream resumes after the last entry that it sent" {
  with_server(() => {
    ann = operator("ann", "red")
    path = upload(ann, "continue", "\n".repeat(250))
    _ = finished(ann, path)

    resumed = events_of(ann.with_header("last-event-id", "7").stream("{path}/events?after=3"))
    expect named(resumed, "entry").map(event => event.int_at("entry"))
      == List.filled_by(243, i => i + 8)
    expect named(events_of(ann.stream("{path}/events?after=249")), "entry").size == 1
    expect ann.with_header("last-event-id", "-1").get("{path}/events").status() == 400
  })
}

test "a stream ends when its operator is moved to another team" {
  with_server(() => {
    (ann, root) = (operator("ann", "red"), admin())
    set_disk_fault(:slow(1s))
    stream = ann.stream("{upload(ann, "continue", three_turns().repeat(4))}/events")
    expect set_team(root, "ann", "blue").status() == 204
    events = events_of(stream)
    expect named(events, "entry").size <= 2 and named(events, "end").is_empty()
  })
}

test "any page of entries agrees with the result file, across turns" {
  with_server(() => {
    ann = operator("ann", "red")
    path = upload(ann, "stop_on_error", three_turns())
    _ = finished(ann, path)
    file = ann.get("{path}/results").body
    lines = file.lines()
    for after in 0..8 {
      for limit in 1..7 {
        page = ann.get("{path}/entries?after={after}&limit={limit}")
        shown = List.filled_by(page.int_at("entries.size"), i => {
          ["entry", "code", "status", "message"]
            .map(name => page.text_at("entries.{i}.{name}"))
            .join("\t")
        })

        expect shown.join("\n") == lines[min(after, 5)..min(after + limit, 5)].join("\n")
      }
    }
  })
}

test "two of a team's finished batches can be compared" {
  with_server(() => {
    (ann, bo) = (operator("ann", "red"), operator("bo", "blue"))
    stopped = finished(ann, upload(ann, "stop_on_error", three_turns())).text_at("id")
    continued = finished(ann, upload(ann, "continue", three_turns())).text_at("id")
    modes = ann.get("/batches/{stopped}/compare/{continued}")
    expect modes.json_at("same_upload") == "true" and modes.json_at("same_state") == "false"
    expect modes.int_at("different_entries") == 1 and modes.int_at("differences.0.entry") == 5
    expect modes.text_at("differences.0.left.status") == "skipped"
    expect modes.text_at("differences.0.right.status") == "ok"

    // A stopped batch leaves the same state as the entries before its failure.
    prefix = upload(ann, "continue", "create_machine a 64\ncreate_disk d 1\nstart_machine a")
    _ = finished(ann, prefix)
    states = ann.get("{prefix}/compare/{stopped}")
    expect states.json_at("same_upload") == "false" and states.json_at("same_state") == "true"
    expect states.json_at("differences.0.left") == "null"

    theirs = finished(bo, upload(bo, "continue", "")).text_at("id")
    expect bo.get("/batches/{theirs}/compare/{stopped}").status() == 404
    expect bo.get("/batches/{stopped}/compare/{theirs}").status() == 404

    set_disk_fault(:slow(1s))
    expect ann.get("{upload(ann, "continue", "")}/compare/{stopped}").text_at("error")
      == "not_finished"
  })
}

test "the pages follow a batch, and then show its results" {
  with_server(() => {
    ann = operator("ann", "red")
    set_disk_fault(:slow(1s))
    id = ann.post("/batches?mode=stop_on_error&name=%3Cb%3Enightly", three_turns(), :text)
      .text_at("id")
    expect ann.get("/ui/batches/{id}").contains("/batches/{id}/events?after=0")

    _ = finished(ann, "/batches/{id}")
    first = ann.get("/ui/batches/{id}?limit=4")
    expect first.contains("The machine is running") and first.contains("/batches/{id}/results")
    expect first.contains("?after=4") and not first.contains("An earlier entry failed")
    expect ann.get("/ui/batches/{id}?after=4").contains("An earlier entry failed")

    list = ann.get("/ui")
    expect list.contains("<b>nightly") and not list.body.contains("<b>nightly")

    other = finished(ann, upload(ann, "continue", three_turns())).text_at("id")
    comparison = ann.get("/ui/compare?left={id}&right={other}")
    expect comparison.contains("differ at 1 entry") and comparison.contains("states are different")
  })
}

test "the pages send a stranger to sign in, and tell a newcomer to get a team" {
  with_server(() => {
    var browser = scenarios.anonymous().with_cookies()
    expect browser.get("/ui").contains("Sign up") and browser.path == "/"
    expect browser.post("/join", "name=cy&password=cy+password").status() == 200
    expect browser.get("/").contains("an admin has to put you in a team")
  })
}
