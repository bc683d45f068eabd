// Scenes of operators following their batches.
import server/scenarios { TestClient, set_disk_fault }
import ./scenes { admin, finished, operator, set_team, three_turns, upload, with_server }

with scenarios

test "a client that reads on at each event sees each entry once, in order, as the batch runs" {
  with_server(() => {
    ann = operator("ann", "red")
    set_disk_fault(:slow(1s))
    path = upload(ann, "stop_on_error", three_turns())
    stream = ann.stream("{path}/events")
    var statuses = List<Text>(), counts = List<Int>()
    loop {
      expect stream.next(1m).header("event") == "changed"
      page = ann.get("{path}/entries?after={statuses.size}")
      for i in 0..page.int_at("entries.size") { statuses.push(page.text_at("entries.{i}.status")) }
      counts.push(statuses.size)
      if page.text_at("batch.stage") == "finished" { break }
    }

    expect statuses == ["ok", "ok", "ok", "wrong_state", "skipped"]
    expect counts == [0, 2, 4, 5, 5]
  })
}

test "a stream ends when its operator is moved to another team" {
  with_server(() => {
    (ann, root) = (operator("ann", "red"), admin())
    set_disk_fault(:slow(1s))
    stream = ann.stream("{upload(ann, "continue", three_turns().repeat(4))}/events")
    expect set_team(root, "ann", "blue").status() == 204
    expect stream.read_for(1m).size <= 2
    _ = stream.wait_for_close(1s)
  })
}

test "any page of entries agrees with the result file, across turns" {
  with_server(() => {
    ann = operator("ann", "red")
    path = upload(ann, "stop_on_error", three_turns())
    _ = finished(ann, path)
    file = ann.get("{path}/results").body
    lines = file.lines()
    for after in 0..8 {
      for limit in 1..7 {
        page = ann.get("{path}/entries?after={after}&limit={limit}")
        shown = List.filled_by(page.int_at("entries.size"), i => {
          ["entry", "code", "status", "message"]
            .map(name => page.text_at("entries.{i}.{name}"))
            .join("\t")
        })

        expect shown.join("\n") == lines[min(after, 5)..min(after + limit, 5)].join("\n")
      }
    }
  })
}

test "two of a team's finished batches can be compared" {
  with_server(() => {
    (ann, bo) = (operator("ann", "red"), operator("bo", "blue"))
    stopped = finished(ann, upload(ann, "stop_on_error", three_turns())).text_at("id")
    continued = finished(ann, upload(ann, "continue", three_turns())).text_at("id")
    modes = ann.get("/batches/{stopped}/compare/{continued}")
    expect modes.json_at("same_upload") == "true" and modes.json_at("same_state") == "false"
    expect modes.int_at("different_entries") == 1 and modes.int_at("differences.0.entry") == 5
    expect modes.text_at("differences.0.left.status") == "skipped"
    expect modes.text_at("differences.0.right.status") == "ok"

    // A stopped batch leaves the same state as the entries before its failure.
    prefix = upload(ann, "continue", "create_machine a 64\ncreate_disk d 1\nstart_machine a")
    _ = finished(ann, prefix)
    states = ann.get("{prefix}/compare/{stopped}")
    expect states.json_at("same_upload") == "false" and states.json_at("same_state") == "true"
    expect states.json_at("differences.0.left") == "null"

    theirs = finished(bo, upload(bo, "continue", "")).text_at("id")
    expect bo.get("/batches/{theirs}/compare/{stopped}").status() == 404
    expect bo.get("/batches/{stopped}/compare/{theirs}").status() == 404

    set_disk_fault(:slow(1s))
    expect ann.get("{upload(ann, "continue", "")}/compare/{stopped}").text_at("error")
      == "not_finished"
  })
}

test "the pages follow a batch, and then show its results" {
  with_server(() => {
    ann = operator("ann", "red")
    set_disk_fault(:slow(1s))
    id = ann.post("/batches?mode=stop_on_error&name=%3Cb%3Enightly", three_turns(), :text)
      .text_at("id")
    expect ann.get("/ui/batches/{id}").contains("/batches/{id}/events")

    _ = finished(ann, "/batches/{id}")
    first = ann.get("/ui/batches/{id}?limit=4")
    expect first.contains("The machine is running") and first.contains("/batches/{id}/results")
    expect first.contains("?after=4") and not first.contains("An earlier entry failed")
    expect ann.get("/ui/batches/{id}?after=4").contains("An earlier entry failed")

    list = ann.get("/ui")
    expect list.contains("<b>nightly") and not list.body.contains("<b>nightly")

    other = finished(ann, upload(ann, "continue", three_turns())).text_at("id")
    comparison = ann.get("/ui/compare?left={id}&right={other}")
    expect comparison.contains("differ at 1 entry") and comparison.contains("states are different")
  })
}

test "a comparison that just fills its page doesn't offer more differences" {
  with_server(() => {
    ann = operator("ann", "red")
    ids = ["", "\n".repeat(100)].map(contents => {
      finished(ann, upload(ann, "continue", contents)).text_at("id")
    })

    page = ann.get("/ui/compare?left={ids[0]}&right={ids[1]}")
    expect page.contains("differ at 100 entries") and not page.contains("Next differences")
  })
}

// Follows the links that have this label, and returns how often `row` is on each page.
fn rows_by_page(client: TestClient, first: Str, label: Str, row: Str) -> List<Int> {
  var path: Text = first, counts = List<Int>()
  loop {
    page = client.get(path).body
    counts.push(page.count(row))
    (before, after) = page.cut_text("'>{label}</a>")
    if after is none { return counts }
    path = before.cut_last('\'').1 else panic("a link's address is in quotes")
  }
}

fn expect_full_pages(counts: [Int], rows: Int, page_size: Int) {
  expect counts.sum() == rows and counts.size == rows.ceil_div(page_size)
}

test "each list's pages have all of its rows, and none of them is empty" {
  with_server(() => {
    ann = operator("ann", "red")
    rows = each(1, 99, 100, 101, 200)
    ids = ["", "\n".repeat(rows)].map(contents => {
      finished(ann, upload(ann, "continue", contents)).text_at("id")
    })

    entries = rows_by_page(ann, "/ui/batches/{ids[1]}", "Next entries", "Nothing to run")
    expect_full_pages(entries, rows, 100)

    comparison = "/ui/compare?left={ids[0]}&right={ids[1]}"
    expect_full_pages(rows_by_page(ann, comparison, "Next differences", "No such entry"), rows, 100)

    batches = max(rows.ceil_div(2), ids.size)
    for _ in ids.size..batches { _ = upload(ann, "continue", "") }
    expect_full_pages(rows_by_page(ann, "/ui", "Older batches", "/ui/batches/"), batches, 50)
  })
}

test "the pages send a stranger to sign in, and tell a newcomer to get a team" {
  with_server(() => {
    var browser = scenarios.anonymous().with_cookies()
    expect browser.get("/ui").contains("Sign up") and browser.path == "/"
    expect browser.post("/join", "name=cy&password=cy+password").status() == 200
    expect browser.get("/").contains("an admin has to put you in a team")
  })
}
