// Scenes of operators looking into their batches, to find a failure and see why it happened.
import json
import server/scenarios { Reply, TestClient, set_disk_fault, wait }
import /test/support/states { empty_state }
import ./compare { Difference }
import ./outcomes { Entry, Status }
import ./scenes {
  accepted, finished, operator, run_batch, sample, three_turns, try_upload, upload, wide,
  with_server,
}

with scenarios

test "every summary has its own batch's first failure" {
  with_server(() => {
    ann = operator("ann", "red")
    with_key = ann.with_header("idempotency-key", "k")
    expect try_upload(with_key, "continue", sample).json_at("first_failure") == "null"
    (path, good) = (run_batch(with_key, sample), run_batch(ann, "create_disk d 1"))
    expect ann.get(path).int_at("first_failure") == 5
    expect ann.get(good).json_at("first_failure") == "null"
    expect ann.get("{path}/entries").int_at("batch.first_failure") == 5
    expect try_upload(with_key, "continue", sample).int_at("first_failure") == 5

    comparison = ann.get("{path}/compare/{good.trim_prefix("/batches/")}")
    expect comparison.int_at("left.first_failure") == 5
    expect comparison.json_at("right.first_failure") == "null"

    scenarios.kill()
    scenarios.start([])
    list = ann.get("/batches")
    expect list.json_at("batches.0.first_failure") == "null"
    expect list.int_at("batches.1.first_failure") == 5
  })
}

test "the first failure is null until its turn has been run, and later ones don't move it" {
  with_server(() => {
    ann = operator("ann", "red")
    set_disk_fault(:slow(1s))
    path = upload(ann, each("continue", "stop_on_error"), three_turns() + wide("x").repeat(3))
    stream = ann.stream("{path}/events")
    var seen = List<(Int, Text)>()
    while seen.size < 5 {
      _ = stream.next(1m)
      summary = ann.get(path)
      seen.push((summary.int_at("done"), summary.json_at("first_failure")))
    }

    expect seen == [(0, "null"), (2, "null"), (4, "4"), (6, "4"), (8, "4")]
  })
}

fn entries_in(reply: Reply) -> List<Entry> { json.decode<List<Entry>>(reply.json_at("entries")) }

const odd_lines: List<u8> = concat([
  "\u{FEFF}create_machine web 512\r\n\n<b>x</b>",
  [0xFF],
  "\nstart_machine{" ".repeat(300)}web\n{"é".repeat(200)}\n",
])

fn run_odd_lines(client: TestClient) -> Text {
  path = accepted(client.call_with_bytes("POST", "/batches?mode=continue", odd_lines))
  _ = finished(client, path)
  path
}

test "each entry has its own line as its call, whatever is in it" {
  with_server(() => {
    ann = operator("ann", "red")
    entries = entries_in(ann.get("{run_odd_lines(ann)}/entries"))
    expect entries.map(entry => copy entry.call) == [
      "create_machine web 512",
      "",
      "<b>x</b>\u{FFFD}",
      "start_machine{" ".repeat(187)}",
      "é".repeat(200),
    ]
    expect entries.map(entry => entry.call_cut) == [false, false, false, true, false]
  })
}

test "each side of a comparison has its own call, though only results make a difference" {
  with_server(() => {
    ann = operator("ann", "red")
    (stopped, continued) = (run_batch(ann, sample, "stop_on_error"), run_batch(ann, sample))
    modes = ann.get("{stopped}/compare/{continued.trim_prefix("/batches/")}")
    expect modes.int_at("different_entries") == 4
    expect List.filled_by(4, at => modes.int_at("differences.{at}.entry")) == [6, 7, 8, 9]
    expect modes.text_at("differences.0.left.call") == "set_memory web lots"
    expect modes.text_at("differences.0.right.call") == "set_memory web lots"

    short = run_batch(ann, "create_disk d 1\nnonsense")
    files = ann.get("{short}/compare/{stopped.trim_prefix("/batches/")}?limit=5")
    expect files.int_at("different_entries") == 8 and files.int_at("differences.0.entry") == 2
    expect files.text_at("differences.0.left.call") == "nonsense"
    expect files.text_at("differences.0.right.call") == "create_disk root 10"
    expect json.decode<Difference>(files.json_at("differences.4"))
      == Difference { entry: 6, left: none, right: Entry(6, :skipped, "set_memory web lots") }
  })
}

// Returns the numbers of the entries that are listed, how many match, and where to go on from.
fn listed(client: TestClient, path: Str, query: Str) -> (List<Int>, Int, Text) {
  reply = client.get("{path}/entries?{query}")
  (entries_in(reply).map(entry => entry.entry), reply.int_at("matching"), reply.json_at("next"))
}

test "entries can be filtered by their status" {
  with_server(() => {
    ann = operator("ann", "red")
    path = run_batch(ann, sample)
    expect listed(ann, path, "status=failed&limit=2") == ([5, 6], 3, "6")
    expect entries_in(ann.get("{path}/entries?status=failed&limit=2")).map(entry => copy entry.call)
      == ["delete_disk root", "set_memory web lots"]
    expect listed(ann, path, "status=failed&limit=2&after=6") == ([7], 3, "null")
    expect listed(ann, path, "status=failed&limit=3") == ([5, 6, 7], 3, "null")
    expect listed(ann, path, "status=failed&after=100") == ([], 3, "null")
    expect listed(ann, path, "status=&about=") == ([1, 2, 3, 4, 5, 6, 7, 8, 9], 9, "null")
    expect listed(ann, path, "limit=2&after=1") == ([2, 3], 9, "3")
    expect Status.all.map(status => listed(ann, path, "status={status.name}").0)
      == [[1, 2, 3, 4, 8, 9], [], [6], [7], [], [5], []]
    for status in ["bad", "OK", "2"] {
      expect ann.get("{path}/entries?status={status}").status() == 400
    }
  })
}

test "entries can be filtered by a name in their calls" {
  with_server(() => {
    ann = operator("ann", "red")
    path = run_batch(ann, sample)
    expect listed(ann, path, "about=web") == ([1, 3, 4, 8, 9], 5, "null")
    expect listed(ann, path, "about=root") == ([2, 3, 5, 8], 4, "null")
    expect listed(ann, path, "about=root&status=failed") == ([5], 1, "null")
    for name in ["Web", "512", "a".repeat(32)] {
      expect listed(ann, path, "about={name}") == ([], 0, "null")
    }

    for name in ["a/b", "%20", "%FF", "a".repeat(33)] {
      expect ann.get("{path}/entries?about={name}").status() == 400
    }

    // The whole line counts, even where its call is cut.
    expect listed(ann, run_odd_lines(ann), "about=web").0 == [1, 4]
  })
}

test "a stopped batch has one failure, and its skipped entries are still about their names" {
  with_server(() => {
    ann = operator("ann", "red")
    path = run_batch(ann, sample, "stop_on_error")
    expect listed(ann, path, "status=failed") == ([5], 1, "null")
    expect listed(ann, path, "status=skipped&about=web") == ([8, 9], 2, "null")
  })
}

test "a running batch's matches are among the entries that it has run" {
  with_server(() => {
    ann = operator("ann", "red")
    set_disk_fault(:slow(1s))
    path = upload(ann, "continue", three_turns())
    var seen = List<(Int, Int, Text)>()
    while seen.size < 4 {
      reply = ann.get("{path}/entries?about=a&limit=1")
      seen.push_unique(
        (reply.int_at("batch.done"), reply.int_at("matching"), reply.json_at("next"))
      )
      wait(100ms)
    }

    expect seen == [(0, 0, "null"), (2, 1, "null"), (4, 3, "1"), (5, 4, "1")]
  })
}

fn sample_state(is_running: Bool) -> Text {
  `{"used_memory_mib":`
    + "{if is_running { 512 } else { 0 }},"
    + `"machines":[{"name":"web","memory_mib":512,"running":`
    + "{is_running},"
    + `"snapshots":[]}],"disks":[{"name":"root","size_gib":10,"attached_to":"web"}]}`
    + "\n"
}

test "the state after any entry is in the state file's form" {
  with_server(() => {
    ann = operator("ann", "red")
    path = run_batch(ann, sample)
    empty = ann.get("{path}/state?after=0")
    expect empty.body == empty_state
    expect empty.header("content-type").starts_with("application/json")
    expect ann.get("{path}/state?after=3").body == sample_state(is_running: false)
    for after in [4, 7] {
      expect ann.get("{path}/state?after={after}").body == sample_state(is_running: true)
    }

    expect ann.get("{path}/state?after=9").body == ann.get("{path}/state").body
    for after in ["10", "-1", "1.5", "x", "", "1000001"] {
      expect ann.get("{path}/state?after={after}").status() == 400
    }

    expect ann.get("{run_batch(ann, "")}/state?after=0").body == empty.body
  })
}

test "a stopped batch's state stays as it was before its failure" {
  with_server(() => {
    ann = operator("ann", "red")
    path = run_batch(ann, sample, "stop_on_error")
    for query in ["", "?after=4", "?after=5", "?after=9"] {
      expect ann.get("{path}/state{query}").body == sample_state(is_running: true)
    }
  })
}

test "a running batch gives the state after just the entries that it has run" {
  with_server(() => {
    ann = operator("ann", "red")
    set_disk_fault(:slow(1s))
    path = upload(ann, "continue", three_turns())
    expect scenarios.becomes_true(1m, () => ann.get(path).int_at("done") == 2)
    (run, not_run) = (ann.get("{path}/state?after=2"), ann.get("{path}/state?after=3"))
    expect run.text_at("machines.0.name") == "a" and run.text_at("disks.0.name") == "d"
    expect not_run.status() == 409 and not_run.text_at("error") == "not_run_yet"
    expect ann.get("{path}/state?after=6").status() == 400
    expect ann.get("{path}/state").text_at("error") == "not_finished"

    _ = finished(ann, path)
    expect ann.get("{path}/state?after=2").body == run.body
  })
}

test "another team's batch is refused as one that doesn't exist, whatever is asked of it" {
  with_server(() => {
    (ann, bo) = (operator("ann", "red"), operator("bo", "blue"))
    path = run_batch(ann, sample)
    for part in ["state?after=3", "state?after=10", "entries?about=web"] {
      (theirs, missing) = (bo.get("{path}/{part}"), bo.get("/batches/{"0".repeat(32)}/{part}"))
      expect theirs.status() == 404 and missing.status() == 404 and theirs.body == missing.body
    }
  })
}

// With so few lines, many calls succeed, and each depends on those before it.
table Step | line: Str              | about: Str? {
  create   | "create_machine a 64"  | "a"
  start    | "start_machine a"      | "a"
  snapshot | "take_snapshot a s"    | "a"
  resize   | "set_memory a 32"      | "a"
  restore  | "restore_snapshot a s" | "a"
  disk     | "create_disk d 1"      | "d"
  blank    | ""                     | none
  comment  | "# stop_machine a"     | none
  noted    | "create_disk e 1 # a"  | "e"
  unparsed | "create_disk e#a 1"    | none
}

type Padding = nothing | some_turn | several_turns
type Steps = List<(Step, Padding)> where it.size <= 6

// The padding comes first, so the words are found only by reading the line to its end.
fn padded(step: Step, padding: Padding) -> Text {
  spaces = match padding {
    :nothing => 0
    :some_turn => 40_000
    :several_turns => 140_000
  }

  " ".repeat(spaces) + step.line
}

test "each look into a batch agrees with a batch of just its first lines" (
  steps: Steps,
  stops_on_error: Bool,
) {
  set_time_limit(120s)
  mode = if stops_on_error { "stop_on_error" } else { "continue" }
  all: List<(Step, Padding)> = [(Step.create, Padding.nothing)] + steps
  lines = all.map(((step, padding)) => padded(step, padding))
  with_server(() => {
    ann = operator("ann", "red")
    path = run_batch(ann, lines.join("\n") + "\n", mode)
    for count in 0..=lines.size {
      prefix = run_batch(ann, lines[..count].map(line => "{line}\n").join(""), mode)
      expect ann.get("{path}/state?after={count}").body == ann.get("{prefix}/state").body
    }

    var seen = List<(Int, Text)>(), after = "0"
    while after != "null" {
      page = ann.get("{path}/entries?about=a&limit=2&after={after}")
      for entry in entries_in(page) { seen.push((entry.entry, entry.call)) }
      after = page.json_at("next")
    }

    numbered = List.filled_by(lines.size, at => (at + 1, copy lines[at].first_bytes(200)))
    expect seen == numbered.filter(((number, _)) => all[number - 1].0.about == some("a"))
  })
}

// Returns the text of each cell in the page's tables, with any markup that's in it.
fn rows_in(page: Reply) -> List<List<Text>> {
  rows = page.body.split_text("<tr>").list()[1..].map(row => {
    row.split_text("<td").list()[1..].map(cell => copy cell.cut_text("</td>").0.cut('>').1 else "")
  })

  rows.filter(cells => not cells.is_empty())
}

test "a batch's page and a comparison show each call as plain text" {
  with_server(() => {
    ann = operator("ann", "red")
    (odd, other) = (run_odd_lines(ann), run_batch(ann, sample))
    page = ann.get("/ui{odd}")
    escaped = "&lt;b&gt;x&lt;/b&gt;\u{FFFD}"
    expect rows_in(page).map(row => copy row[1])
      == ["create_machine web 512", "", escaped, "start_machine{" ".repeat(187)}", "é".repeat(200)]
    expect page.body.count("call cut") == 1

    ids = [odd, other].map(path => copy path.trim_prefix("/batches/"))
    comparison = ann.get("/ui/compare?left={ids[0]}&right={ids[1]}")
    expect rows_in(comparison)
      .any(row => row[0] == "3" and row[1] == escaped and row[5] == "attach_disk web root")
  })
}

// Returns the address of each link that has this label.
fn links_in(page: Reply, label: Str) -> List<Text> {
  parts = page.body.split_text("'>{label}</a>").list()
  parts[..parts.size - 1].map(before => copy before.cut_last('\'').1 else "")
}

fn numbers_in(page: Reply) -> List<Int> { rows_in(page).map(row => row[0].to_int() else 0) }

fn numbers_from(first: Int, last: Int) -> List<Int> {
  List.filled_by(last - first + 1, at => first + at)
}

fn many_failures() -> Text {
  "create_machine web 512\nstart_machine web\n" + "start_machine db\n".repeat(150)
}

test "the link to the first failure opens the whole list five entries earlier, or at the start" {
  with_server(() => {
    ann = operator("ann", "red")
    (failure, opens_at) = each((1, 1), (3, 1), (6, 1), (7, 2), (300, 295))
    good = List.filled_by(failure - 1, at => "create_disk d{at} 1\n").join("")
    path = run_batch(ann, "{good}start_machine db\ncreate_disk last 1")
    [link] = links_in(ann.get("/ui{path}?status=skipped&about=db"), "First failure")
      else panic("there's one link")
    expect numbers_in(ann.get(link)) == numbers_from(opens_at, failure + 1)

    expect links_in(ann.get("/ui{run_batch(ann, good)}"), "First failure").is_empty()
  })
}

test "a batch's page counts the matches, and keeps its filters from one page to the next" {
  with_server(() => {
    ann = operator("ann", "red")
    path = run_batch(ann, many_failures() + each("", "start_machine x\ncreate_disk db 1"))
    whole = ann.get("/ui{path}")
    expect numbers_in(ann.get(links_in(whole, "First failure")[0])) == numbers_from(1, 100)
    expect whole.body.contains("<form id=\"filter\" action=\"/ui{path}\">")
    expect ["name=\"status\"", "name=\"about\""].all(field => whole.body.contains(field))
    expect whole.body.count("<option ") == 9 and not whole.body.contains("selected")

    // The longer file has an entry that each filter alone would let through.
    about = if ann.get(path).int_at("entries") == 152 { "" } else { "db" }
    first = ann.get("/ui{path}?status=failed&about={about}")
    expect first.contains("150 entries match") and numbers_in(first) == numbers_from(3, 102)

    second = ann.get(links_in(first, "Next entries")[0])
    expect second.contains("150 entries match") and numbers_in(second) == numbers_from(103, 152)
    expect links_in(second, "Next entries").is_empty()
    expect second.body.contains("value='failed' selected")
      and second.body.contains("name=\"about\" value=\"{about}\"")

    refused = ann.get("/ui{path}?about=a/b")
    expect refused.status() == 400 and refused.contains("1 to 32 letters")
  })
}

test "each row links to the state just before its entry" {
  with_server(() => {
    ann = operator("ann", "red")
    links = links_in(ann.get("/ui{run_batch(ann, many_failures())}"), "State before")
    expect links.size == 100
    expect rows_in(ann.get(links[0])) == [["1", "create_machine web 512", "0", "ok", "Done"]]

    second = ann.get(links[1])
    expect rows_in(second)
      == [["2", "start_machine web", "0", "ok", "Done"], ["web", "512 MiB", "stopped", ""]]
    expect second.contains("has 0 MiB used and 1,048,576 MiB free")

    third = ann.get(links[2])
    expect rows_in(third) == [
      ["3", "start_machine db", "3", "not_found", "There is no such machine"],
      ["web", "512 MiB", "running", ""],
    ]
    expect third.contains("has 512 MiB used and 1,048,064 MiB free")
  })
}

test "the page of a state has its snapshots and disks, and needs an entry that has been run" {
  with_server(() => {
    (ann, bo) = (operator("ann", "red"), operator("bo", "blue"))
    path = run_batch(ann, "{sample}\ncreate_disk a 2000\n<b>")
    expect rows_in(ann.get("/ui{path}/state?before=11")) == [
      ["11", "&lt;b&gt;", "2", "parse_error", "There is no such call"],
      ["web", "512 MiB", "stopped", "<div>root: 512 MiB, running</div>"],
      ["a", "2,000 GiB", ""],
      ["root", "10 GiB", "web"],
    ]
    for before in ["0", "12", ""] {
      expect ann.get("/ui{path}/state?before={before}").status() == 400
    }

    expect bo.get("/ui{path}/state?before=12").status() == 404

    set_disk_fault(:slow(1s))
    expect ann.get("/ui{upload(ann, "continue", sample)}/state?before=1").status() == 409
  })
}
