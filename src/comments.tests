// Scenes of batch files that have comments and blank lines.
import json
import server/scenarios { TestClient }
import /test/support/states { empty_state, just_web }
import ./outcomes { Entry }
import ./scenes { accepted, finished, operator, run_batch, with_server }

with scenarios

fn entries(client: TestClient, path: Str, query: Str = "") -> List<Entry> {
  json.decode<List<Entry>>(client.get("{path}/entries?{query}").json_at("entries"))
}

fn numbers_about(client: TestClient, path: Str, name: Str) -> List<Int> {
  entries(client, path, "about={name}").map(entry => entry.entry)
}

fn unnumbered_results(client: TestClient, path: Str) -> List<Text> {
  client.get("{path}/results").body.lines().map(line => copy line.cut('\t').1 else "")
}

const done = "0\tok\tDone"
const nothing = "0\tok\tNothing to run"
const skipped = "1\tskipped\tAn earlier entry failed"

const roll_out = """
  # Roll-out of web

  create_machine web 512 # small for now
    # create_machine db 512
  start_machine web
  """

test "comments and blank lines are ok, and don't stop a batch" {
  with_server(() => {
    ann = operator("ann", "red")
    path = run_batch(ann, roll_out, "stop_on_error")
    expect unnumbered_results(ann, path) == [nothing, nothing, done, nothing, done]
    expect ann.get(path).json_at("tally") == `{"ok":5,"failed":0,"skipped":0}`
    expect ann.get(path).json_at("first_failure") == "null"
    expect ann.get("{path}/state").body == just_web(512, is_running: true)
  })
}

test "a comment is shown with its entry, but no filter or earlier state heeds it" {
  with_server(() => {
    ann = operator("ann", "red")
    path = run_batch(ann, roll_out, "stop_on_error")
    expect entries(ann, path).map(entry => copy entry.call).join("\n") == roll_out
    expect numbers_about(ann, path, "web") == [3, 5]
    expect numbers_about(ann, path, "db") == [] and numbers_about(ann, path, "small") == []
    expect entries(ann, path, "status=ok").size == 5 and entries(ann, path, "status=failed") == []

    expect ann.get("{path}/state?after=2").body == empty_state
    for after in [3, 4] {
      expect ann.get("{path}/state?after={after}").body == just_web(512, is_running: false)
    }

    for page in ["/ui{path}", "/ui{path}/state?before=4"] {
      expect ann.get(page).body.contains(">  # create_machine db 512</td>")
      expect ann.get(page).body.contains("<td class='good'>ok</td><td>Nothing to run</td>")
    }
  })
}

test "a call ends at its comment, and a # inside a word isn't one" {
  with_server(() => {
    ann = operator("ann", "red")
    path = run_batch(ann, """
      create_machine web 512
      start_machine web#2
      set_memory web # 2048
      set_memory web 1024 #
      stop_machine web # not running
      #start_machine web
      """)
    expect unnumbered_results(ann, path) == [
      done,
      "2\tparse_error\tA name is 1 to 32 letters, digits or ._-",
      "2\tparse_error\tAn argument is missing",
      done,
      "5\twrong_state\tThe machine is stopped",
      nothing,
    ]
    expect ann.get("{path}/state").body == just_web(1024, is_running: false)
  })
}

test "a call with a comment can stop a batch, and then even comments are skipped" {
  with_server(() => {
    ann = operator("ann", "red")
    (more, skips) = each(("", 1), ("\n# Later\n\n", 3))
    file = "# Setup\nstart_machine web # too early\ncreate_machine web 512{more}"
    path = run_batch(ann, file, "stop_on_error")
    expect unnumbered_results(ann, path).join("\n")
      == "{nothing}\n3\tnot_found\tThere is no such machine" + "\n{skipped}".repeat(skips)
    expect ann.get(path).int_at("first_failure") == 2
    expect ann.get("{path}/state").body == empty_state
  })
}

test "a comment may follow a byte order mark, and have any bytes and any length" {
  with_server(() => {
    ann = operator("ann", "red")
    file = concat([
      "\u{FEFF}# note\r\n  \t\r\ncreate_machine web 512\t#",
      [0xFF],
      "\nstart_machine web #{"x".repeat(100_000)}",
    ])
    path = accepted(ann.call_with_bytes("POST", "/batches?mode=continue", file))
    _ = finished(ann, path)
    expect unnumbered_results(ann, path) == [nothing, nothing, done, done]
    expect entries(ann, path).map(entry => entry.call_cut) == [false, false, false, true]
    expect numbers_about(ann, path, "web") == [3, 4]
    for query in ["", "?after=4"] {
      expect ann.get("{path}/state{query}").body == just_web(512, is_running: true)
    }
  })
}

test "comments make no difference to a comparison, but a call that's switched off does" {
  with_server(() => {
    ann = operator("ann", "red")
    first = run_batch(ann, "# first try\ncreate_machine web 512")
    again = run_batch(ann, "\ncreate_machine web 512 # again")
    alike = ann.get("{first}/compare/{again.trim_prefix("/batches/")}")
    expect alike.json_at("same_upload") == "false" and alike.json_at("same_state") == "true"
    expect alike.int_at("different_entries") == 0

    off = run_batch(ann, "# first try\n# create_machine web 512")
    unlike = ann.get("{first}/compare/{off.trim_prefix("/batches/")}")
    expect unlike.int_at("different_entries") == 1 and unlike.int_at("differences.0.entry") == 2
  })
}

test "a CR is ignored if only spaces, tabs or a comment follow it" {
  with_server(() => {
    ann = operator("ann", "red")
    file = """
      # Setup\r # checked
      create_machine web 512\r # checked
      \r # checked
      start_machine web\r\t# checked
      set_memory web 1024\r \n
      """
    path = run_batch(ann, file)
    expect unnumbered_results(ann, path) == [nothing, done, nothing, done, done]
    expect entries(ann, path).map(entry => "{entry.call}\n").join("") == file
    expect numbers_about(ann, path, "web") == [2, 4, 5]
    expect ann.get("{path}/state?after=2").body == just_web(512, is_running: false)
    expect ann.get("{path}/state").body == just_web(1024, is_running: true)
  })
}

test "any other CR is an ordinary byte, so it neither begins nor ends a comment" {
  with_server(() => {
    ann = operator("ann", "red")
    path = run_batch(ann, """
      create_machine web 512\r# c
      create_machine web\r 512
      # old\rcreate_machine db 512\n
      """)
    expect unnumbered_results(ann, path) == [
      "2\tparse_error\tMemory is 16 to 1048576 MiB",
      "2\tparse_error\tA name is 1 to 32 letters, digits or ._-",
      nothing,
    ]
    expect ann.get("{path}/state").body == empty_state
  })
}
