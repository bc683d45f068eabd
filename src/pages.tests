// No test runs page.js, which would take a browser. These read the names
// that it depends on out of its text, and take its steps against the real server. So they notice
// if the two drift apart, but not a mistake in the script's logic.
import json
import server/scenarios { Reply, TestClient, set_disk_fault }
import ./scenes { admin, finished, operator, set_team, three_turns, upload, with_server }

with scenarios

// Returns each piece of the text that's between `start` and the next `end`. There has to be one.
fn all_between(text: Str, start: Str, end: Str) -> List<Text> {
  found = text.split_text(start).list()[1..].map(rest => copy rest.cut_text(end).0)
  expect not found.is_empty()
  found
}

fn between(text: Str, start: Str, end: Str) -> Text { all_between(text, start, end)[0] }

const word_bytes = ascii_set_where(c => c is 'a'..='z' | 'A'..='Z' | '_')

// The fields that the script reads from one of its variables, as in `batch.done`.
fn fields_read(variable: Str) -> List<Text> {
  all_between(script, "{variable}.", "\n").map(rest => copy rest[..rest.skip(0, word_bytes)])
}

fn has_element(page: Reply, id: Str) -> Bool {
  page.body.count("id=\"{id}\"") + page.body.count("id='{id}'") == 1
}

fn has_fields(object: Str, names: [Text]) -> Bool {
  fields = json.decode<Map<Text, json.RawJson>>(object)
  names.all(name => fields.has(name))
}

// Returns the path of a batch that will be running for some seconds.
fn slow_batch(client: TestClient) -> Text {
  set_disk_fault(:slow(1s))
  upload(client, "stop_on_error", three_turns())
}

test "each element that the script looks up is on the page that needs it" {
  with_server(() => {
    ann = operator("ann", "red")
    path = slow_batch(ann)
    (front, list, running) = (scenarios.anonymous().get("/"), ann.get("/ui"), ann.get("/ui{path}"))
    expect scenarios.anonymous().get(between(front.body, "<script src=\"", "\"")).body == script

    for id in all_between(script, "element(\"", "\"") + all_between(script, "onSubmit(\"", "\"") {
      expect match id {
        "problem" | "sign-out" => [front, list, running].all(page => has_element(page, id))
        "sign-in" => has_element(front, id)
        "upload" => has_element(list, id)
        else => has_element(running, id)
      }
    }

    // It looks up one for each of the tally's fields too.
    for name, _ in json.decode<Map<Text, Int>>(ann.get(path).json_at("tally")) {
      expect has_element(running, name)
    }

    // It reloads the page once the batch has finished, and mustn't then follow it again.
    _ = finished(ann, path)
    expect not has_element(ann.get("/ui{path}"), "events")
  })
}

test "the server takes each form as the script sends it" {
  with_server(() => {
    stranger = scenarios.anonymous()
    front = stranger.get("/").body
    login = all_between(front, "<input name=\"", "\"").map(name => "{name}=cy-{name}").join("&")
    [log_in, join] = all_between(front, "formaction=\"", "\"") else panic("there are two buttons")

    refusal = stranger.post(log_in, login, :form)
    expect refusal.status() == 401 and has_fields(refusal.body, fields_read("answer"))

    // It reads every reply but a 204 as JSON.
    (joined, logged_in) = (stranger.post(join, login, :form), stranger.post(log_in, login, :form))
    expect json.parse(joined.body) succeeds
    expect json.parse(logged_in.body) succeeds
    leaver = scenarios.as_user("leaver").with_login(joined)
    expect leaver.post(between(script, "send(\"POST\", \"", "\""), "").status() == 204
    expect leaver.get("/batches").status() == 401

    browser = scenarios.as_user("cy").with_login(logged_in)
    expect set_team(admin(), "cy-name", "red").status() == 204

    form = between(browser.get("/ui").body, "<form id=\"upload\">", "</form>")
    expect fields_read("form.elements").all(name => form.contains("name=\"{name}\""))
    parameters = between(script, "new URLSearchParams(\{ ", " \})").split_text(", ").list()
    for mode in all_between(form, "<option value=\"", "\"") {
      query = parameters
        .map(
          each_one => each_one
            .replace(": form.elements.mode.value", "={mode}")
            .replace(": file.name", "=a.txt")
        )
        .join("&")
      created = browser.post("{between(script, "send(\"POST\", `", "$")}{query}", "a", :text)
      expect created.text_at("mode") == mode and created.text_at("name") == "a.txt"

      page = browser.get("{between(script, "return `", "$")}{created.text_at("id")}")
      expect browser.delete(between(page.body, "<form id=\"delete\" action=\"", "\"")).status()
        == 204
    }
  })
}

// The script names a batch after its file, and the form has no way to choose another name.
fn expect_uploads_as(file_name: Str) {
  with_server(() => {
    path = "/batches?mode=continue&name={file_name.percent_encode()}"
    reply = operator("ann", "red").post(path, "a", :text)
    expect reply.status() == 201 and reply.text_at("name") == file_name
  })
}

test "a file with a long Japanese name can be uploaded" {
  expect_uploads_as("{"日".repeat(70)}.txt")
}

// Linux, macOS and Windows each allow a file's name 255 characters at most.
test "a file can be uploaded whatever it's called" (pattern: List<Char>) {
  chars = pattern + ['日']
  var name = ""
  for at in 0..255 { name.push_char(chars[at % chars.size]) }
  expect_uploads_as(name)
}

test "a running batch sends the event and the fields that the script reads" {
  with_server(() => {
    ann = operator("ann", "red")
    path = slow_batch(ann)
    running = ann.get("/ui{path}")
    events = between(running.body, "<a id='events' href='", "'")
    expect events == "{path}{between(script, "eventsUrl.replace(/\\", "$")}"
    expect all_between(script, "events.addEventListener(\"", "\"")
      .has(ann.stream(events).next(1s).header("event"))

    summary = finished(ann, path)
    expect has_fields(summary.body, fields_read("batch"))
    expect summary.text_at("stage") == between(script, "batch.stage === \"", "\"")

    query = between(script, "`$\{batchUrl\}", "`")
      .replace("$\{after\}", "1")
      .replace("$\{shownEntries\}", "2")
    list = between(script, "const \{ ", " \}")
    latest = ann.get("{path}{query}")
    expect latest.int_at("{list}.size") == 2 and latest.int_at("{list}.0.entry") == 2
    columns = json.decode<List<Text>>(between(script, "for (const name of ", ")"))
    expect has_fields(latest.json_at("{list}.0"), columns + fields_read("entry"))

    // Its cells are those that the page's table has headings for, and it fills them as plain text.
    headings = all_between(running.body, "<th>", "</th>")
    expect headings.map(heading => heading.lower_ascii()) == columns
    expect script.contains("row.insertCell().textContent = entry[name]")
  })
}

// Returns the body of one of the functions that `follow` declares.
fn follow_helper(name: Str) -> Text { between(script, "  const {name} = () => ", ";\n") }

test "an update that works clears the message that updates have stopped" {
  after_update = between(script, "return showProgress(", ";")
  expect after_update.contains(".then(")
  (on_success, on_failure) = between(after_update, ".then(", ")").cut_text(", ")
  expect follow_helper(on_success).contains(`element("problem").textContent = ""`)
  expect follow_helper(on_failure else "").contains(`element("problem").textContent = stopped`)
}

// A form's failure stays until the form is sent again. Any other message is about something that
// can come right by itself.
test "the script takes back each message of its own, and never someone else's" {
  problem = `element("problem").textContent`
  shown = all_between(script, "{problem} = ", ";").filter(it => it is not `""` | "error.message")
  clearing = script.lines().filter(line => line.contains("{problem} = \"\""))
  expect clearing.map(line => between(line, "{problem} === ", ")")) == shown
}
