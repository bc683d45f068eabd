// Scenes of uploads whose lines end in LF, in CRLF or in a bare CR.
import server/scenarios { Reply, TestClient, count_files_containing }
import ./scenes { operator, results_of, run_batch, sign_up, try_upload, with_server }

with scenarios

fn expect_refused(by: TestClient, reply: Reply) {
  expect reply.status() == 400 and reply.text_at("error") == "cr_line_ends"
  expect reply.text_at("message") == "end each line with LF or CRLF"
  expect by.get("/batches").int_at("batches.size") == 0
  expect count_files_containing("create_machine web") == 0
}

test "a file whose lines end in CR is refused, and its key can then be used with LFs" {
  with_server(() => {
    ann = operator("ann", "red").with_header("idempotency-key", "k")
    file = "# Setup\rcreate_machine web 512\rstart_machine nope\r"
    expect_refused(ann, try_upload(ann, each("continue", "stop_on_error"), file))
    expect results_of(ann, try_upload(ann, "continue", file.replace("\r", "\n")))
      == "1\t0\tok\tNothing to run\n2\t0\tok\tDone\n3\t3\tnot_found\tThere is no such machine\n"
    expect try_upload(ann, "continue", file).text_at("error") == "cr_line_ends"
  })
}

test "no team, a bad query and a wrapped upload are each refused before CR line ends are" {
  with_server(() => {
    ann = operator("ann", "red")
    file = "create_machine web 512 # small\rstart_machine web"
    expect_refused(ann, try_upload(ann, "continue", file))
    expect try_upload(sign_up("cy"), "continue", file).text_at("error") == "no_team"
    expect try_upload(ann, "sometimes", file).text_at("error") == "bad_request"
    expect try_upload(ann.with_header("content-encoding", "gzip"), "continue", file).status() == 415
  })
}

test "a file's last byte may be a CR, and one with any LF is split only at LFs" {
  with_server(() => {
    ann = operator("ann", "red")
    expect results_of(ann, try_upload(ann, "continue", "create_machine web 512\r"))
      == "1\t0\tok\tDone\n"
    for file in ["\r", "# Setup\rstart_machine nope\r\n"] {
      expect results_of(ann, try_upload(ann, "continue", file)) == "1\t0\tok\tNothing to run\n"
    }
  })
}

test "a lone line with a comment after its CR needs an LF" {
  with_server(() => {
    ann = operator("ann", "red")
    line = "create_machine web 512\r # c"
    expect_refused(ann, try_upload(ann, "continue", line))
    expect results_of(ann, try_upload(ann, "continue", "{line}\n")) == "1\t0\tok\tDone\n"
  })
}

test "a byte order mark may follow any line's end" {
  with_server(() => {
    ann = operator("ann", "red")
    path = run_batch(ann, "create_machine web 512\n\u{FEFF}start_machine web\n")
    expect ann.get("{path}/results").body == "1\t0\tok\tDone\n2\t0\tok\tDone\n"
  })
}

const some_lines: List<Str> = ["", "# Setup", "create_machine a 64 # small", "start_machine a"]

type Choices = List<u8> where 1 <= it.size <= 5

test "a file gives the same results whichever way its lines end, or else is refused" (
  choices: Choices,
  ends_last_line: Bool,
) {
  // The last line fails, so a file that's only partly run can't give the same results.
  lines = choices.map(choice => some_lines[choice % some_lines.size]) + ["start_machine nope"]
  with_server(() => {
    ann = operator("ann", "red")
    wanted = ann.get("{run_batch(ann, lines.join("\n"))}/results").body
    for end in ["\n", "\r\n", "\r"] {
      reply = try_upload(ann, "continue", lines.join(end) + if ends_last_line { end } else { "" })
      if end == "\r" and reply.status() == 400 { continue }
      expect results_of(ann, reply) == wanted
    }
  })
}
