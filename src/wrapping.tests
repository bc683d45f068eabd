// Scenes of uploads whose headers say that the body is, or isn't, the batch file itself.
import server/scenarios { Reply, TestClient, count_files_containing }
import ./scenes { operator, results_of, sign_up, with_server }

with scenarios

const small_file = "create_machine web 512"

const form = "--x\r\nContent-Disposition: form-data; name=\"file\"; filename=\"one.txt\"\r\n\r\n"
  + "{small_file}\r\n--x--\r\n"

// This writes the request itself, so that it has just these header lines, and any bytes in them.
fn send(by: TestClient, headers: [u8], body: Str) -> Reply {
  var request = copy "POST /batches?mode=continue HTTP/1.1\r\nhost: 127.0.0.1\r\n".bytes
  for name, value in Map.of_pairs(by.headers) { request.extend("{name}: {value}\r\n") }
  request.extend(concat([
    headers,
    "content-length: {body.size}\r\nconnection: close\r\n\r\n",
    body,
  ]))
  var unread = List<u8>()
  scenarios.exchange(scenarios.port, request, 10_000, 0, edit unread)
}

fn expect_refused(by: TestClient, reply: Reply) {
  expect reply.status() == 415 and reply.text_at("error") == "wrapped_upload"
  expect reply.text_at("message").contains("send the file itself, as curl --data-binary @FILE does")
  expect by.get("/batches").int_at("batches.size") == 0 and count_files_containing(small_file) == 0
}

test "a form is refused, and its key can then be used for the file itself" {
  with_server(() => {
    ann = operator("ann", "red").with_header("idempotency-key", "k")
    as_form = "Content-Type: multipart/form-data; boundary=x\r\n"
    expect_refused(ann, send(ann, as_form, form))
    expect results_of(ann, send(ann, "", small_file)) == "1\t0\tok\tDone\n"
    expect send(sign_up("cy"), as_form, form).status() == 403
  })
}

test "any multipart type or content encoding is refused" {
  with_server(() => {
    ann = operator("ann", "red")
    for header in [
      "Content-Type: Multipart/Mixed; boundary=x",
      "Content-Encoding: GZIP",
      "Content-Encoding: br",
      "Content-Encoding: identity, gzip",
    ] {
      expect_refused(ann, send(ann, "{header}\r\n", small_file))
    }
  })
}

test "any other type, or none, is run as it is" {
  with_server(() => {
    ann = operator("ann", "red")
    for headers in [
      "Content-Encoding: identity\r\n",
      "Content-Type: application/x-www-form-urlencoded\r\n",
      "Content-Type: application/octet-stream\r\n",
      "",
    ] {
      expect results_of(ann, send(ann, headers, small_file)) == "1\t0\tok\tDone\n"
    }
  })
}

test "a file isn't refused for looking like a form" {
  with_server(() => {
    ann = operator("ann", "red")
    lines = results_of(ann, send(ann, "Content-Type: text/plain\r\n", "--x\n{small_file}\n--x--\n"))
    expect lines.lines().map(line => line.split('\t').list()[2])
      == ["parse_error", "ok", "parse_error"]
  })
}

// Some of these wrap the body, and some only mention a wrapper.
table HeaderLine | text: Str                                       | wraps: Bool {
  form           | "Content-Type: multipart/form-data; boundary=x" | true
  unknown_parts  | "Content-Type:\tmultipart/x-new"                | true
  plain          | "Content-Type: text/plain; note=multipart/x"    | false
  longer_name    | "Content-Type: multipartial/x"                  | false
  gzip_file      | "Content-Type: application/gzip"                | false
  no_type        | "Content-Type: nonsense"                        | false
  gzip           | "Content-Encoding: gzip"                        | true
  unknown_coding | "Content-Encoding: identity2"                   | true
  first_of_two   | "Content-Encoding: zstd,identity"               | true
  identity       | "Content-Encoding: identity"                    | false
  identity_twice | "Content-Encoding: identity ,\tidentity"        | false
  no_coding      | "Content-Encoding:"                             | false
  other_header   | "Accept-Encoding: gzip"                         | false
  longer_header  | "Content-Type-Hint: multipart/mixed"            | false
}

type HeaderLines = List<HeaderLine> where it.size <= 3

test "an upload is run exactly if none of its headers says that it's wrapped" (
  lines: HeaderLines,
  in_capitals: Bool,
) {
  headers = lines.map(line => "{line.text}\r\n").join("")
  with_server(() => {
    ann = operator("ann", "red")
    reply = send(ann, if in_capitals { headers.upper_ascii() } else { headers }, small_file)
    if lines.any(line => line.wraps) {
      expect_refused(ann, reply)
    } else {
      expect results_of(ann, reply) == "1\t0\tok\tDone\n"
    }
  })
}

fn with_latin_1(media_type: Str) -> List<u8> {
  concat(["Content-Type: {media_type}; name=caf", [0xE9], "\r\n"])
}

test "a type's parameters needn't be UTF-8" {
  with_server(() => {
    ann = operator("ann", "red")
    expect_refused(ann, send(ann, with_latin_1("multipart/mixed"), small_file))
    expect results_of(ann, send(ann, with_latin_1("text/plain"), small_file)) == "1\t0\tok\tDone\n"
  })
}
