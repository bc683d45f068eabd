// Returns the lines that a reader finds in a file that comes in chunks of this size.
fn read_back(file: [u8], chunk_bytes: Size) -> List<List<u8>> {
  var reader = Reader { unread: file.size }, found = List<List<u8>>()
  for chunk in file.chunks(chunk_bytes) {
    text = reader.whole_lines(chunk)
    if text.is_empty() { continue }
    for line in uploads.entries_in(text) { found.push(copy line) }
  }

  found
}

test "each line is read back once, in order, wherever the chunks end" (is_lf: List<Bool>) {
  var file = List<u8>(), lines = List<List<u8>>(), line = List<u8>()
  for at, ends_line in is_lf {
    byte = if ends_line { u8('\n') } else { u8(32 + at % 200) }
    file.push(byte)
    if ends_line { lines.push(replace(edit line, [])) } else { line.push(byte) }
  }

  if not line.is_empty() { lines.push(line) }
  expect read_back(file, each(1, 2, 5, 1000)) == lines
}

test "a reader holds little of a long line, and finds the lines around it" {
  long = "set_memory{" ".repeat(50_000)}web {"0".repeat(50_000)}64"
  [first, second, third, last] =
    read_back("a\n{long}\n{"b".repeat(100_000)}\nc", 1000) else panic("there are four lines")
  expect first == "a".bytes and last == "c".bytes
  expect calls.parse(second) == :set_memory("web", 64) and calls.shown(second) == calls.shown(long)
  expect second.size <= 3048 and third.size <= 3048
}
