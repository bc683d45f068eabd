expect lay_out("", 1) == Layout { entries: 0, parts: [] }
expect lay_out("\n", 1).entries == 1 and lay_out("a\n\nb", 9).entries == 3
expect lay_out("aaa\nb\nc\n", 3).parts.map(part => (part.first, part.end)) == [(1, 4), (2, 8)]

test "the parts have each line once, in order, wherever they're cut" (is_lf: List<Bool>) {
  var upload = List<u8>(), lines = List<List<u8>>(), line = List<u8>()
  for at, ends_line in is_lf {
    byte = if ends_line { u8('\n') } else { u8(32 + at % 200) }
    upload.push(byte)
    if ends_line { lines.push(replace(edit line, [])) } else { line.push(byte) }
  }

  if not line.is_empty() { lines.push(line) }

  layout = lay_out(upload, each(1, 2, 5, 1000))
  var found = List<List<u8>>()
  for part in layout.parts {
    expect part.first == found.size + 1
    for entry in entries_in(upload[part.start..part.end]) { found.push(copy entry) }
  }

  expect found == lines and layout.entries == lines.size
}
