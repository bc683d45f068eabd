fn Call.line(self) -> Text {
  match self {
    :create_machine(machine, memory) => "create_machine {machine} {memory}"
    :delete_machine(machine) => "delete_machine {machine}"
    :start_machine(machine) => "start_machine {machine}"
    :stop_machine(machine) => "stop_machine {machine}"
    :set_memory(machine, memory) => "set_memory {machine} {memory}"
    :create_disk(disk, size) => "create_disk {disk} {size}"
    :delete_disk(disk) => "delete_disk {disk}"
    :attach_disk(machine, disk) => "attach_disk {machine} {disk}"
    :detach_disk(machine, disk) => "detach_disk {machine} {disk}"
    :take_snapshot(machine, snapshot) => "take_snapshot {machine} {snapshot}"
    :restore_snapshot(machine, snapshot) => "restore_snapshot {machine} {snapshot}"
    :delete_snapshot(machine, snapshot) => "delete_snapshot {machine} {snapshot}"
  }
}

test "each call is read with its arguments in order, and takes no more or fewer" {
  line = each(
    "create_machine web 512",
    "delete_machine web",
    "start_machine web",
    "stop_machine web",
    "set_memory web 64",
    "create_disk root 20",
    "delete_disk root",
    "attach_disk web root",
    "detach_disk web root",
    "take_snapshot web v1",
    "restore_snapshot web v1",
    "delete_snapshot web v1",
  )
  expect parse(line).line() == line
  expect parse("{line} extra") fails :too_many_arguments
  expect parse(line.cut_last(' ').0) fails :missing_argument
}

test "spacing and Windows line endings don't matter" {
  line =
    each(" \tstart_machine \t a.B_9-  ", "start_machine a.B_9-\r", "\u{FEFF}start_machine a.B_9-")
  expect reading(line, each(Syntax.all)) == :call(:start_machine("a.B_9-"))
}

test "a line that isn't a call says why" {
  expect Syntax.before_comments.call_in(each("", " \t", "\r")) fails :blank_line
  expect parse(each("reboot web", "START_MACHINE web", "# a comment")) fails :unknown_call
  expect parse([0xFF, 0]) fails :unknown_call
}

test "a name is 1 to 32 plain characters" {
  expect parse("start_machine {"a".repeat(32)}") == :start_machine("a".repeat(32))
  name = each("a".repeat(33), "a/b", "é", "a\rb", "<b>")
  expect parse("start_machine {name}") fails :bad_name
}

test "a size is plain digits within its range" {
  expect parse("set_memory a 16") == :set_memory("a", 16)
  expect parse("set_memory a 1048576") == :set_memory("a", 1_048_576)
  expect parse("create_disk a 1") == :create_disk("a", 1)
  expect parse("create_disk a 65536") == :create_disk("a", 65_536)
  size = each("0", "1048577", "-64", "+64", "64M", "6.4", "99999999999999999999999")
  expect parse("set_memory a {size}") fails :bad_memory
  expect parse("create_disk a {size}") fails :bad_disk_size
  expect parse("set_memory a 15") fails :bad_memory
  expect parse("create_disk a 65537") fails :bad_disk_size
}

test "whatever follows a call's name is refused, or read as a call that reads back" (
  rest: List<u8>,
) {
  call = parse(concat([each("start_machine ", "set_memory a ", "attach_disk a "), rest])) catch _ {
    return
  }

  expect parse(call.line()) == call
}

test "a line of just spaces, tabs or a comment has nothing to run" {
  body = each("", " \t", "#", "##", "# a note", "#start_machine a", " \t# start_machine a")
  expect reading("{each("", "\u{FEFF}")}{body}{each("", "\r")}") == :nothing
}

test "a # that doesn't begin a word is part of one" {
  expect reading(each("start_machine web#2", "start_machine web#", "start_machine web\r# a"))
    == :error(:bad_name)
  expect reading("set_memory web 512# more") == :error(:bad_memory)
  expect reading(each("start_machine# a", "\u{FEFF}\u{FEFF}# a", " \u{FEFF}# a", "\r#", "\u{A0}#"))
    == :error(:unknown_call)
}

test "a comment changes nothing about the line before it, whatever is in it" (noise: List<u8>) {
  (line, wanted) = each(
    ("start_machine a", Reading.call(:start_machine("a"))),
    ("\u{FEFF}set_memory a 64", Reading.call(:set_memory("a", 64))),
    ("set_memory a", Reading.error(:missing_argument)),
    ("start_machine a b", Reading.error(:too_many_arguments)),
    ("start_machine a#2", Reading.error(:bad_name)),
    ("", Reading.nothing),
  )
  words = each("", " 64", "\rstart_machine a", " # a")
  expect reading(line) == wanted
  expect reading(concat([line, each(" #", "\t#"), words, noise])) == wanted
}

const line_parts: List<Str> = ["", "\r", " ", "\t", "#", "a", "\u{FEFF}"]

// A `#` that's straight after the CR begins no comment.
fn is_ignored_after_cr(rest: Str) -> Bool {
  word = rest.trim_start_chars(blanks)
  word.is_empty() or (word.starts_with("#") and word.size < rest.size)
}

test "a CR counts as a space if just spaces, tabs or a comment follow it, and else as it used to" {
  start = each("", "start_machine a", "set_memory a", "set_memory a 64")
  var ends: List<Text> = [""]
  for _ in 0..5 {
    ends = ends.flat_map(end => line_parts.map(part => end + part))
  }

  for end in ends {
    line = start + end
    var spaced = copy line.bytes
    for at, byte in line.bytes {
      if byte == '\r' and is_ignored_after_cr(line[at + 1..]) { spaced[at] = ' ' }
    }

    expect reading(line) == reading(spaced, :with_comments)
  }
}

test "under the older rules, a CR that isn't last on its line is part of a word" {
  syntax = each(Syntax.before_comments, Syntax.with_comments)
  expect reading("start_machine a\r", syntax) == :call(:start_machine("a"))
  expect reading("start_machine a\r{each(" ", "\t# a")}", syntax) == :error(:bad_name)
}

test "before there were comments, every line had to be a call" {
  expect reading(each("", " \t\r"), :before_comments) == :error(:blank_line)
  expect reading("# a note", :before_comments) == :error(:unknown_call)
  expect reading("start_machine a # a note", :before_comments) == :error(:too_many_arguments)
  expect reading("start_machine a", :before_comments) == :call(:start_machine("a"))
}

test "a line is shown as its first 200 characters, whatever its bytes" (
  pattern: List<u8>,
  repeats: u8,
) {
  line = concat(["a", List.filled(repeats, pattern).join([]), "a"])
  whole = line.utf8_lossy()
  (text, is_cut) = shown(concat([each("", "\u{FEFF}"), line, each("", "\r")]))
  expect text.char_list() == whole.char_list().first_items(200)
  expect is_cut == (whole.char_count() > 200)
}

test "a line is cut only if it has over 200 characters, however wide they are" {
  char = each("a", "é", "日", "🙂")
  expect shown("\u{FEFF}{char.repeat(200)}\r") == (char.repeat(200), false)
  expect shown(char.repeat(201)) == (char.repeat(200), true)
}

test "a line is shown with any mark or CR that the parser doesn't ignore" {
  expect shown("\u{FEFF}\u{FEFF} a\rb \r\r") == ("\u{FEFF} a\rb \r", false)
}

table Stretch | text: Str {
  nothing     | ""
  spaces      | " "
  tabs        | "\t "
  zeros       | "0"
  letters     | "a"
  words       | "a "
  returns     | "\r"
  hashes      | "#"
  comments    | " #"
}

// Some are near the lengths at which a name is too long, and at which a line begins to be abridged.
const stretch_sizes = [1, 31, 32, 33, 34, 990, 1010, 1024, 3000]

fn expect_abridged_alike(line: [u8], cut: Size) {
  var abridged = List<u8>()
  for chunk in line[..cut].chunks(700) { add_abridged(edit abridged, chunk) }
  abridged.extend(line[cut..])
  expect shown(abridged) == shown(line)
  for syntax in Syntax.all {
    (short, whole) = (reading(abridged, syntax), reading(line, syntax))
    expect short == whole or (short is :error(_) and whole is :error(_))
  }
}

test "a line means and shows the same when its start is abridged" (
  stretches: [(Stretch, u8); 3],
  cut: u16,
) {
  (name, last) = each(("set_memory", "512"), ("attach_disk", "d"), ("attach_disk", ""))
  words = ["{name} ", "a ", "{last}\r"]
  var line = ""
  for at, (stretch, size) in stretches {
    line.add(stretch.text.repeat(stretch_sizes[size % stretch_sizes.size]) + words[at])
  }

  expect_abridged_alike(line, cut % line.size)
  expect_abridged_alike(line, line.size)
}

test "a call that's padded in every way still parses once it's abridged" {
  gap = " \t".repeat(each(1, 500, 3000))
  zeros = "0".repeat(each(stretch_sizes))
  line = "\u{FEFF}{gap}set_memory{gap}{"0".repeat(32)}{gap}{zeros}1048576{gap}\r"
  expect reading(line, each(Syntax.all)) == :call(:set_memory("0".repeat(32), 1_048_576))
  expect_abridged_alike(line, line.size)
  expect_abridged_alike("{gap}start_machine {zeros}", gap.size + 14 + zeros.size)
}

test "a comment is still one once its line is abridged, however late it begins" {
  (gap, zeros) = (" \t".repeat(each(1, 500, 512, 3000)), "0".repeat(each(0, 34, 3000)))
  start = each("", "set_memory a", "set_memory{gap}a{gap}{zeros}64") + each("", "\r")
  line = "{start}{gap}#{each(" ", "x ").repeat(3000)}start_machine a"
  expect reading(line) == reading(start)
  for cut in [start.size + gap.size, start.size + gap.size + 1, line.size - 15, line.size] {
    expect_abridged_alike(line, cut)
  }
}
