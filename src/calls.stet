// The language of a batch file. A line may have one call, and then a comment. A call is its name
// and then its arguments, with spaces or tabs between them.

pub const max_name_bytes = 32

const name_bytes = ascii_set_where(c => c is 'a'..='z' | 'A'..='Z' | '0'..='9' | '-' | '_' | '.')

// The name of a machine, a disk or a snapshot.
pub type Name = Text where 1 <= it.size <= max_name_bytes

pub fn is_name(word: [u8]) -> Bool {
  1 <= word.size <= max_name_bytes and word.skip(0, name_bytes) == word.size
}

pub type MemoryMib = Int where 16 <= it <= 1_048_576
pub type DiskGib = Int where 1 <= it <= 65_536

pub type Call =
  | create_machine(machine: Name, memory: MemoryMib)
  | delete_machine(machine: Name)
  | start_machine(machine: Name)
  | stop_machine(machine: Name)
  | set_memory(machine: Name, memory: MemoryMib)
  | create_disk(disk: Name, size: DiskGib)
  | delete_disk(disk: Name)
  | attach_disk(machine: Name, disk: Name)
  | detach_disk(machine: Name, disk: Name)
  | take_snapshot(machine: Name, snapshot: Name)
  | restore_snapshot(machine: Name, snapshot: Name)
  | delete_snapshot(machine: Name, snapshot: Name)

// Whether the call gives this name to a machine, a disk or a snapshot.
pub fn Call.has_name(self, name: Str) -> Bool {
  match self {
    :create_machine(only, _) | :set_memory(only, _) | :create_disk(only, _) => only == name
    :delete_machine(only) | :start_machine(only) | :stop_machine(only) | :delete_disk(only) =>
      only == name
    :attach_disk(machine, disk) | :detach_disk(machine, disk) => machine == name or disk == name
    :take_snapshot(machine, snapshot)
      | :restore_snapshot(machine, snapshot)
      | :delete_snapshot(machine, snapshot) => machine == name or snapshot == name
  }
}

pub table ParseError | message: Str {
  blank_line         | "The line is blank"
  unknown_call       | "There is no such call"
  missing_argument   | "An argument is missing"
  too_many_arguments | "There are too many arguments"
  bad_name           | "A name is 1 to 32 letters, digits or ._-"
  bad_memory         | "Memory is 16 to 1048576 MiB"
  bad_disk_size      | "A disk is 1 to 65536 GiB"
}

const blanks = ascii_set(" \t")

// What's left of a line. It's read a word at a time, since one line may be a whole upload.
type Words { rest: [u8] }

fn Words.next(edit self) -> [u8]? {
  line = @rest[@rest.skip(0, blanks)..]
  end = line.find_in(blanks) else line.size
  @rest = line[end..]
  if end == 0 { none } else { line[..end] }
}

fn Words.name(edit self) -> Name {
  word = @next() else fail ParseError.missing_argument
  if not is_name(word) { fail ParseError.bad_name }
  text = word.utf8() else fail ParseError.bad_name
  Name.of(text) else fail ParseError.bad_name
}

fn Words.memory(edit self) -> MemoryMib {
  word = @next() else fail ParseError.missing_argument
  number = word.parse_digits(10) else fail ParseError.bad_memory
  MemoryMib.of(number) else fail ParseError.bad_memory
}

fn Words.disk_size(edit self) -> DiskGib {
  word = @next() else fail ParseError.missing_argument
  number = word.parse_digits(10) else fail ParseError.bad_disk_size
  DiskGib.of(number) else fail ParseError.bad_disk_size
}

const byte_order_mark: [u8] = [0xEF, 0xBB, 0xBF]

// Windows editors put this mark before a file's first line, and a CR before each LF.
fn without_mark(line: [u8]) -> [u8] { line.strip_prefix(byte_order_mark) else line }
fn without_final_cr(line: [u8]) -> [u8] { line.strip_suffix("\r") else line }

// The rules that a batch's lines are read by. It keeps those that it was accepted under.
pub type Syntax =
  | before_comments         // A blank line is an error.
  | with_comments           // A CR is ignored only if it's last on its line.
  | with_cr_before_comment  // Spaces, tabs or a comment may follow that CR.

// A new upload is read by this.
pub const newest_syntax = Syntax.with_cr_before_comment

// Reads a line that has no LF, and may be any bytes. Returns none if it has nothing to run.
pub fn Syntax.call_in(self, line: [u8]) -> Call? {
  text = @call_text(line).trim_start_chars(blanks)
  if text.is_empty() and self is not :before_comments { return none }
  parse(text)
}

// What's left of a line without the parts that these rules ignore.
fn Syntax.call_text(self, line: [u8]) -> [u8] {
  match self {
    :before_comments => without_final_cr(without_mark(line))
    :with_comments => without_final_cr(without_mark(without_comment(line)))
    :with_cr_before_comment => without_cr_before_blanks(without_mark(without_comment(line)))
  }
}

// A tool that adds " # note" to a Windows line puts it between the CR and the LF. Once the comment
// is gone, the blanks that came before it still follow that CR.
fn without_cr_before_blanks(line: [u8]) -> [u8] { without_final_cr(line.trim_end_chars(blanks)) }

// A `#` begins a comment only where it would begin a word.
fn without_comment(line: [u8]) -> [u8] {
  claim result.size <= line.size and result == line[..result.size]
  claim result.size == line.size or begins_comment(line, result.size)
  claim every at in 0..result.size { not begins_comment(line, at) }

  first_hash = line.find('#') else return line
  start = if line.starts_with(byte_order_mark) { byte_order_mark.size } else { 0 }
  for at in first_hash..line.size {
    if line[at] == '#' and (at == start or blanks.has(line[at - 1])) { return line[..at] }
  }

  line
}

// Reads just a call's words, so to this a byte order mark, a CR or a `#` is part of one. A batch's
// lines go through `call_in`, which first takes off those that are ignored. That passes blank text
// only for a batch from before comments, where it's an error.
pub fn parse(text: [u8]) -> Call {
  var words = Words { rest: text }
  first = words.next() else fail ParseError.blank_line
  call: Call = match first {
    "create_machine" => :create_machine(words.name(), words.memory())
    "delete_machine" => :delete_machine(words.name())
    "start_machine" => :start_machine(words.name())
    "stop_machine" => :stop_machine(words.name())
    "set_memory" => :set_memory(words.name(), words.memory())
    "create_disk" => :create_disk(words.name(), words.disk_size())
    "delete_disk" => :delete_disk(words.name())
    "attach_disk" => :attach_disk(words.name(), words.name())
    "detach_disk" => :detach_disk(words.name(), words.name())
    "take_snapshot" => :take_snapshot(words.name(), words.name())
    "restore_snapshot" => :restore_snapshot(words.name(), words.name())
    "delete_snapshot" => :delete_snapshot(words.name(), words.name())
    else => fail ParseError.unknown_call
  }

  if words.next() is not none { fail ParseError.too_many_arguments }
  call
}

const max_shown_chars = 200

// No character has more than four bytes, so these are enough to tell whether a line is cut.
const max_shown_bytes = 4 * (max_shown_chars + 1)

// Returns a line as an operator is shown it, and whether it was cut short.
pub fn shown(line: [u8]) -> (Text, Bool) {
  var text = "", count = 0
  for char in without_final_cr(without_mark(line)).first_items(max_shown_bytes).utf8_lossy().chars {
    if count == max_shown_chars { return (text, true) }
    text.push_char(char)
    count += 1
  }

  (text, false)
}

// This is more than is shown of a line, and more than a call takes without its padding.
const kept_bytes = 1024

// A word with these in it is too long for a name, and more of them don't change what it means.
const many_zeros = "0".repeat(max_name_bytes + 1)

// Adds to the start of a line, but leaves out what can't change how the line is shown, whether it
// parses or what call it is. So a line of any length is held in 2 KiB.
//
// That has to hold for `call_in` under every Syntax. A run of blanks is shortened and never
// removed, so a CR or a `#` has the same kind of byte on each side as it had, and a line is blank
// only if it was. A call ends well within the 2 KiB, so a CR or a comment's `#` after it is kept.
pub fn add_abridged(edit line: List<u8>, more: [u8]) {
  claim line.size <= max(old line.size, 2048)

  for byte in more {
    if line.size >= 2 * kept_bytes { return }
    if line.size < kept_bytes or not is_padding(byte, after: line) { line.push(byte) }
  }
}

fn is_padding(byte: u8, after: [u8]) -> Bool {
  if byte == '0' { return after.ends_with(many_zeros) }
  blanks.has(byte) and after.last() is some(last) and blanks.has(last)
}

// The rest is only for claims and tests.

pub type Reading = call(Call) | nothing | error(ParseError)

pub fn reading(line: [u8], syntax: Syntax = newest_syntax) -> Reading {
  found = syntax.call_in(line) catch error { return :error(error) }
  :call(found else return :nothing)
}

spec fn begins_comment(line: [u8], at: Int) -> Bool {
  0 <= at < line.size
    and line[at] == '#'
    and (at == 0 or line[..at] == [0xEF, 0xBB, 0xBF] or line[at - 1] is ' ' | '\t')
}

// Nothing in a comment is run: its line means just what it would if it ended before the `#`.
pub proof fn comment_is_ignored(syntax: Syntax, line: [u8], at: Int) {
  require syntax is not :before_comments, begins_comment(line, at)

  claim reading(line, syntax) == reading(line[..at], syntax)
}

// A line whose first `size` bytes are followed by spaces or tabs, and then by a comment or by
// nothing, means just what those bytes do alone, whatever they end in.
pub proof fn adding_a_comment_changes_nothing(line: [u8], size: Int, comment_at: Int) {
  require 0 <= size < comment_at <= line.size
  require every at in size..comment_at { line[at] is ' ' | '\t' }
  require comment_at == line.size or line[comment_at] == '#'

  claim reading(line) == reading(line[..size])
}

pub proof fn blanks_have_nothing_to_run(syntax: Syntax, line: [u8]) {
  require syntax is not :before_comments, every byte in line { byte is ' ' | '\t' }

  claim reading(line, syntax) == :nothing
}
