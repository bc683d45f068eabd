// How an entry can end, and the status code and message that an operator gets for it.
import json { Json }
import ./calls { ParseError }
import ./hypervisor { Refusal }
import ./uploads { lines_of }

pub type Outcome = ok | skipped | parse_error(ParseError) | refused(Refusal) | nothing_to_run

pub fn Outcome.is_ok(self) -> Bool { self is :ok | :nothing_to_run }

pub fn Outcome.is_failure(self) -> Bool { self is :parse_error(_) | :refused(_) }

// Other people's tools read these names and codes.
pub table Status | code: Int {
  ok             | 0
  skipped        | 1
  parse_error    | 2
  not_found      | 3
  already_exists | 4
  wrong_state    | 5
  no_capacity    | 6
}

table explain(refusal: Refusal) -> (Status, Str) {
  :no_such_machine    => (:not_found, "There is no such machine")
  :no_such_disk       => (:not_found, "There is no such disk")
  :no_such_snapshot   => (:not_found, "The machine has no such snapshot")
  :machine_exists     => (:already_exists, "That machine already exists")
  :disk_exists        => (:already_exists, "That disk already exists")
  :snapshot_exists    => (:already_exists, "That snapshot already exists")
  :machine_running    => (:wrong_state, "The machine is running")
  :machine_stopped    => (:wrong_state, "The machine is stopped")
  :disk_not_attached  => (:wrong_state, "The disk isn't attached to that machine")
  :disk_attached      => (:wrong_state, "The disk is attached to a machine")
  :machine_has_disks  => (:wrong_state, "The machine has disks attached")
  :out_of_memory      => (:no_capacity, "The host hasn't enough free memory")
  :too_many_machines  => (:no_capacity, "The host can't hold more machines")
  :too_many_disks     => (:no_capacity, "The host can't hold more disks")
  :too_many_snapshots => (:no_capacity, "The machine can't hold more snapshots")
}

pub fn Outcome.status(self) -> Status {
  claim (result.code == 0 and result.name == "ok") == (self is :ok | :nothing_to_run)
  claim (result.code == 1 and result.name == "skipped") == (self is :skipped)
  claim (result.code == 2 and result.name == "parse_error") == (self is :parse_error(_))
  claim (result.code >= 3) == (self is :refused(_))

  match self {
    :ok | :nothing_to_run => :ok
    :skipped => :skipped
    :parse_error(_) => :parse_error
    :refused(refusal) => explain(refusal).0
  }
}

// A message never quotes the upload, so no upload can add a line or a column to its results.
pub fn Outcome.message(self) -> Str {
  match self {
    :ok => "Done"
    :nothing_to_run => "Nothing to run"
    :skipped => "An earlier entry failed"
    :parse_error(error) => error.message
    :refused(refusal) => explain(refusal).1
  }
}

// A line of the result file as JSON, with the line of the upload that it's about.
pub data Entry is Json {
  entry: Int,
  code: Int,
  status: Status,
  message: Text,
  call: Text,
  call_cut: Bool,
}

pub fn Entry.new(number: Int, outcome: Outcome, line: [u8]) -> Entry {
  status = outcome.status()
  (call, call_cut) = calls.shown(line)
  Entry { entry: number, code: status.code, status, message: outcome.message(), call, call_cut }
}

// Returns the result file's lines for these outcomes. `first` is the number of the first one's
// entry.
pub fn result_lines(first: Int, outcomes: [Outcome]) -> Text {
  claim reports(result, first, outcomes)

  var text = ""
  for at, outcome in outcomes {
    invariant reports(text, first, outcomes[..at])

    status = outcome.status()
    spec before = text
    text.add("{first + at}\t{status.code}\t{status.name}\t{outcome.message()}\n")
    proof reports_one(first + at, outcome)
    proof reports_join(before, first, outcomes[..at], line_for(first + at, outcome) + ['\n'], [
      outcome,
    ])
  }

  text
}

// The rest is only for claims.

// Whether the text has exactly one whole line for each outcome, in order, numbered from `first`.
pub spec fn reports(text: [u8], first: Int, outcomes: [Outcome]) -> Bool {
  lines = lines_of(text)
  (text.is_empty() or text[text.size - 1] == '\n')
    and lines.size == outcomes.size
    and every at, outcome in outcomes { lines[at] == line_for(first + at, outcome) }
}

spec fn line_for(number: Int, outcome: Outcome) -> List<u8> {
  status = outcome.status()
  signed_decimal(number)
    + ['\t']
    + signed_decimal(status.code)
    + ['\t']
    + status.name.bytes
    + ['\t']
    + outcome.message().bytes
}

// No status or message can add a line or a column.
pub proof fn has_four_columns(number: Int, outcome: Outcome) {
  claim not line_for(number, outcome).has('\n')
  claim line_for(number, outcome).count(byte => byte == '\t') == 3
}

proof fn reports_one(number: Int, outcome: Outcome) {
  claim reports(line_for(number, outcome) + ['\n'], number, [outcome])
}

pub proof fn reports_join(
  text: [u8],
  first: Int,
  outcomes: [Outcome],
  more: [u8],
  later: [Outcome],
) {
  require reports(text, first, outcomes), reports(more, first + outcomes.size, later)

  claim reports(text + more, first, outcomes + later)

  uploads.cut_lines(text + more, text.size)
}
