// How an entry can end, and the status code and message that an operator gets for it.
import json { Json }
import ./calls { ParseError }
import ./hypervisor { Refusal }

pub type Outcome = ok | skipped | parse_error(ParseError) | refused(Refusal)

pub fn Outcome.is_failure(self) -> Bool { self is :parse_error(_) | :refused(_) }

// Other people's tools read these names and codes.
pub table Status | code: Int {
  ok             | 0
  skipped        | 1
  parse_error    | 2
  not_found      | 3
  already_exists | 4
  wrong_state    | 5
  no_capacity    | 6
}

table explain(refusal: Refusal) -> (Status, Str) {
  :no_such_machine    => (:not_found, "There is no such machine")
  :no_such_disk       => (:not_found, "There is no such disk")
  :no_such_snapshot   => (:not_found, "The machine has no such snapshot")
  :machine_exists     => (:already_exists, "That machine already exists")
  :disk_exists        => (:already_exists, "That disk already exists")
  :snapshot_exists    => (:already_exists, "That snapshot already exists")
  :machine_running    => (:wrong_state, "The machine is running")
  :machine_stopped    => (:wrong_state, "The machine is stopped")
  :disk_not_attached  => (:wrong_state, "The disk isn't attached to that machine")
  :disk_attached      => (:wrong_state, "The disk is attached to a machine")
  :machine_has_disks  => (:wrong_state, "The machine has disks attached")
  :out_of_memory      => (:no_capacity, "The host hasn't enough free memory")
  :too_many_machines  => (:no_capacity, "The host can't hold more machines")
  :too_many_disks     => (:no_capacity, "The host can't hold more disks")
  :too_many_snapshots => (:no_capacity, "The machine can't hold more snapshots")
}

pub fn Outcome.status(self) -> Status {
  match self {
    :ok => :ok
    :skipped => :skipped
    :parse_error(_) => :parse_error
    :refused(refusal) => explain(refusal).0
  }
}

// A message never quotes the upload, so no upload can add a line or a column to its results.
pub fn Outcome.message(self) -> Str {
  match self {
    :ok => "Done"
    :skipped => "An earlier entry failed"
    :parse_error(error) => error.message
    :refused(refusal) => explain(refusal).1
  }
}

// A line of the result file, as JSON.
pub data Entry is Json { entry: Int, code: Int, status: Status, message: Text }

pub fn Entry.new(number: Int, outcome: Outcome) -> Entry {
  status = outcome.status()
  Entry { entry: number, code: status.code, status, message: outcome.message() }
}

// Returns the result file's lines for these outcomes. `first` is the number of the first one's
// entry.
pub fn result_lines(first: Int, outcomes: [Outcome]) -> Text {
  var text = ""
  for at, outcome in outcomes {
    status = outcome.status()
    text.add("{first + at}\t{status.code}\t{status.name}\t{outcome.message()}\n")
  }

  text
}
