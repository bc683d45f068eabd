// Starts the built server on data from when only a CR at the very end of a line was ignored. Its
// batches have to keep the rules that they were accepted under.
//
// That program made `old_files`. Ann of team red ran `file`, and then `cr_file`, which it didn't
// refuse. She uploaded `file` again, with its first line padded to fill a turn, and it was killed
// after that line.
import ./support/service { Operator, log_in, restore, start, stop }
import ./support/states { empty_state }

const old_files = embed "old_data/before_cr_rule/"

const file = """
  # Setup\r # checked
  create_machine web 512\r # checked
  \r # checked
  start_machine web\r\t# checked
  set_memory web 1024\r \n
  """

const results = """
  1\t0\tok\tNothing to run
  2\t2\tparse_error\tMemory is 16 to 1048576 MiB
  3\t2\tparse_error\tThere is no such call
  4\t2\tparse_error\tA name is 1 to 32 letters, digits or ._-
  5\t2\tparse_error\tMemory is 16 to 1048576 MiB

  """

const cr_file = "# Setup\rcreate_machine web 512\rstart_machine nope\r"

fn check_batch(ann: Operator, id: Str, wanted: Str) {
  if ann.get("/batches/{id}/results") != wanted { panic("the results are wrong") }
  if ann.get("/batches/{id}/state") != empty_state { panic("the final state is wrong") }
  for count in 0..=ann.summary(id).done {
    if ann.get("/batches/{id}/state?after={count}") != empty_state { panic("a state is wrong") }
  }

  if ann.entries("/batches/{id}/entries?about=web").matching != 0 {
    panic("a line that had no call is about a name")
  }
}

fn main() {
  restore(old_files)
  server = start()
  ann = log_in("ann")
  [finished, one_line, resumed] = ann.wait_for_all() else panic("there are three batches")
  if ann.get("/batches/{finished}/upload") != file
      or ann.get("/batches/{one_line}/upload") != cr_file {
    panic("an upload is wrong")
  }

  check_batch(ann, finished, results)
  check_batch(ann, one_line, "1\t0\tok\tNothing to run\n")
  check_batch(ann, resumed, results)

  again = ann.run(file)
  if ann.summary(again).first_failure is not none {
    panic("a new upload of the same file didn't get the new rules")
  }

  stop(server)
}
