// Starts the built server on data from before there were comments. Its batches have to keep the
// rules that they were accepted under.
//
// That program made `old_files`, where Ann of team red uploaded `file` three times. It ran one in
// each mode, and was killed after the first line of the third, which is padded to fill a turn.
import ./support/service { Operator, log_in, restore, start, stop }
import ./support/states { just_web }

const old_files = embed "old_data/before_comments/"

const file = "create_machine web 512\n\n# note\ncreate_machine db 512 # small\nstart_machine web\n"

const continued_results = """
  1\t0\tok\tDone
  2\t2\tparse_error\tThe line is blank
  3\t2\tparse_error\tThere is no such call
  4\t2\tparse_error\tThere are too many arguments
  5\t0\tok\tDone

  """

const stopped_results = """
  1\t0\tok\tDone
  2\t2\tparse_error\tThe line is blank
  3\t1\tskipped\tAn earlier entry failed
  4\t1\tskipped\tAn earlier entry failed
  5\t1\tskipped\tAn earlier entry failed

  """

fn check_batch(ann: Operator, id: Str, results: Str, state: Str) {
  if ann.get("/batches/{id}/results") != results { panic("the results are wrong") }
  if ann.summary(id).first_failure != some(2) { panic("the first failure is wrong") }
  if ann.get("/batches/{id}/state") != state
      or ann.get("/batches/{id}/state?after=5") != state
      or ann.get("/batches/{id}/state?after=4") != just_web(512, is_running: false) {
    panic("a state is wrong")
  }

  if ann.entries("/batches/{id}/entries?about=db").matching != 0 {
    panic("a line that didn't parse is about a name")
  }
}

fn main() {
  restore(old_files)
  server = start()
  ann = log_in("ann")
  [continued, stopped, resumed] = ann.wait_for_all() else panic("there are three batches")
  if ann.get("/batches/{continued}/upload") != file { panic("the upload is wrong") }
  check_batch(ann, continued, continued_results, just_web(512, is_running: true))
  check_batch(ann, stopped, stopped_results, just_web(512, is_running: false))
  check_batch(ann, resumed, continued_results, just_web(512, is_running: true))

  again = ann.run(file)
  if ann.summary(again).first_failure is not none
      or ann.entries("/batches/{again}/entries?about=db").matching != 1 {
    panic("a new upload of the same file didn't get the new rules")
  }

  stop(server)
}
