// Starts the built server on data from before entries were shown with their calls, and looks into
// the batch that's there.
//
// That program made `old_files`, where Ann of team red ran the sample and Bo is in team blue.
import json
import ./support/service { Operator, log_in, restore, start, stop }
import ./support/states { empty_state }

const old_files = embed "old_data/before_shown_calls/"

const results = """
  1\t0\tok\tDone
  2\t0\tok\tDone
  3\t0\tok\tDone
  4\t0\tok\tDone
  5\t5\twrong_state\tThe disk is attached to a machine
  6\t2\tparse_error\tMemory is 16 to 1048576 MiB
  7\t3\tnot_found\tThere is no such machine
  8\t0\tok\tDone
  9\t0\tok\tDone

  """

fn check_entries(ann: Operator, id: Str) {
  cases: List<(Url, Str)> = [
    ("/batches/{id}/entries?status=failed&limit=2", "[5, 6] of 3, next 6"),
    ("/batches/{id}/entries?status=failed&limit=2&after=6", "[7] of 3"),
    ("/batches/{id}/entries?status=failed&limit=3", "[5, 6, 7] of 3"),
    ("/batches/{id}/entries?status=&about=", "[1, 2, 3, 4, 5, 6, 7, 8, 9] of 9"),
    ("/batches/{id}/entries?about=web", "[1, 3, 4, 8, 9] of 5"),
    ("/batches/{id}/entries?about=root", "[2, 3, 5, 8] of 4"),
    ("/batches/{id}/entries?about=root&status=failed", "[5] of 1"),
    ("/batches/{id}/entries?about=Web", "[] of 0"),
    ("/batches/{id}/entries?about=512", "[] of 0"),
  ]
  for (path, wanted) in cases {
    list = ann.entries(path)
    next = list.next.map(last => ", next {last}") else ""
    found = "{list.entries.map(entry => entry.entry)} of {list.matching}{next}"
    if found != wanted { panic("a filter gave {found}") }
  }

  calls =
    ann.entries("/batches/{id}/entries?status=failed&limit=2").entries.map(entry => copy entry.call)
  if calls != ["delete_disk root", "set_memory web lots"] { panic("the calls are wrong") }
}

fn check_states(ann: Operator, id: Str) {
  if ann.get("/batches/{id}/state?after=0") != empty_state { panic("the first state isn't empty") }

  for (after, used_mib) in [(3, 0), (4, 512), (7, 512)] {
    state = json.parse(ann.get("/batches/{id}/state?after={after}"))
    if state.at("used_memory_mib").int() != used_mib
        or state.at("machines").item(0).at("running").bool() != (used_mib > 0)
        or state.at("disks").item(0).at("attached_to").text() != "web" {
      panic("the state after {after} is wrong")
    }
  }

  if ann.get("/batches/{id}/state?after=9") != ann.get("/batches/{id}/state") {
    panic("the last state isn't the state file")
  }
}

fn main() {
  restore(old_files)
  server = start()
  (ann, bo) = (log_in("ann"), log_in("bo"))
  [batch] = ann.list() else panic("there's one batch")
  if batch.first_failure != some(5) { panic("the first failure is wrong") }
  check_entries(ann, batch.id)
  check_states(ann, batch.id)
  if ann.get("/batches/{batch.id}/results") != results { panic("the result file has changed") }
  if bo.try_get("/batches/{batch.id}/state?after=3").status != 404 { panic("Bo found the batch") }
  stop(server)
}
