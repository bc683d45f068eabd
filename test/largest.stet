// Runs the largest uploads through the built server, and looks into them: those with the most
// entries, and those that are one line of the most bytes.
import exec
import json
import ./support/service { Operator, operator, start, stop }
import ./support/states { empty_state }

const entries = 1_000_000
const upload_bytes = 60 << 20
const disks = 4096  // With the host full of disks, the batch takes some seconds.

// Returns the upload and its results. If an entry were lost or repeated, a later one would differ.
fn largest_batch() -> (Text, Text) {
  cycle: List<(Str, Str)> = [
    ("create_machine web 512", "0\tok\tDone"),
    ("start_machine web", "0\tok\tDone"),
    ("delete_machine web", "5\twrong_state\tThe machine is running"),
    ("stop_machine web", "0\tok\tDone"),
    ("delete_machine web", "0\tok\tDone"),
  ]

  var upload = "", results = ""
  for at in 0..disks {
    upload.add("create_disk d{at} 1\n")
    results.add("{at + 1}\t0\tok\tDone\n")
  }

  for at in disks..entries {
    (line, result) = cycle[(at - disks) % cycle.size]
    if at > disks { upload.add("\n") }
    upload.add(line.pad_end(61))
    results.add("{at + 1}\t{result}\n")
  }

  upload.add(" ".repeat(upload_bytes - upload.size))
  (upload, results)
}

fn a_small_batch_finishes_first(ann: Operator, large: Str, bo: Operator) {
  ann.wait_for(large, batch => batch.done > 0)
  _ = bo.run("create_disk d 1\n")
  ann.wait_for(large, batch => batch.done < entries or panic("the small batch had to wait"))
}

fn every_result_is_right(by: Operator, large: Str, results: Str) {
  by.wait_for(large, batch => batch.stage == "finished")
  if by.call("GET", "/batches/{large}/results") != results.bytes { panic("the results are wrong") }
}

fn every_look_reaches_the_last_entries(by: Operator, large: Str) {
  comparison = json.parse(by.call("GET", "/batches/{large}/compare/{large}"))
  if comparison.at("different_entries").int() != 0 { panic("the batch differs from itself") }

  last = by.entries("/batches/{large}/entries?about=web&status=ok&after={entries - 3}")
  if last.entries.map(entry => (entry.entry, copy entry.call.trim(), entry.call_cut))
      != [(entries - 2, "start_machine web", false), (entries, "stop_machine web", true)] {
    panic("the last entries are wrong")
  }

  if by.get("/batches/{large}/state?after={entries}") != by.get("/batches/{large}/state") {
    panic("the last state isn't the state file")
  }

  if not by.get("/ui/batches/{large}/state?before={entries}").contains("has 512 MiB used") {
    panic("the state before the last entry is wrong")
  }
}

fn the_most_words_get_one_result(by: Operator) {
  id = by.run("a ".repeat(upload_bytes / 2))
  if by.get("/batches/{id}/results") != "1\t2\tparse_error\tThere is no such call\n" {
    panic("the longest line's result is wrong")
  }
}

fn the_longest_word_is_shown_cut(by: Operator) {
  id = by.run("x".repeat(upload_bytes))
  [long] = by.entries("/batches/{id}/entries").entries else panic("it has one entry")
  if long.call != "x".repeat(200) or not long.call_cut { panic("the longest line's call is wrong") }
}

fn the_longest_call_is_read_back_as_it_was_run(by: Operator) {
  id = by.run("create_disk{" ".repeat(upload_bytes / 2)}d {"0".repeat(upload_bytes / 2 - 14)}7")
  if by.entries("/batches/{id}/entries?about=d&status=ok").matching != 1
      or by.get("/batches/{id}/state?after=1") != by.get("/batches/{id}/state") {
    panic("the longest call isn't read back as it was run")
  }
}

fn blank_lines_count_as_entries(by: Operator) {
  id = by.run("\n".repeat(entries))
  if json.parse(by.get("/batches/{id}")).at("tally").at("ok").int() != entries
      or by.get("/batches/{id}/results").count("\t0\tok\tNothing to run\n") != entries
      or by.get("/batches/{id}/state") != empty_state {
    panic("a blank line did something")
  }

  if by.try_upload("\n".repeat(entries + 1)) != :refused("413 too_many_entries") {
    panic("too many blank lines weren't refused")
  }
}

// Its `#` is far from both ends of the line, so it has to survive being read back.
fn the_longest_comment_is_never_run(by: Operator) {
  call = "create_disk d 7".pad_end(upload_bytes / 2)
  id = by.run(call + "#" + "delete_disk d".pad_start(upload_bytes / 2 - 1, fill: 'x'))
  state = by.get("/batches/{id}/state")
  if not state.contains(`{"name":"d","size_gib":7}`)
      or by.get("/batches/{id}/state?after=1") != state
      or by.entries("/batches/{id}/entries?about=d&status=ok").matching != 1 {
    panic("the longest comment changed its call")
  }
}

fn main() {
  var server = start()
  (ann, bo) = (operator("ann", "red"), operator("bo", "blue"))

  (upload, results) = largest_batch()
  large = ann.upload(upload)
  a_small_batch_finishes_first(ann, large, bo)

  // The large batch is still running.
  _ = exec.stop(server, :kill, 0s)
  server = start()
  every_result_is_right(ann, large, results)
  every_look_reaches_the_last_entries(ann, large)

  the_most_words_get_one_result(bo)
  the_longest_word_is_shown_cut(bo)
  the_longest_call_is_read_back_as_it_was_run(bo)
  blank_lines_count_as_entries(ann)
  the_longest_comment_is_never_run(ann)
  stop(server)
}
