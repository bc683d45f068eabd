// Steps for the scripts that use batches of slow calls.
import tasks
import ./service { Operator }

// These make two machines, and attach all of the host's disks to them.
pub const setup_entries = 2 + 2 * 4096

// After its setup, each line is refused, but only once it has looked through every disk.
pub fn slow_file(a: Str, b: Str, entries: Int) -> Text {
  var file = "create_machine {a} 16\ncreate_machine {b} 16\n"
  for at in 0..4096 {
    file.add("create_disk d{at} 1\nattach_disk {if at < 4095 { a } else { b }} d{at}\n")
  }

  file + "delete_machine {b}\n".repeat(entries - setup_entries)
}

// The last call is refused, so the state before it is the final one.
pub fn find_late_state(by: Operator, id: Str, entries: Int) {
  if by.try_get("/batches/{id}/state?after={entries - 1}").body
      != by.get("/batches/{id}/state").bytes {
    panic("the state before the last entry is wrong")
  }
}

// Gets the page and the entries of a one-line batch, over and over for a few seconds.
pub fn keep_opening_page(by: Operator) {
  id = by.run("create_disk d 1")
  paths: List<Url> = ["/ui/batches/{id}", "/batches/{id}/entries"]
  for _ in 0..15 {
    _ = tasks.sleep(200ms)
    for path in paths {
      began = Clock.monotonic()
      if not by.get(path).contains("create_disk d 1") { panic("a one-line batch is shown wrong") }
      took = Clock.monotonic() - began
      if took >= 2s { panic("a look at a one-line batch took {took}") }
    }
  }
}
