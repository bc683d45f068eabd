// Runs one team's ordinary batch through the built server, beside another's whose calls are slow to
// work out. A scene can't do this, since computing takes no simulated time.
import ./support/service { operator, start, stop }

// Each of these lines has 16 bytes and an LF, so the two batches' turns have as many entries.
const costly_line = "delete_machine m\n"  // It looks through all of the host's disks.
const ordinary_line = "stop_machine web\n"

const ordinary_entries = 200_000

fn costly_batch() -> Text {
  var upload = "create_machine m 16\ncreate_machine n 16\n"
  for at in 0..4096 {
    upload.add("create_disk d{at} 1\nattach_disk {if at < 4095 { "n" } else { "m" }} d{at}\n")
  }

  upload + costly_line.repeat(900_000)
}

fn main() {
  server = start()
  (ann, bo) = (operator("ann", "red"), operator("bo", "blue"))
  costly = ann.upload(costly_batch())
  ann.wait_for(costly, batch => batch.done > 10_000)

  ordinary = bo.upload(ordinary_line.repeat(ordinary_entries))
  before = ann.summary(costly).done
  bo.wait_for(ordinary, batch => batch.stage == "finished")
  meanwhile = ann.summary(costly).done - before

  // This counts entries and not seconds, so that a slow machine gives the same answer. If each of
  // Bo's turns had to wait for one of Ann's, she would get as far as he does.
  Console.print("the costly batch ran {meanwhile} entries during {ordinary_entries} ordinary ones")
  if meanwhile > ordinary_entries / 2 { panic("the ordinary batch was held to the other's pace") }

  // A turn that's still being worked out doesn't hold up a shutdown.
  stop(server)
}
