// Runs one team's ordinary batch through the built server, beside another's whose calls are slow to
// work out. A scene can't do this, since computing takes no simulated time.
import ./support/service { operator, start, stop }
import ./support/slow_batches { setup_entries, slow_file }

// This is as long as each slow call, so that the two batches' turns have as many entries.
const ordinary_line = "stop_machine web\n"
const ordinary_entries = 200_000

fn main() {
  server = start()
  (ann, bo) = (operator("ann", "red"), operator("bo", "blue"))
  slow = ann.upload(slow_file("n", "m", setup_entries + 900_000))
  ann.wait_for(slow, batch => batch.done > 10_000)

  ordinary = bo.upload(ordinary_line.repeat(ordinary_entries))
  before = ann.summary(slow).done
  bo.wait_for(ordinary, batch => batch.stage == "finished")
  meanwhile = ann.summary(slow).done - before

  // This counts entries and not seconds, so that a slow machine gives the same answer. If each of
  // Bo's turns had to wait for one of Ann's, she would get as far as he does.
  Console.print("the slow batch ran {meanwhile} entries during {ordinary_entries} ordinary ones")
  if meanwhile > ordinary_entries / 2 { panic("the ordinary batch was held to the other's pace") }

  // A turn that's still being worked out doesn't hold up a shutdown.
  stop(server)
}
