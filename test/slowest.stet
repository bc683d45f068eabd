// Looks into the slowest batch, on the built server. Running its lines again takes more CPU time
// than a request usually gets.
import json
import ./support/service { Operator, operator, slow_file, start, stop }

const entries = 1_000_000
const a = "build-agent-00000000000000000001"
const b = "build-agent-00000000000000000002"

fn the_last_state_is_shown(ann: Operator, id: Str) {
  reply = ann.try_get("/ui/batches/{id}/state?before={entries}")
  if reply.status != 200 { panic("the page of the last state got {reply.status}") }
  page = reply.body.utf8_lossy()
  if not page.contains(">wrong_state<")
      or page.count("<td>stopped</td>") != 2
      or page.count("<td>1 GiB</td>") != 4096
      or not page.contains("<td>d4095</td><td>1 GiB</td><td>{b}</td>") {
    panic("the page of the last state is wrong")
  }
}

fn main() {
  server = start("4G")
  ann = operator("ann", "red")
  id = ann.run(slow_file(a, b, entries))
  summary = json.parse(ann.get("/batches/{id}"))
  if summary.at("tally").at("ok").int() != 8194
      or summary.at("tally").at("failed").int() != 991_806 {
    panic("the counts are wrong")
  }

  the_last_state_is_shown(ann, id)
  stop(server)
}
