// Looks into the slowest batch in every way, on the built server, while a teammate reads a small
// one. Running its lines again takes over 10 s of CPU time, which is more than a request usually
// gets.
import json
import tasks
import ./support/service { Operator, operator, start, stop }
import ./support/slow_batches { find_late_state, keep_opening_page, setup_entries, slow_file }

const entries = 1_000_000
const a = "build-agent-00000000000000000001"
const b = "build-agent-00000000000000000002"

// Follows each link on the batch's last page, and returns what each one gave, by its label.
fn follow_links(ann: Operator, id: Str) -> Map<Text, Text> {
  var found = Map<Text, Text>()
  for tag in ann.get("/ui/batches/{id}?after={entries - 1}").split_text("<a href='").list()[1..] {
    (href, rest) = tag.cut_text("'>")
    label = (rest else "").cut('<').0
    reply = ann.try_get(Url.inside("/", href) else panic("a link leaves the site"))
    if reply.status != 200 { panic("the link {label} got {reply.status}") }
    found[label] = reply.body.utf8_lossy()
  }

  found
}

fn every_link_works(ann: Operator, id: Str) {
  page = follow_links(ann, id).get("State before") else panic("the last row has no link")
  if not page.contains("before entry {entries}<")
      or not page.contains(">wrong_state<")
      or page.count("<td>stopped</td>") != 2
      or page.count("<td>1 GiB</td>") != 4096
      or not page.contains("<td>d4095</td><td>1 GiB</td><td>{b}</td>") {
    panic("the page of the last state is wrong")
  }
}

fn every_other_look_works(ann: Operator, id: Str) {
  last = ann.entries("/batches/{id}/entries?status=wrong_state&about={b}&after={entries - 1}")
  comparison = json.parse(ann.get("/batches/{id}/compare/{id}"))
  if last.matching != entries - setup_entries
      or last.entries.size != 1
      or comparison.at("different_entries").int() != 0
      or not ann.get("/ui/compare?left={id}&right={id}").contains("differ at 0 entries") {
    panic("a look is wrong")
  }
}

fn main() {
  server = start("4G")
  ann = operator("ann", "red")
  id = ann.run(slow_file(a, b, entries))
  summary = json.parse(ann.get("/batches/{id}"))
  if summary.at("tally").at("ok").int() != setup_entries
      or summary.at("tally").at("failed").int() != entries - setup_entries {
    panic("the counts are wrong")
  }

  every_other_look_works(ann, id)
  teammate = operator("al", "red")
  _ = tasks.all(() => keep_opening_page(teammate), () => every_link_works(ann, id))
  _ = tasks.all(() => keep_opening_page(teammate), () => find_late_state(ann, id, entries))
  stop(server)
}
