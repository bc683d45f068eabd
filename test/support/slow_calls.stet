// Looks into batches of slow calls, on the built server. The scripts in test/ and slow/ choose
// their sizes.
import json
import tasks
import ./service { Operator, operator, slow_file, start, stop }

const a = "build-agent-00000000000000000001"
const b = "build-agent-00000000000000000002"

// Follows each link on the batch's last page, and returns what each one gave, by its label.
fn follow_links(ann: Operator, id: Str, entries: Int) -> Map<Text, Text> {
  var found = Map<Text, Text>()
  for tag in ann.get("/ui/batches/{id}?after={entries - 1}").split_text("<a href='").list()[1..] {
    (href, rest) = tag.cut_text("'>")
    label = (rest else "").cut('<').0
    reply = ann.try_get(Url.inside("/", href) else panic("a link leaves the site"))
    if reply.status != 200 { panic("the link {label} got {reply.status}") }
    found[label] = reply.body.utf8_lossy()
  }

  found
}

fn every_link_works(ann: Operator, id: Str, entries: Int) {
  page = follow_links(ann, id, entries).get("State before") else panic("the last row has no link")
  if not page.contains("before entry {entries}<")
      or not page.contains(">wrong_state<")
      or page.count("<td>stopped</td>") != 2
      or page.count("<td>1 GiB</td>") != 4096
      or not page.contains("<td>d4095</td><td>1 GiB</td><td>{b}</td>") {
    panic("the page of the last state is wrong")
  }
}

fn every_other_look_works(ann: Operator, id: Str, entries: Int) {
  last = ann.entries("/batches/{id}/entries?status=wrong_state&about={b}&after={entries - 1}")
  comparison = json.parse(ann.get("/batches/{id}/compare/{id}"))
  if last.matching != entries - 8194
      or last.entries.size != 1
      or comparison.at("different_entries").int() != 0
      or not ann.get("/ui/compare?left={id}&right={id}").contains("differ at 0 entries") {
    panic("a look is wrong")
  }
}

// The last call is refused, so the state before it is the final one.
fn find_late_state(by: Operator, id: Str, entries: Int) {
  if by.try_get("/batches/{id}/state?after={entries - 1}").body
      != by.get("/batches/{id}/state").bytes {
    panic("the state before the last entry is wrong")
  }
}

// Gets the page and the entries of a one-line batch, over and over for a few seconds.
fn keep_reading(by: Operator) {
  id = by.run("create_disk d 1")
  paths: List<Url> = ["/ui/batches/{id}", "/batches/{id}/entries"]
  for _ in 0..15 {
    _ = tasks.sleep(200ms)
    for path in paths {
      began = Clock.monotonic()
      if not by.get(path).contains("create_disk d 1") { panic("a one-line batch is shown wrong") }
      took = Clock.monotonic() - began
      if took >= 2s { panic("a look at a one-line batch took {took}") }
    }
  }
}

pub fn look_in_every_way(entries: Int) {
  server = start("4G")
  ann = operator("ann", "red")
  id = ann.run(slow_file(a, b, entries))
  summary = json.parse(ann.get("/batches/{id}"))
  if summary.at("tally").at("ok").int() != 8194
      or summary.at("tally").at("failed").int() != entries - 8194 {
    panic("the counts are wrong")
  }

  every_other_look_works(ann, id, entries)
  teammate = operator("al", "red")
  _ = tasks.all(() => keep_reading(teammate), () => every_link_works(ann, id, entries))
  _ = tasks.all(() => keep_reading(teammate), () => find_late_state(ann, id, entries))
  stop(server)
}

// A server this small finds only two states at a time.
pub fn read_while_two_teams_find_states(entries: Int) {
  server = start("128M", "two_teams")
  (teams, cy) = ([operator("ann", "red"), operator("bo", "blue")], operator("cy", "green"))
  ids = tasks.map(teams, by => by.run(slow_file("a", "b", entries)))
  _ = tasks.all(
    () => keep_reading(cy),
    () => tasks.each_index(teams.size, at => find_late_state(teams[at], ids[at], entries)),
  )

  stop(server)
}

// A server this small has 384 places for long requests, and a request that's waiting holds one.
pub fn read_while_many_states_wait() {
  server = start("128M", "many_teams")
  (teams, teammate) = (List.filled_by(16, at => operator("op{at}", "t{at}")), operator("al", "t0"))
  ids = teams.map(by => by.run(slow_file("a", "b", 14_000)))
  answer = teams[0].get("/batches/{ids[0]}/state")
  asked = 32 * teams.size
  _ = tasks.all(
    () => keep_reading(teammate),
    () => tasks.each_index(asked, max_tasks: asked, at => {
      _ = tasks.sleep(2ms * at)
      reply = teams[at % teams.size].try_get("/batches/{ids[at % teams.size]}/state?after=13999")
      if reply.status != 429 and reply.body != answer.bytes { panic("a state got {reply.status}") }
    }),
  )

  stop(server)
}
