// Has teams look into large batches as hard as they can, on the built server with little memory.
// Another team's batches have to finish promptly meanwhile, and its own looks have to be answered.
import json
import tasks
import ./support/service { Operator, full_hypervisor, operator, start, stop }

// A look, and its right answer.
type Look { path: Url, answer: Text }

fn Look.new(by: Operator, take path: Url) -> Look { Look { answer: by.get(path), path } }

const load_time = 4s

// Asks for these over and over, with `at_once` requests going.
fn keep_looking(by: Operator, looks: [Look], at_once: Size) {
  end = Clock.monotonic() + load_time
  tasks.each_index(at_once, max_tasks: at_once, at => {
    look = looks[at % looks.size]
    while Clock.monotonic() < end {
      reply = by.try_get(look.path)
      if reply.status == 429 and reply.header("retry-after") is not none {
        _ = tasks.sleep(50ms)
      } else if reply.body != look.answer.bytes {
        panic("a look got {reply.status} and the wrong answer")
      }
    }
  })
}

fn run_small_batches(bo: Operator) {
  var longest = 0s
  end = Clock.monotonic() + load_time
  while Clock.monotonic() < end {
    _ = tasks.sleep(300ms)
    began = Clock.monotonic()
    id = bo.run("create_disk d 1")
    longest = max(longest, Clock.monotonic() - began)
    if bo.entries("/batches/{id}/entries").matching != 1 { panic("its entries are wrong") }
  }

  Console.print("a small batch took {longest} at most")
  if longest > 2s { panic("a small batch was held up") }
}

fn memory_after(by: Operator, id: Str, entry: Int) -> Int {
  json.parse(by.get("/batches/{id}/state?after={entry}"))
    .at("machines")
    .item(0)
    .at("memory_mib")
    .int()
}

fn the_last_of_a_million_entries_fails() {
  server = start("256M", "million")
  (ann, bo) = (operator("ann", "red"), operator("bo", "blue"))
  id = ann.run(
    "create_machine web 512\n" + "set_memory web 1024\n".repeat(999_998) + "start_machine db\n"
  )
  if ann.summary(id).first_failure != some(1_000_000) { panic("the first failure is wrong") }
  if not ann.get("/ui/batches/{id}").contains("?after=999994'>First failure")
      or not ann.get("/ui/batches/{id}?after=999994")
        .contains("<tbody id=\"entries\"><tr><td>999995<") {
    panic("the link to the first failure is wrong")
  }

  for list in [
    ann.entries("/batches/{id}/entries?status=failed"),
    ann.entries("/batches/{id}/entries?about=db"),
  ] {
    [entry] = list.entries else panic("one entry matches")
    if entry.entry != 1_000_000 or entry.call != "start_machine db" { panic("the match is wrong") }
  }

  if memory_after(ann, id, 1) != 512 or memory_after(ann, id, 999_999) != 1024 {
    panic("a state is wrong")
  }

  last = Look(ann, "/batches/{id}/state?after=999999")
  _ = tasks.all(() => keep_looking(ann, [last], 20), () => run_small_batches(bo))
  stop(server)
}

// These batches have both the most outcomes and the largest hypervisor, so their looks take the
// most memory.
fn several_teams_take_the_largest_looks() {
  server = start("128M", "largest")
  (teams, bo) = (List.filled_by(4, at => operator("op{at}", "team{at}")), operator("bo", "blue"))
  full = full_hypervisor()
  looks = teams.map(by => {
    id = by.run(full + "\n".repeat(1_000_000 - full.count("\n")))
    [
      Look(by, "/batches/{id}/state?after=1000000"),
      Look(by, "/ui/batches/{id}/state?before=1000000"),
      Look(by, "/batches/{id}/compare/{id}"),
      Look(by, "/batches/{id}/entries?status=failed&about=a"),
    ].list()
  })

  // Each kind of look has its own places, and there has to be room for them all on a full server.
  for by in teams {
    while by.try_upload("\n".repeat(1_000_000)) is :accepted(_) { _ = by.wait_for_all() }
  }

  _ = tasks.all(
    () => tasks.each_index(teams.size, at => keep_looking(teams[at], looks[at], 40)),
    () => run_small_batches(bo),
  )

  stop(server)
}

fn main() {
  the_last_of_a_million_entries_fails()
  several_teams_take_the_largest_looks()
}
