// Has a team look into a large batch as hard as it can, on the built server with little memory.
// Another team's batches have to finish promptly meanwhile, and its own looks have to be answered.
import json
import tasks
import ./support/looking { Look, keep_looking, run_small_batches }
import ./support/service { Operator, operator, start, stop }

fn memory_after(by: Operator, id: Str, entry: Int) -> Int {
  json.parse(by.get("/batches/{id}/state?after={entry}"))
    .at("machines")
    .item(0)
    .at("memory_mib")
    .int()
}

fn the_last_of_a_million_entries_fails() {
  server = start("256M", "million")
  (ann, bo) = (operator("ann", "red"), operator("bo", "blue"))
  id = ann.run(
    "create_machine web 512\n" + "set_memory web 1024\n".repeat(999_998) + "start_machine db\n"
  )
  if ann.summary(id).first_failure != some(1_000_000) { panic("the first failure is wrong") }
  if not ann.get("/ui/batches/{id}").contains("?after=999994'>First failure")
      or not ann.get("/ui/batches/{id}?after=999994")
        .contains("<tbody id=\"entries\"><tr><td>999995<") {
    panic("the link to the first failure is wrong")
  }

  for list in [
    ann.entries("/batches/{id}/entries?status=failed"),
    ann.entries("/batches/{id}/entries?about=db"),
  ] {
    [entry] = list.entries else panic("one entry matches")
    if entry.entry != 1_000_000 or entry.call != "start_machine db" { panic("the match is wrong") }
  }

  if memory_after(ann, id, 1) != 512 or memory_after(ann, id, 999_999) != 1024 {
    panic("a state is wrong")
  }

  last = Look(ann, "/batches/{id}/state?after=999999")
  _ = tasks.all(() => keep_looking(ann, [last], 20), () => run_small_batches(bo))
  stop(server)
}

fn main() { the_last_of_a_million_entries_fails() }
