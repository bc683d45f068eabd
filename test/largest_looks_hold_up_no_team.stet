// Has several teams look into their batches as hard as they can, on the smallest server. Another
// team's batches have to finish promptly meanwhile, and its own looks have to be answered.
import tasks
import ./support/looking { Look, keep_looking, run_small_batches }
import ./support/service { full_hypervisor, operator, start, stop }

// These batches have both the most outcomes and the largest hypervisor, so their looks take the
// most memory.
fn several_teams_take_the_largest_looks() {
  server = start("128M", "largest")
  (teams, bo) = (List.filled_by(4, at => operator("op{at}", "team{at}")), operator("bo", "blue"))
  full = full_hypervisor()
  looks = teams.map(by => {
    id = by.run(full + "\n".repeat(1_000_000 - full.count("\n")))
    [
      Look(by, "/batches/{id}/state?after=1000000"),
      Look(by, "/ui/batches/{id}/state?before=1000000"),
      Look(by, "/batches/{id}/compare/{id}"),
      Look(by, "/batches/{id}/entries?status=failed&about=a"),
    ].list()
  })

  // Each kind of look has its own places, and there has to be room for them all on a full server.
  for by in teams {
    while by.try_upload("\n".repeat(1_000_000)) is :accepted(_) { _ = by.wait_for_all() }
  }

  _ = tasks.all(
    () => tasks.each_index(teams.size, at => keep_looking(teams[at], looks[at], 40)),
    () => run_small_batches(bo),
  )

  stop(server)
}

fn main() { several_teams_take_the_largest_looks() }
