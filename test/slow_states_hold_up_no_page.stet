// Two teams take both of the smallest server's places for finding states, which mustn't hold up a
// third team's page.
import tasks
import ./support/service { operator, start, stop }
import ./support/slow_batches { find_late_state, keep_opening_page, slow_file }

const entries = 400_000

fn main() {
  server = start("128M")
  (teams, cy) = ([operator("ann", "red"), operator("bo", "blue")], operator("cy", "green"))
  ids = teams.map(by => by.run(slow_file("a", "b", entries)))
  _ = tasks.all(
    () => keep_opening_page(cy),
    () => tasks.each_index(teams.size, at => find_late_state(teams[at], ids[at], entries)),
  )

  stop(server)
}
