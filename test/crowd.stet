// Sends a small server large uploads from many teams at once. Their bodies alone take a quarter of
// its memory, so the runtime stops some of the requests. Those have to be refused like any other.
import tasks
import ./support/service { accepted_ids, count_files, operator, start, stop }

fn main() {
  server = start("128M")
  teams = List.filled_by(8, at => operator("op{at}", "team{at}"))
  files = ["a".repeat(30 << 20), "a".repeat(12 << 20), "a".repeat(6 << 20), "\n".repeat(1_000_000)]
  answers = tasks.map(teams, by => {
    tasks.map_index(12, max_tasks: 3, at => by.try_upload(files[at % files.size]))
  })

  accepted = answers.map(given => accepted_ids(given).sorted())
  if teams.map(by => by.wait_for_all()) != accepted {
    panic("the lists aren't just the accepted batches")
  }

  if count_files("data") != 3 * accepted.sum(ids => ids.size) {
    panic("a refused upload left a file")
  }

  stop(server)
}
