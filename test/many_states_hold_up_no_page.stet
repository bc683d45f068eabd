// Many teams ask for as many earlier states as they may, which mustn't hold up a batch's page. A
// server this small has 384 places for long requests, and a request that's waiting holds one.
import tasks
import ./support/service { operator, start, stop }
import ./support/slow_batches { keep_opening_page, slow_file }

fn main() {
  server = start("128M")
  (teams, teammate) = (List.filled_by(16, at => operator("op{at}", "t{at}")), operator("al", "t0"))
  ids = teams.map(by => by.run(slow_file("a", "b", 14_000)))
  answer = teams[0].get("/batches/{ids[0]}/state")
  asked = 32 * teams.size
  _ = tasks.all(
    () => keep_opening_page(teammate),
    () => tasks.each_index(asked, max_tasks: asked, at => {
      _ = tasks.sleep(2ms * at)
      reply = teams[at % teams.size].try_get("/batches/{ids[at % teams.size]}/state?after=13999")
      if reply.status != 429 and reply.body != answer.bytes { panic("a state got {reply.status}") }
    }),
  )

  stop(server)
}
