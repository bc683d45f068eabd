// test/slow_calls.stet and test/slow_states.stet at full size. It takes minutes, so the gate
// doesn't run it. AGENTS.md says how to.
import /test/support/slow_calls

fn main() {
  slow_calls.look_in_every_way(1_000_000)
  slow_calls.read_while_two_teams_find_states(400_000)
}
