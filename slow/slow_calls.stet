// test/slow_calls.stet at full size. It takes minutes, so the gate doesn't run it. AGENTS.md says
// how to.
import /test/support/slow_calls

fn main() { slow_calls.look_in_every_way(1_000_000) }
