// In the development build that the gate uses, each of these states takes well over 2 s to find.
// slow/slow_calls.stet has larger batches.
import ./support/slow_calls

fn main() { slow_calls.read_while_two_teams_find_states(100_000) }
