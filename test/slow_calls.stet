// In the development build that the gate uses, running this many slow calls again takes over 10 s
// of CPU time, which is more than a request usually gets. slow/slow_calls.stet has a million.
import ./support/slow_calls

fn main() { slow_calls.look_in_every_way(250_000) }
