// Many teams ask for as many earlier states as they may, which mustn't hold up a batch's page.
import ./support/slow_calls

fn main() { slow_calls.read_while_many_states_wait() }
