// Runs a batch's entries against its hypervisor. A batch may be run in any number of pieces.
import json { Json }
import server/store
import ./calls
import ./hypervisor { Hypervisor }
import ./outcomes { Outcome }

pub type Mode = stop_on_error | continue_on_error
pub Mode is Json { continue_on_error as "continue" }

// All that one piece of a batch leaves for the next.
pub type Run {
  pub readonly mode: Mode,
  pub readonly hypervisor: Hypervisor = Hypervisor(),
  pub readonly is_stopped: Bool = false,
}

pub Run is store.Row

pub fn Run.new(mode: Mode) -> Run { Run { mode } }

fn attempt(edit hypervisor: Hypervisor, line: [u8]) -> Outcome {
  call = calls.parse(line) catch error { return :parse_error(error) }
  hypervisor.apply(call) catch refusal { return :refused(refusal) }
  :ok
}

fn Run.step(edit self, line: [u8]) -> Outcome {
  if @is_stopped { return :skipped }
  outcome = attempt(edit @hypervisor, line)
  @is_stopped = @mode is :stop_on_error and outcome.is_failure()
  outcome
}

pub fn Run.advance(edit self, lines: [[u8]]) -> List<Outcome> {
  var outcomes = List<Outcome>()
  for line in lines { outcomes.push(@step(line)) }
  outcomes
}
