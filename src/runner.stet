// Runs a batch's entries against its hypervisor. A batch may be run in any number of pieces.
import json { Json }
import server/http
import server/store
import ./calls { Syntax }
import ./expected { Lines }
import ./hypervisor { Hypervisor, allows, has_effect, is_reason }
import ./outcomes { Outcome }

pub type Mode = stop_on_error | continue_on_error
pub Mode is Json { continue_on_error as "continue" }
pub Mode is http.Query { continue_on_error as "continue" }

// All that one piece of a batch leaves for the next.
pub type Run {
  pub readonly mode: Mode,
  pub readonly syntax: Syntax = :before_comments,  // The default is for runs stored without one.
  pub readonly hypervisor: Hypervisor = Hypervisor(),
  pub readonly is_stopped: Bool = false,
}
  claim not @is_stopped or @mode is :stop_on_error

pub Run is store.Row

pub fn Run.new(mode: Mode, syntax: Syntax) -> Run {
  claim every batch: Lines { expected.is_run(result, mode, syntax, batch, 0) }

  Run { mode, syntax }
}

fn attempt(syntax: Syntax, edit hypervisor: Hypervisor, line: [u8]) -> Outcome {
  claim never panics
  claim terminates
  claim result is not :skipped
  claim (result is :parse_error(_)) == not parses(syntax, line)
  claim (result is :nothing_to_run) == (syntax.call_in(line) returns none)
  claim if result is not :ok { identical(hypervisor, old hypervisor) }

  // A line with a call is ok exactly if that's allowed, and then the call has been applied.
  claim if syntax.call_in(line) returns some(call) {
    (result is :ok) == allows(old hypervisor, call)
      and (result is not :ok or has_effect(call, old hypervisor, hypervisor))
  }

  claim if syntax.call_in(line) returns some(call) {
    if result is :refused(reason) { is_reason(reason, old hypervisor, call) }
  }

  found = syntax.call_in(line) catch error { return :parse_error(error) }
  call = found else return :nothing_to_run
  hypervisor.apply(call) catch refusal { return :refused(refusal) }
  :ok
}

fn Run.step(edit self, line: [u8]) -> Outcome {
  if @is_stopped { return :skipped }
  outcome = attempt(@syntax, edit @hypervisor, line)
  @is_stopped = @mode is :stop_on_error and outcome.is_failure()
  outcome
}

pub fn Run.advance(edit self, lines: [[u8]]) -> List<Outcome> {
  claim result.size == lines.size and @mode == old @mode and @syntax == old @syntax

  // An entry is skipped exactly if the mode is stop-on-error and an earlier entry failed.
  claim every at, outcome in result { (outcome is :skipped) == stops(old self, result[..at]) }
  claim @is_stopped == stops(old self, result)

  // Any other gets what its own line gives, after all of the lines before it.
  claim every at, outcome in result {
    outcome is :skipped
      or outcome == attempted(@syntax, replay(@syntax, old @hypervisor, lines[..at]), lines[at]).0
  }

  // The final state is that of the entries before the one that stopped the run, or of them all.
  claim if old @is_stopped { identical(@hypervisor, old @hypervisor) }
  claim if not @is_stopped {
    identical(@hypervisor, replay(@syntax, old @hypervisor, lines))
  }

  claim every at, outcome in result {
    if @mode is :stop_on_error and is_error(outcome) {
      identical(@hypervisor, replay(@syntax, old @hypervisor, lines[..at]))
    }
  }

  // It makes no difference where a batch is cut, since each piece does its part of the whole.
  claim every batch: Lines {
    every start: Size {
      expected.carries_on(batch, start, old self, lines, result, self)
    }
  }

  var outcomes = List<Outcome>()
  for done, line in lines {
    invariant outcomes.size == done and @mode == old @mode and @syntax == old @syntax
    invariant @is_stopped == stops(old self, outcomes)
    invariant if not @is_stopped {
      identical(@hypervisor, replay(@syntax, old @hypervisor, lines[..done]))
    }

    invariant every batch: Lines {
      every start: Size {
        expected.carries_on(batch, start, old self, lines[..done], outcomes, self)
      }
    }

    spec was = self
    outcome = @step(line)
    prove every batch: Lines {
      every start: Size {
        expected.carries_on(
          batch,
          start,
          old self,
          lines[..done] + [line],
          outcomes + [outcome],
          self,
        )
      }
    } by {
      expected.one_more(batch, start, old self, lines[..done], outcomes, was, line, outcome, self)
    }

    prove lines[..done] + [line] == lines[..done + 1]
    outcomes.push(outcome)
  }

  outcomes
}

// The rest is only for claims.

fn parses(syntax: Syntax, line: [u8]) -> Bool {
  _ = syntax.call_in(line) catch _ { return false }
  true
}

pub fn attempted(syntax: Syntax, take hypervisor: Hypervisor, line: [u8]) -> (Outcome, Hypervisor) {
  claim never panics
  claim terminates

  var after = hypervisor
  outcome = attempt(syntax, edit after, line)
  (outcome, after)
}

// The state after attempting each line in turn, whatever happens.
pub spec fn replay(syntax: Syntax, start: Hypervisor, lines: [[u8]]) -> Hypervisor {
  last = lines.last() else return start
  attempted(syntax, replay(syntax, start, lines[..lines.size - 1]), last).1
}

pub spec fn is_error(outcome: Outcome) -> Bool { outcome is not :ok | :nothing_to_run | :skipped }

// Whether a run has stopped once its next entries have had these outcomes.
spec fn stops(run: Run, outcomes: [Outcome]) -> Bool {
  run.is_stopped or (run.mode is :stop_on_error and any outcome in outcomes { is_error(outcome) })
}
