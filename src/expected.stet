// What the brief says a whole batch gives, for claims to compare with. Nothing here runs.
import ./calls { Syntax }
import ./hypervisor { Hypervisor }
import ./outcomes { Outcome }
import ./runner { Mode, Run, attempted, is_error, replay }

pub type Lines = List<List<u8>>

// The state after attempting a batch's first `count` entries.
spec fn state_after(syntax: Syntax, lines: Lines, count: Int) -> Hypervisor {
  replay(syntax, Hypervisor(), lines[..count.clamp(0, lines.size)])
}

// What the entry at this index gives if it's attempted.
spec fn attempt_of(syntax: Syntax, lines: Lines, at: Int) -> Outcome {
  attempted(syntax, state_after(syntax, lines, at), lines.get(at) else []).0
}

// The index of the entry that stops the batch, or its size if none does.
spec fn stop_at(mode: Mode, syntax: Syntax, lines: Lines) -> Int {
  claim 0 <= result <= lines.size

  if mode is :continue_on_error { return lines.size }
  range_list(0, lines.size).find_where(at => is_error(attempt_of(syntax, lines, at)))
    else lines.size
}

// Under stop-on-error, every entry after the first failure is skipped. Any other is attempted.
pub spec fn outcomes(mode: Mode, syntax: Syntax, lines: Lines) -> List<Outcome> {
  claim result.size == lines.size

  range_list(0, lines.size).map(at => {
    if at > stop_at(mode, syntax, lines) { Outcome.skipped } else { attempt_of(syntax, lines, at) }
  })
}

// Whether this is the run of a batch that has had `done` of its entries. Once it has stopped, its
// state is that of the entries before the failure.
pub spec fn is_run(run: Run, mode: Mode, syntax: Syntax, lines: Lines, done: Int) -> Bool {
  stop = stop_at(mode, syntax, lines)
  run.mode == mode
    and run.syntax == syntax
    and run.is_stopped == (stop < done)
    and identical(run.hypervisor, state_after(syntax, lines, min(done, stop)))
}

// If `was` had run the batch's first `start` entries, and `part` is the lines that come next, then
// `given` is their outcomes and `now` has run them too.
pub spec fn carries_on(
  lines: Lines,
  start: Int,
  was: Run,
  part: [[u8]],
  given: [Outcome],
  now: Run,
) -> Bool {
  end = start + part.size
  if 0 <= start
      and end <= lines.size
      and part == lines[start..end]
      and is_run(was, was.mode, was.syntax, lines, start) {
    given == outcomes(was.mode, was.syntax, lines)[start..end]
      and is_run(now, was.mode, was.syntax, lines, end)
  } else {
    true
  }
}

spec fn is_step(was: Run, line: [u8], outcome: Outcome, now: Run) -> Bool {
  now.mode == was.mode
    and now.syntax == was.syntax
    and if was.is_stopped {
      outcome is :skipped and identical(now, was)
    } else {
      identical((outcome, now.hypervisor), attempted(was.syntax, was.hypervisor, line))
        and now.is_stopped == (was.mode is :stop_on_error and is_error(outcome))
        and (outcome is :ok or identical(now.hypervisor, was.hypervisor))
    }
}

proof fn step_is_right(lines: Lines, at: Int, was: Run, outcome: Outcome, now: Run) {
  require 0 <= at < lines.size,
    is_run(was, was.mode, was.syntax, lines, at),
    is_step(was, lines[at], outcome, now)

  claim outcome == outcomes(was.mode, was.syntax, lines)[at]
    and is_run(now, was.mode, was.syntax, lines, at + 1)

  prove lines[..at + 1][..at] == lines[..at]
}

pub proof fn one_more(
  lines: Lines,
  start: Int,
  first: Run,
  part: [[u8]],
  given: [Outcome],
  was: Run,
  line: [u8],
  outcome: Outcome,
  now: Run,
) {
  require carries_on(lines, start, first, part, given, was), is_step(was, line, outcome, now)

  claim carries_on(lines, start, first, part + [line], given + [outcome], now)

  at = start + part.size
  if 0 <= start
      and at < lines.size
      and part + [line] == lines[start..at + 1]
      and is_run(first, first.mode, first.syntax, lines, start) {
    step_is_right(lines, at, was, outcome, now)
  }
}

// A batch's run after `count` entries is the final run of a batch of just those lines.
pub proof fn later_lines_dont_matter(run: Run, lines: Lines, count: Int) {
  require 0 <= count <= lines.size

  claim is_run(run, run.mode, run.syntax, lines, count)
    == is_run(run, run.mode, run.syntax, lines[..count], count)

  prove every at in 0..=count { lines[..count][..at] == lines[..at] }
  prove every at in 0..count {
    attempt_of(run.syntax, lines[..count], at) == attempt_of(run.syntax, lines, at)
  }

  prove stop_at(run.mode, run.syntax, lines[..count])
    == min(stop_at(run.mode, run.syntax, lines), count)
}
