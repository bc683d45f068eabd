// What the brief says a whole batch gives, for claims to compare with. Nothing here runs.
import ./calls { Syntax, reading }
import ./hypervisor { Hypervisor }
import ./outcomes { Outcome }
import ./runner { Mode, Run, attempted, is_error, replay }

pub type Lines = List<List<u8>>

// The state after attempting a batch's first `count` entries.
spec fn state_after(syntax: Syntax, lines: Lines, count: Int) -> Hypervisor {
  replay(syntax, Hypervisor(), lines[..count.clamp(0, lines.size)])
}

// What the entry at this index gives if it's attempted.
spec fn attempt_of(syntax: Syntax, lines: Lines, at: Int) -> Outcome {
  attempted(syntax, state_after(syntax, lines, at), lines.get(at) else []).0
}

// The index of the entry that stops the batch, or its size if none does.
spec fn stop_at(mode: Mode, syntax: Syntax, lines: Lines) -> Int {
  claim 0 <= result <= lines.size

  if mode is :continue_on_error { return lines.size }
  range_list(0, lines.size).find_where(at => is_error(attempt_of(syntax, lines, at)))
    else lines.size
}

// Under stop-on-error, every entry after the first failure is skipped. Any other is attempted.
pub spec fn outcomes(mode: Mode, syntax: Syntax, lines: Lines) -> List<Outcome> {
  claim result.size == lines.size

  range_list(0, lines.size).map(at => {
    if at > stop_at(mode, syntax, lines) { Outcome.skipped } else { attempt_of(syntax, lines, at) }
  })
}

// Whether this is the run of a batch that has had `done` of its entries. Once it has stopped, its
// state is that of the entries before the failure.
pub spec fn is_run(run: Run, mode: Mode, syntax: Syntax, lines: Lines, done: Int) -> Bool {
  stop = stop_at(mode, syntax, lines)
  run.mode == mode
    and run.syntax == syntax
    and run.is_stopped == (stop < done)
    and identical(run.hypervisor, state_after(syntax, lines, min(done, stop)))
}

// If `was` had run the batch's first `start` entries, and `part` is the lines that come next, then
// `given` is their outcomes and `now` has run them too.
pub spec fn carries_on(
  lines: Lines,
  start: Int,
  was: Run,
  part: [[u8]],
  given: [Outcome],
  now: Run,
) -> Bool {
  end = start + part.size
  if 0 <= start
      and end <= lines.size
      and part == lines[start..end]
      and is_run(was, was.mode, was.syntax, lines, start) {
    given == outcomes(was.mode, was.syntax, lines)[start..end]
      and is_run(now, was.mode, was.syntax, lines, end)
  } else {
    true
  }
}

spec fn is_step(was: Run, line: [u8], outcome: Outcome, now: Run) -> Bool {
  now.mode == was.mode
    and now.syntax == was.syntax
    and if was.is_stopped {
      outcome is :skipped and identical(now, was)
    } else {
      identical((outcome, now.hypervisor), attempted(was.syntax, was.hypervisor, line))
        and now.is_stopped == (was.mode is :stop_on_error and is_error(outcome))
        and (outcome is :ok or identical(now.hypervisor, was.hypervisor))
    }
}

proof fn step_is_right(lines: Lines, at: Int, was: Run, outcome: Outcome, now: Run) {
  require 0 <= at < lines.size,
    is_run(was, was.mode, was.syntax, lines, at),
    is_step(was, lines[at], outcome, now)

  claim outcome == outcomes(was.mode, was.syntax, lines)[at]
    and is_run(now, was.mode, was.syntax, lines, at + 1)

  prove lines[..at + 1][..at] == lines[..at]

  // Without these two, the proof is found only by a long search.
  prove range_list(0, lines.size)[at] == at

  stops_at_first_error(was.syntax, lines, at)
}

pub proof fn one_more(
  lines: Lines,
  start: Int,
  first: Run,
  part: [[u8]],
  given: [Outcome],
  was: Run,
  line: [u8],
  outcome: Outcome,
  now: Run,
) {
  require carries_on(lines, start, first, part, given, was), is_step(was, line, outcome, now)

  claim carries_on(lines, start, first, part + [line], given + [outcome], now)

  at = start + part.size
  if 0 <= start
      and at < lines.size
      and part + [line] == lines[start..at + 1]
      and is_run(first, first.mode, first.syntax, lines, start) {
    step_is_right(lines, at, was, outcome, now)
  }
}

// A batch's run after `count` entries is the final run of a batch of just those lines.
pub proof fn later_lines_dont_matter(run: Run, lines: Lines, count: Int) {
  require 0 <= count <= lines.size

  claim is_run(run, run.mode, run.syntax, lines, count)
    == is_run(run, run.mode, run.syntax, lines[..count], count)

  prove every at in 0..=count { lines[..count][..at] == lines[..at] }
  prove every at in 0..count {
    attempt_of(run.syntax, lines[..count], at) == attempt_of(run.syntax, lines, at)
  }

  prove stop_at(run.mode, run.syntax, lines[..count])
    == min(stop_at(run.mode, run.syntax, lines), count)
}

// Two batches whose lines mean the same, as they do with and without their comments, give the same.
pub proof fn only_meaning_matters(run: Run, lines: Lines, others: Lines) {
  require lines.size == others.size
  require every at, line in lines { reading(line, run.syntax) == reading(others[at], run.syntax) }

  claim outcomes(run.mode, run.syntax, lines) == outcomes(run.mode, run.syntax, others)
  claim is_run(run, run.mode, run.syntax, lines, lines.size)
    == is_run(run, run.mode, run.syntax, others, others.size)

  prove every count in 0..=lines.size {
    identical(state_after(run.syntax, lines, count), state_after(run.syntax, others, count))
  } by {
    same_states(run.syntax, lines, others, 0, 0, count)
  }

  prove every at in 0..lines.size {
    attempt_of(run.syntax, lines, at) == attempt_of(run.syntax, others, at)
  }
}

// From equal states, `count` lines that mean the same lead to equal states.
proof fn same_states(
  syntax: Syntax,
  lines: Lines,
  others: Lines,
  start: Int,
  other_start: Int,
  count: Int,
) {
  require 0 <= start <= start + count <= lines.size,
    0 <= other_start <= other_start + count <= others.size
  require identical(state_after(syntax, lines, start), state_after(syntax, others, other_start))
  require every at in 0..count {
    reading(lines[start + at], syntax) == reading(others[other_start + at], syntax)
  }

  claim identical(
    state_after(syntax, lines, start + count),
    state_after(syntax, others, other_start + count),
  )

  if count > 0 {
    same_states(syntax, lines, others, start, other_start, count - 1)
    prove lines[..start + count][..start + count - 1] == lines[..start + count - 1]
    prove others[..other_start + count][..other_start + count - 1]
      == others[..other_start + count - 1]
  }
}

// Adding a line with nothing to run, at any index, changes no other outcome and not the final run.
pub proof fn idle_line_changes_nothing(run: Run, lines: Lines, longer: Lines, added: Int) {
  require 0 <= added <= lines.size, longer.size == lines.size + 1
  require longer[..added] == lines[..added], longer[added + 1..] == lines[added..]
  require reading(longer[added], run.syntax) == :nothing

  claim every at, outcome in outcomes(run.mode, run.syntax, lines) {
    outcomes(run.mode, run.syntax, longer)[moved(at, added)] == outcome
  }

  claim is_run(run, run.mode, run.syntax, longer, longer.size)
    == is_run(run, run.mode, run.syntax, lines, lines.size)

  syntax = run.syntax
  prove every at in 0..=added { longer[..at] == lines[..at] }
  prove longer[..added + 1][..added] == longer[..added]
  prove every at in added..=lines.size {
    identical(state_after(syntax, longer, at + 1), state_after(syntax, lines, at))
  } by {
    same_states(syntax, longer, lines, added + 1, added, at - added)
  }

  prove every at in 0..lines.size {
    attempt_of(syntax, longer, moved(at, added)) == attempt_of(syntax, lines, at)
  }

  stop_moves(run.mode, syntax, lines, longer, added)
}

// Where the entry at this index is, once a line has been put in at `added`.
spec fn moved(at: Int, added: Int) -> Int {
  if at < added { at } else { at + 1 }
}

proof fn stop_moves(mode: Mode, syntax: Syntax, lines: Lines, longer: Lines, added: Int) {
  require 0 <= added <= lines.size, longer.size == lines.size + 1
  require not is_error(attempt_of(syntax, longer, added))
  require every at in 0..lines.size {
    attempt_of(syntax, longer, moved(at, added)) == attempt_of(syntax, lines, at)
  }

  claim stop_at(mode, syntax, longer) == moved(stop_at(mode, syntax, lines), added)

  if mode is :stop_on_error {
    (stop, later) = (stop_at(mode, syntax, lines), stop_at(mode, syntax, longer))
    back = if later < added { later } else { later - 1 }
    stops_at_first_error(syntax, lines, back)
    stops_at_first_error(syntax, longer, moved(stop, added))
    prove later != added and moved(back, added) == later
  }
}

proof fn stops_at_first_error(syntax: Syntax, lines: Lines, at: Int) {
  spec stop = stop_at(:stop_on_error, syntax, lines)
  claim stop == lines.size or is_error(attempt_of(syntax, lines, stop))
  claim if 0 <= at < stop { not is_error(attempt_of(syntax, lines, at)) }

  if 0 <= at < stop { prove range_list(0, lines.size)[at] == at }
}
