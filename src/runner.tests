fn run_all(mode: Mode, lines: [Str]) -> (List<Outcome>, Hypervisor) {
  var run = Run(mode, calls.newest_syntax)
  outcomes = run.advance(lines.map(line => line.bytes))
  (outcomes, run.hypervisor)
}

const mixed: List<Str> = ["create_machine a 64", "start_machine b", "nonsense", "start_machine a"]

test "stop-on-error skips all that follows a failure, even a line that doesn't parse" {
  (outcomes, hypervisor) = run_all(:stop_on_error, mixed)
  expect outcomes == [:ok, :refused(:no_such_machine), :skipped, :skipped]
  expect hypervisor.machines.keys() == ["a"] and hypervisor.used_mib == 0
}

test "a parse error stops a batch too" {
  (outcomes, hypervisor) = run_all(:stop_on_error, ["create_machine a 64 x", "create_disk d 1"])
  expect outcomes == [:parse_error(:too_many_arguments), :skipped]
  expect hypervisor == Hypervisor()
}

test "continue attempts every entry" {
  (outcomes, hypervisor) = run_all(:continue_on_error, mixed)
  expect outcomes == [:ok, :refused(:no_such_machine), :parse_error(:unknown_call), :ok]
  expect hypervisor.used_mib == 64
}

test "a line with nothing to run is ok, unless its batch has already stopped" {
  lines: List<Str> = ["", "# a note", "start_machine a", "", "# a note"]
  start: List<Outcome> = [:nothing_to_run, :nothing_to_run, :refused(:no_such_machine)]
  expect run_all(:continue_on_error, lines).0 == start + [:nothing_to_run, :nothing_to_run]
  expect run_all(:stop_on_error, lines).0 == start + [:skipped, :skipped]
}

// With so few lines to choose from, many of a generated batch's calls succeed.
table Sample | line: Str {
  create_a   | "create_machine a 600000"
  create_b   | "create_machine b 600000"
  start_a    | "start_machine a"
  start_b    | "start_machine b"
  stop_a     | "stop_machine a"
  shrink_a   | "set_memory a 16"
  delete_a   | "delete_machine a"
  create_d   | "create_disk d 1"
  attach_d   | "attach_disk a d"
  detach_d   | "detach_disk a d"
  snapshot   | "take_snapshot a s"
  restore    | "restore_snapshot a s"
  malformed  | "create_machine c 64 oops"
  comment    | "# delete_machine a"
}

test "the entries that succeeded reach the same state by themselves" (
  mode: Mode,
  samples: List<Sample>,
) {
  lines = samples.map(sample => sample.line)
  (outcomes, hypervisor) = run_all(mode, lines)
  var good = List<Str>()
  for at, outcome in outcomes {
    if outcome is :ok { good.push(lines[at]) }
  }

  (replayed, expected) = run_all(:stop_on_error, good)
  expect replayed.all(outcome => outcome is :ok) and hypervisor == expected
}

test "it makes no difference where a batch is cut into pieces" (
  mode: Mode,
  first: List<Sample>,
  second: List<Sample>,
) {
  var run = Run(mode, calls.newest_syntax)
  early = run.advance(first.map(sample => sample.line.bytes))
  late = run.advance(second.map(sample => sample.line.bytes))
  expect (early + late, run.hypervisor)
    == run_all(mode, (first + second).map(sample => sample.line))
}

test "adding comments and blank lines changes no call's outcome, and not the final state" (
  mode: Mode,
  samples: List<(Sample, u8)>,
) {
  above: List<List<Str>> = [
    [],
    [""],
    [" \t\r", "# create_machine a 16"],
    ["\u{FEFF}#stop_machine a"],
  ]
  behind: List<Str> = ["", " #", "\t# a 64\r", "  #\rdelete_machine a", "\r # a"]
  var lines = List<Text>(), places = List<Int>()
  for (sample, choice) in samples {
    for line in above[choice % 4] { lines.push(line) }
    places.push(lines.size)
    lines.push(sample.line + behind[choice / 4 % behind.size])
  }

  (outcomes, hypervisor) = run_all(mode, lines.map(line => line[..]))
  expect (places.map(at => outcomes[at]), hypervisor)
    == run_all(mode, samples.map(((sample, _)) => sample.line))
}
