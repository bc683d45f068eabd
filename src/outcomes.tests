test "a result line has the entry's number, its status code, its status and a message" {
  expect result_lines(9, [:ok, :refused(:no_such_disk), :parse_error(:blank_line), :skipped])
    == "9\t0\tok\tDone\n"
      + "10\t3\tnot_found\tThere is no such disk\n"
      + "11\t2\tparse_error\tThe line is blank\n"
      + "12\t1\tskipped\tAn earlier entry failed\n"
}

expect result_lines(1, [:nothing_to_run]) == "1\t0\tok\tNothing to run\n"

test "each kind of refusal has the code that the README gives" {
  codes = Refusal.all.map(refusal => Outcome.refused(refusal).status().code)
  expect codes == [3, 3, 3, 4, 4, 4, 5, 5, 5, 5, 5, 6, 6, 6, 6]
}

test "there's a line of four columns for each outcome, in order" (outcomes: List<Outcome>) {
  text = result_lines(1, outcomes)
  lines = text.lines()
  expect lines.size == outcomes.size
  for at, line in lines {
    expect line.starts_with("{at + 1}\t") and line.count("\t") == 3
  }
}
