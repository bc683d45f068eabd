test "entries differ if their messages do, or if only one batch has them" {
  left: List<Outcome> = [:ok, :refused(:no_such_disk), :ok, :ok]
  right: List<Outcome> = [:ok, :refused(:no_such_machine), :ok, :skipped, :skipped]
  (total, all) = find_differences(left, right, Wanted {})
  expect total == 3 and all.map(difference => difference.entry) == [2, 4, 5]
  expect all[2] == Difference { entry: 5, left: none, right: Entry(5, :skipped) }
  expect find_differences(left, right, Wanted { after: 2, limit: 1 }) == (3, [all[1]])
}

test "there are no differences exactly if the outcomes are the same" (
  left: List<Outcome>,
  right: List<Outcome>,
) {
  expect find_differences(left, left, Wanted {}).0 == 0
  expect (find_differences(left, right, Wanted {}).0 == 0) == (left == right)
}
