test "entries differ if their messages do, or if only one batch has them" {
  left: List<Outcome> = [:ok, :refused(:no_such_disk), :ok, :ok]
  right: List<Outcome> = [:ok, :refused(:no_such_machine), :ok, :skipped, :skipped]
  expect find_differences(left, right, EntryRange {}) == (3, [2, 4, 5])
  expect find_differences(left, right, EntryRange { after: 2, limit: 1 }) == (3, [4])
}

test "there are no differences exactly if the outcomes are the same" (
  left: List<Outcome>,
  right: List<Outcome>,
) {
  expect find_differences(left, left, EntryRange {}).0 == 0
  expect (find_differences(left, right, EntryRange {}).0 == 0) == (left == right)
}
