test "a line is about each name in its call, and about nothing else" {
  (line, names) = each(
    ("create_machine m 64", "m"),
    ("delete_machine m", "m"),
    ("start_machine m", "m"),
    ("stop_machine m", "m"),
    ("set_memory m 64", "m"),
    ("create_disk d 64", "d"),
    ("delete_disk d", "d"),
    ("attach_disk m d", "m d"),
    ("detach_disk m d", "m d"),
    ("take_snapshot m s", "m s"),
    ("restore_snapshot m s", "m s"),
    ("delete_snapshot m s", "m s"),
    ("start_machine 64", "64"),
    ("start_machine mm", ""),
    ("start_machine m d", ""),
    ("start_machine m # d", "m"),
    ("# start_machine m", ""),
  )
  tried = ["m", "d", "s", "M", "64", line.cut(' ').0]
  expect tried.filter(name => is_about(calls.newest_syntax, line, name)).join(" ") == names
}

test "following next gives every match once, in order" (matches: List<Bool>) {
  limit = each(1, 2, 3, 1000)
  all = List.filled_by(matches.size, at => at + 1).filter(number => matches[number - 1])
  var seen = List<Int>(), after: Size = 0
  loop {
    page = page_of(matches, after, limit)
    expect page.matching == all.size and page.numbers.size == min(limit, all.size - seen.size)
    seen.extend(page.numbers)
    after = Size(page.next else break)
    expect seen.size < all.size
  }

  expect seen == all
}
