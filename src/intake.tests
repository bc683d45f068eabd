import ./batch { Reports, Stage }

fn add_sample(edit state: State, stage: Stage, upload: File) {
  batch = Batch {
    name: "",
    mode: :stop_on_error,
    uploaded_at: Moment.epoch(),
    upload,
    entries: 0,
    stage,
  }

  state.batches.insert(("red", "{state.batches.size()}"), Private("red", batch))
}

fn check_team(state: State, team: Str, bytes_used: Int = 0) {
  check_quota(state, access.worker_for(team), bytes_used)
}

test "a team can't upload once it has 1 GiB of files, or 1,000 batches" {
  var state = State {}
  check_team(state, "red", (1 << 30) - 1)
  expect check_team(state, "red", 1 << 30) fails error.Error { status: 403, .. }

  file = attachments.fake_file()
  for _ in 0..1000 {
    check_team(state, "red")
    add_sample(edit state, :finished(Reports { results: file, state: file }), file)
  }

  expect check_team(state, "red") fails error.Error { status: 403, .. }
  check_team(state, "blue")
}

test "a team can't upload while it has 100 unfinished batches, or 256 MiB of them" {
  var state = State {}
  (count, size) = each((100, 0), (64, 4 << 20))
  file = attachments.fake_file("a".repeat(size))
  for _ in 0..count {
    check_team(state, "red")
    add_sample(edit state, :running, file)
  }

  expect check_team(state, "red") fails error.Error { status: 429, .. }
  check_team(state, "blue")
}
