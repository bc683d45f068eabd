test "a team can't upload once it has 1 GiB of files, or 1,000 batches" {
  var state = State {}
  check_quota(state, "red", (1 << 30) - 1)
  expect check_quota(state, "red", 1 << 30) fails error.Error { status: 403, .. }

  batch = Batch {
    name: "",
    mode: :stop_on_error,
    stage: :too_large,
    uploaded_at: Moment.epoch(),
    upload: attachments.fake_file(),
  }

  for i in 0..1000 {
    check_quota(state, "red", 0)
    state.batches.insert(("red", "{i}"), Private("red", batch))
  }

  expect check_quota(state, "red", 0) fails error.Error { status: 403, .. }
  check_quota(state, "blue", 0)
}

test "a team can't upload while it has 100 unfinished batches" {
  var state = State {}
  batch = Batch {
    name: "",
    mode: :stop_on_error,
    uploaded_at: Moment.epoch(),
    upload: attachments.fake_file(),
  }

  for i in 0..100 {
    check_quota(state, "red", 0)
    state.batches.insert(("red", "{i}"), Private("red", batch))
  }

  expect check_quota(state, "red", 0) fails error.Error { status: 429, .. }
  check_quota(state, "blue", 0)
}
