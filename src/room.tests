// These check who is refused, and how. The scripts in test/ check that the estimate is enough.
import tasks
import server/attachments
import server/scenarios { Reply, count_files_containing, set_disk_fault, stored_rows }
import ./batch { Reports }
import ./scenes { finished, operator, try_upload, upload, with_server }

data Limit { bytes: Size }

Limit is Memory {
  fn limit(self) -> Size { @bytes }
}

// This has room for one batch of a short line, and no other, even once that one has finished.
with scenarios, Memory = Limit { bytes: 380_000 }

const refusal = `{"error":"server_full",`
  + `"message":"the server has no room for this batch, so try later or delete some batches"}`

fn is_refused(reply: Reply) -> Bool { reply.status() == 507 and reply.body == refusal }

test "uploads that arrive together aren't given the same room" {
  with_server(() => {
    clients = [operator("ann", "red"), operator("al", "red"), operator("bo", "blue")]
    replies = simulate(only: [], () => {
      tasks.map(clients, client => try_upload(client, "continue", "from-{client.name}"))
    })

    expect replies.count(reply => reply.status() == 201) == 1 and replies.count(is_refused) == 2
    expect stored_rows("batches").size == 1
    for at, client in clients {
      if is_refused(replies[at]) { expect count_files_containing("from-{client.name}") == 0 }
    }
  })
}

test "a batch holds its room through a restart, until it's deleted" {
  with_server(() => {
    (ann, bo) = (operator("ann", "red"), operator("bo", "blue").with_header("idempotency-key", "k"))
    path = upload(ann, "continue", "a")
    _ = finished(ann, path)
    scenarios.power_loss()
    scenarios.start([])
    expect is_refused(try_upload(bo, "continue", "refused line"))
    expect count_files_containing("refused line") == 0

    // The refusal didn't use up his key.
    expect ann.delete(path).status() == 204
    _ = finished(bo, upload(bo, "continue", "b"))
  })
}

test "a repeat, a reused key and an upload that's too large are answered as if there were room" {
  with_server(() => {
    ann = operator("ann", "red")
    with_key = ann.with_header("idempotency-key", "k")
    path = upload(with_key, "continue", "a")
    expect is_refused(try_upload(ann, "continue", "a"))
    expect upload(with_key, "continue", "a") == path
    expect try_upload(with_key, "continue", "b").text_at("error") == "key_reused"
    expect try_upload(ann, "continue", "\n".repeat(1_000_001)).status() == 413
  })
}

test "a team that's over its quota is told that, and not that the server is full"
    with Memory = Limit { bytes: 100 << 20 } {
  with_server(() => {
    ann = operator("ann", "red")
    too_much = "a".repeat(6 << 20)
    expect is_refused(try_upload(ann, "continue", too_much))

    set_disk_fault(:slow(1s))  // so that they stay unfinished
    _ = tasks.map_index(120, _ => try_upload(ann.with_timeout(10m), "continue", "a"))
    while try_upload(ann, "continue", "a").status() == 201 {}
    expect try_upload(ann, "continue", too_much).text_at("error") == "too_many_unfinished"
  })
}

test "memory that something else has filled is reported in the same way, but a full disk isn't" {
  with_server(() => {
    ann = operator("ann", "red")
    runtime.simulate_memory_shortage(true)
    expect is_refused(try_upload(ann, "continue", "refused line"))
    expect count_files_containing("refused line") == 0
    runtime.simulate_memory_shortage(false)

    set_disk_fault(:full)
    expect try_upload(ann, "continue", "a").text_at("error") == "full"
  })
}

test "the estimate is the one in README.md" {
  file = attachments.fake_file("\n".repeat(1_000_000))
  running = Batch {
    name: "",
    mode: :continue_on_error,
    uploaded_at: Moment.epoch(),
    upload: file,
    entries: 1_000_000,
  }

  done = Batch { ..running, stage: :finished(Reports { results: file, state: file }) }
  expect held_by(done) == 8192 + 4_000_000 + 7812
  expect held_by(running) == held_by(done) + 65_536 + 2_000_000 + 4_194_304
  expect wanted_by(2, uploads.lay_out("a\n", 100)) == (8192 + 4) + (65_536 + 4 + 512) + 4
}
