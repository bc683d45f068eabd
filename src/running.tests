// Scenes of batches being run, on a simulated network, disk and clock.
import tasks
import server/scenarios { Reply, becomes_true, set_disk_fault, stored_rows, wait }
import ./inventory
import ./outcomes
import ./runner { Run }
import ./scenes { finished, operator, three_turns, upload, wide, with_server }
import ./calls

with scenarios

fn tally(summary: Reply) -> List<Int> {
  ["ok", "failed", "skipped"].map(name => summary.int_at("tally.{name}"))
}

test "a batch keeps its state and its stop from one turn to the next" {
  with_server(() => {
    ann = operator("ann", "red")
    expect tally(finished(ann, upload(ann, "continue", three_turns()))) == [4, 1, 0]
    expect tally(finished(ann, upload(ann, "stop_on_error", three_turns()))) == [3, 1, 1]
  })
}

const stopped_results = "1\t0\tok\tDone\n2\t0\tok\tDone\n3\t0\tok\tDone\n"
  + "4\t5\twrong_state\tThe machine is running\n5\t1\tskipped\tAn earlier entry failed\n"

const stopped_state = `{"used_memory_mib":64,`
  + `"machines":[{"name":"a","memory_mib":64,"running":true,"snapshots":[]}],`
  + `"disks":[{"name":"d","size_gib":1}]}`
  + "\n"

// This runs many times, with a crash, a power loss, a full disk or a failed sync at each write.
test "whatever fails, an accepted batch is run, and each entry is applied once" {
  with_server(() => {
    ann = operator("ann", "red")
    with_key = ann.with_header("idempotency-key", "k")
    reply = simulate(() => {
      sent = scenes.try_upload(with_key, "stop_on_error", three_turns())
      wait(2s)
      sent
    })

    if reply.end is :status(201) { _ = finished(ann, "/batches/{reply.text_at("id")}") }
    path = upload(with_key, "stop_on_error", three_turns())
    expect tally(finished(ann, path)) == [3, 1, 1]
    expect ann.get("{path}/results").body == stopped_results
    expect ann.get("{path}/state").body == stopped_state
    expect ann.get("/batches").int_at("batches.size") == 1
  })
}

// With so few lines, many calls succeed, and each depends on those before it.
table Step | line: Str {
  create   | "create_machine a 64"
  start    | "start_machine a"
  snapshot | "take_snapshot a s"
  resize   | "set_memory a 32"
  restore  | "restore_snapshot a s"
  blank    | ""
  comment  | "# create_disk d 1"
  unparsed | "nonsense"
}

type Steps = List<Step> where it.size <= 8

// The proofs cover each step. This covers the code that joins them, from the request to the files.
test "the server's two files are those of one run in memory, wherever the power fails" (
  steps: Steps,
  stops_on_error: Bool,
  tenths_before_loss: u8,
) {
  lines = ["create_machine a 128"].list() + steps.map(step => step.line)
  var run =
    Run(if stops_on_error { :stop_on_error } else { :continue_on_error }, calls.newest_syntax)
  results = outcomes.result_lines(1, run.advance(lines.map(line => line.bytes)))

  with_server(() => {
    ann = operator("ann", "red")
    set_disk_fault(:slow(100ms))
    path = upload(
      ann,
      if stops_on_error { "stop_on_error" } else { "continue" },
      lines.map(wide).join(""),
    )
    wait(100ms * (tenths_before_loss % 12))
    scenarios.power_loss()
    scenarios.start([])

    _ = finished(ann, path)
    expect ann.get("{path}/results").body == results
    expect ann.get("{path}/state").body == inventory.state_file(run.hypervisor)
  })
}

test "batches that run at the same time each have their own hypervisor" {
  with_server(() => {
    clients = [operator("ann", "red"), operator("al", "red"), operator("bo", "blue")]
    paths = simulate(only: [], () => {
      uploaded = tasks.map(clients, client => upload(client, "stop_on_error", three_turns()))
      wait(2s)
      uploaded
    })

    for at, client in clients {
      _ = finished(client, paths[at])
      expect client.get("{paths[at]}/results").body == stopped_results
      expect client.get("{paths[at]}/state").body == stopped_state
    }
  })
}

test "every line is an entry, however long it is and however the file ends" {
  with_server(() => {
    ann = operator("ann", "red")
    cases: List<(Text, Int, Int)> = [
      ("", 0, 0),
      ("\n", 1, 1),
      ("a", 1, 0),
      ("a\r\n\r\nb\r\n", 3, 1),
      ("{"a".repeat(200_000)}\nb", 2, 0),
      ("{"a".repeat(65_534)}\n\n\n", 3, 2),
      ("{"a".repeat(65_535)}\n", 1, 0),
      ("{"a".repeat(65_536)}\n\n", 2, 1),
    ]
    for (contents, entries, blank) in cases {
      path = upload(ann, "continue", contents)
      summary = finished(ann, path)
      expect ann.get("{path}/results").body.count("\n") == entries
      expect summary.int_at("entries") == entries and tally(summary) == [blank, entries - blank, 0]
    }
  })
}

test "a batch of over a million entries is refused" {
  with_server(() => {
    ann = operator("ann", "red")
    refusal = scenes.try_upload(ann, "continue", "\n".repeat(1_000_001))
    expect refusal.status() == 413 and refusal.text_at("error") == "too_many_entries"
    expect ann.get("/batches").int_at("batches.size") == 0
  })
}

test "a batch waits out a full disk" {
  with_server(() => {
    ann = operator("ann", "red")
    set_disk_fault(:slow(1s))
    path = upload(ann, "continue", three_turns())
    set_disk_fault(:full)
    wait(1m)
    expect ann.get(path).text_at("stage") != "finished"
    expect ann.get("{path}/results").text_at("error") == "not_finished"
    set_disk_fault(:ok)
    expect tally(finished(ann, path)) == [4, 1, 0]
  })
}

test "a batch that's deleted while it runs leaves nothing behind" {
  with_server(() => {
    ann = operator("ann", "red")
    simulate(only: [], () => {
      path = upload(ann, "continue", three_turns())
      wait(each(0ms, 20ms, 50ms))
      expect ann.delete(path).status() == 204
      wait(5s)
    })

    expect ["batches", "runs", "inputs", "pieces"].all(name => stored_rows(name).is_empty())
    expect becomes_true(1m, () => scenarios.count_files_containing("create_disk d 1") == 0)
  })
}

test "a batch can be deleted at any stage, and is then left alone" {
  with_server(() => {
    (ann, since) = (operator("ann", "red"), scenarios.checkpoint())
    set_disk_fault(:slow(100ms))
    for tenths in 0..20 {
      path = upload(ann, "continue", three_turns())
      wait(100ms * tenths)
      expect ann.delete(path).status() == 204
    }

    expect becomes_true(1m, () => scenarios.count_files_containing("wrong_state\t") == 0)
    expect ["batches", "runs", "inputs", "pieces"].all(name => stored_rows(name).is_empty())

    // Nothing goes on trying to run them.
    wait(1m)
    later = scenarios.checkpoint()
    expect scenarios.consistently(1m, () => not later.was_logged("tried again"))
  })
}

test "one team's many long batches don't hold up another's" {
  with_server(() => {
    (ann, bo) = (operator("ann", "red"), operator("bo", "blue"))
    set_disk_fault(:slow(100ms))  // Otherwise a turn takes almost no simulated time.
    long = wide("nonsense").repeat(20)
    paths = tasks.map_index(24, _ => upload(ann, "continue", long))
    expect tally(finished(bo, upload(bo, "continue", long))) == [0, 20, 0]

    // If batches took turns, and not teams, Ann's would all be as far along as Bo's.
    expect paths.sum(path => ann.get(path).int_at("done")) < 24 * 20 / 2
  })
}

test "a team's short batch doesn't wait for its own long one" {
  with_server(() => {
    ann = operator("ann", "red")
    set_disk_fault(:slow(100ms))
    long = upload(ann, "continue", wide("nonsense").repeat(60))
    _ = finished(ann, upload(ann, "continue", "nonsense"))
    expect ann.get(long).int_at("done") < 30
  })
}
