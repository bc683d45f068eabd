// Scenes of operators looking into their batches, to find a failure and see why it happened.
import server/scenarios { set_disk_fault }
import ./main
import ./scenes { finished, operator, run_batch, sample, three_turns, try_upload, upload, wide }

with scenarios

fn with_server(scene: fn()) { scenarios.run(main.main, settings: scenes.settings, scene) }

test "every summary has its own batch's first failure" {
  with_server(() => {
    ann = operator("ann", "red")
    with_key = ann.with_header("idempotency-key", "k")
    expect try_upload(with_key, "continue", sample).json_at("first_failure") == "null"
    (path, good) = (run_batch(with_key, sample), run_batch(ann, "create_disk d 1"))
    expect ann.get(path).int_at("first_failure") == 5
    expect ann.get(good).json_at("first_failure") == "null"
    expect ann.get("{path}/entries").int_at("batch.first_failure") == 5
    expect try_upload(with_key, "continue", sample).int_at("first_failure") == 5

    comparison = ann.get("{path}/compare/{good.trim_prefix("/batches/")}")
    expect comparison.int_at("left.first_failure") == 5
    expect comparison.json_at("right.first_failure") == "null"

    scenarios.kill()
    scenarios.start([])
    list = ann.get("/batches")
    expect list.json_at("batches.0.first_failure") == "null"
    expect list.int_at("batches.1.first_failure") == 5
  })
}

test "the first failure is null until its turn has been run, and later ones don't move it" {
  with_server(() => {
    ann = operator("ann", "red")
    set_disk_fault(:slow(1s))
    path = upload(ann, each("continue", "stop_on_error"), three_turns() + wide("x").repeat(3))
    stream = ann.stream("{path}/events")
    var seen = List<(Int, Text)>()
    while seen.size < 5 {
      _ = stream.next(1m)
      summary = ann.get(path)
      seen.push((summary.int_at("done"), summary.json_at("first_failure")))
    }

    expect seen == [(0, "null"), (2, "null"), (4, "4"), (6, "4"), (8, "4")]
  })
}
