// Teams looking into their batches at the same time. test/looks.stet has real loads.
import json
import sim
import tasks
import server/scenarios
import ./main
import ./scenes { operator, run_batch, sample, wide }

fn with_server(scene: fn()) { scenarios.run(main.main, settings: scenes.settings, scene) }

// Each kind of look into a batch.
fn looks_at(path: Str) -> List<Text> {
  id = path.trim_prefix("/batches/")
  [
    "{path}/entries?about=web",
    "{path}/state?after=4",
    "{path}/compare/{id}",
    "/ui{path}",
    "/ui{path}/state?before=5",
  ]
}

test "a team's many looks are answered or told to try again, and another team's are answered"
    with scenarios {
  with_server(() => {
    red = [operator("ann", "red"), operator("al", "red")]
    bo = operator("bo", "blue")
    (looks, others) = (looks_at(run_batch(red[0], sample)), looks_at(run_batch(bo, sample)))
    answers = looks.map(path => red[0].get(path).body)
    (replies, _) = tasks.all(
      () => tasks.map_index(60, max_tasks: 60, at => red[at % 2].get(looks[at % looks.size])),
      () => {
        expect tasks.map(others, path => bo.get(path).status()).all(status => status == 200)
      },
    )

    expect 32 <= replies.count(reply => reply.status() == 200) < 60
    for at, reply in replies {
      if reply.body == answers[at % looks.size] { continue }
      expect reply.status() == 429
        and reply.header("retry-after") == "1"
        and reply.contains("try again")
    }

    expect red[0].get(looks[0]).body == answers[0]
  })
}

test "a look into a batch that's deleted meanwhile gets its answer, or 404 by its next try"
    with scenarios {
  with_server(() => {
    ann = operator("ann", "red")
    for kind in 0..5 {
      path = run_batch(ann, sample.lines().map(wide).join(""))
      look = looks_at(path)[kind]
      answer = ann.get(look).body
      (replies, _) = tasks.all(
        () => tasks.map_index(10, max_tasks: 10, _ => ann.get(look)),
        () => { expect ann.delete(path).status() == 204 },
      )

      // The one that's under way may find that its file has gone.
      others = replies.filter(reply => reply.body != answer and reply.status() != 404)
      expect others.size <= 1
      expect others.all(reply => reply.status() == 503 and reply.header("retry-after") == "1")
      expect ann.get(look).status() == 404
    }
  })
}

// Makes the only batch's upload hang when it's read, which stands for calls that are slow to run.
fn stall_upload() {
  [stored] = scenarios.stored_rows("batches") else panic("there's one batch")
  blob = json.parse(stored.value).at("row").at("upload").at("blob").at("blob$").text()
  scenarios.set_disk_fault(:stalled("data/blobs/{blob}"))
}

test "no other look waits for earlier states, however many a teammate has asked for"
    with scenarios {
  with_server(() => {
    (ann, al) = (operator("ann", "red"), operator("al", "red"))
    slow = run_batch(ann, sample)
    state = each("{slow}/state?after=4", "/ui{slow}/state?before=5")
    (answer, asked) = (ann.get(state).body, each(1, 40))
    stall_upload()
    others = looks_at(run_batch(al, sample)).filter(path => not path.contains("/state?"))
    (replies, _) = tasks.all(
      () => tasks.map_index(asked, max_tasks: asked, _ => ann.get(state)),
      () => {
        scenarios.wait(1s)
        for path in others { expect al.with_timeout(2s).get(path).end is :status(200) }
        scenarios.set_disk_fault(:ok)
      },
    )

    expect replies.count(reply => reply.body == answer) == min(asked, 32)
    expect replies.count(reply => reply.status() == 429) == max(asked - 32, 0)
  })
}

// Starts a look for each of these teams, in order, and returns the second at which each one ended.
// It's none if the look was told to try again.
fn seconds_taken(teams: [Str], at_once: Int, each_takes: Duration) -> List<Int?> {
  sim.set_max_delay(0ms)
  start = Clock.monotonic()
  tasks.map_index(teams.size, max_tasks: teams.size, at => {
    _ = tasks.sleep(1ms * at)
    in_line(teams[at], at_once, () => {
      _ = tasks.sleep(each_takes)
    }) catch error.Error { status: 429, .. } {
      return none
    }

    some((Clock.monotonic() - start).seconds())
  })
}

test "a team's looks go one at a time, and another team's doesn't wait for them" {
  expect seconds_taken(["red", "red", "red", "red", "blue"], 2, 12s) == [12, 24, 36, none, 12]
}

test "when the server's places are taken, a team waits for one look and not for a team's line" {
  expect seconds_taken(["red", "red", "blue", "blue", "green"], 2, 10s) == [10, 20, 10, 30, 20]
}
