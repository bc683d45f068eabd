// Teams looking into their batches at the same time. The scripts in test/ have real loads.
import sim
import tasks
import server/scenarios
import ./scenes { operator, run_batch, sample, wide, with_server }

// Each route that looks into a batch.
fn looks_at(path: Str) -> List<Text> {
  id = path.trim_prefix("/batches/")
  [
    "{path}/entries?about=web",
    "{path}/state?after=4",
    "{path}/compare/{id}",
    "/ui{path}",
    "/ui{path}/state?before=5",
  ]
}

test "a team's many looks are answered or told to try again, and another team's are answered"
    with scenarios {
  with_server(() => {
    red = [operator("ann", "red"), operator("al", "red")]
    bo = operator("bo", "blue")
    (looks, others) = (looks_at(run_batch(red[0], sample)), looks_at(run_batch(bo, sample)))
    answers = looks.map(path => red[0].get(path).body)
    (replies, _) = tasks.all(
      () => tasks.map_index(60, max_tasks: 60, at => red[at % 2].get(looks[at % looks.size])),
      () => {
        expect tasks.map(others, path => bo.get(path).status()).all(status => status == 200)
      },
    )

    expect 32 <= replies.count(reply => reply.status() == 200) < 60
    for at, reply in replies {
      if reply.body == answers[at % looks.size] { continue }
      expect reply.status() == 429
        and reply.header("retry-after") == "1"
        and reply.contains("try again")
    }

    expect red[0].get(looks[0]).body == answers[0]
  })
}

test "a look into a batch that's deleted meanwhile gets its answer, or 404 by its next try"
    with scenarios {
  with_server(() => {
    ann = operator("ann", "red")
    for route in 0..5 {
      path = run_batch(ann, sample.lines().map(wide).join(""))
      look = looks_at(path)[route]
      answer = ann.get(look).body
      (replies, _) = tasks.all(
        () => tasks.map_index(10, max_tasks: 10, _ => ann.get(look)),
        () => { expect ann.delete(path).status() == 204 },
      )

      // The one that's under way may find that its file has gone.
      others = replies.filter(reply => reply.body != answer and reply.status() != 404)
      expect others.size <= 1
      expect others.all(reply => reply.status() == 503 and reply.header("retry-after") == "1")
      expect ann.get(look).status() == 404
    }
  })
}

test "no other look waits for earlier states, however many a teammate has asked for"
    with scenarios {
  with_server(() => {
    (ann, al) = (operator("ann", "red"), operator("al", "red"))
    others = looks_at(run_batch(al, sample)).filter(path => not path.contains("/state?"))

    // Computing takes no time in a scene, but each read of a file does.
    slow = run_batch(ann, " ".repeat(4 << 20) + sample)
    state = each("{slow}/state?after=4", "/ui{slow}/state?before=5")
    (answer, asked) = (ann.get(state).body, each(1, 40))
    (replies, others_ended) = tasks.all(
      () => tasks.map_index(asked, max_tasks: asked, _ => (ann.get(state), Clock.monotonic())),
      () => {
        scenarios.wait(20ms)
        for path in others { expect al.get(path).status() == 200 }
        Clock.monotonic()
      },
    )

    found = replies.filter(((reply, _)) => reply.body == answer)
    expect found.size == min(asked, 32) and found.all(((_, ended)) => ended > others_ended)
    expect replies.count(((reply, _)) => reply.status() == 429) == asked - found.size
  })
}

// Starts a look for each of these teams, in order, and returns the second at which each one ended.
// It's none if the look was told to try again.
fn seconds_taken(teams: [Str], at_once: Int, each_takes: Duration, kind: Kind) -> List<Int?> {
  sim.set_max_delay(0ms)
  start = Clock.monotonic()
  tasks.map_index(teams.size, max_tasks: teams.size, at => {
    _ = tasks.sleep(1ms * at)
    Look { kind, team: teams[at] }.in_turn(at_once, () => {
      _ = tasks.sleep(each_takes)
    }) catch error.Error { status: 429, .. } {
      return none
    }

    some((Clock.monotonic() - start).seconds())
  })
}

test "a team's looks go one at a time, and another team's doesn't wait for them" {
  expect seconds_taken(["red", "red", "red", "red", "blue"], 2, 12s, each(Kind.all))
    == [12, 24, 36, none, 12]
}

test "when the server's places are taken, a team waits for one look and not for a team's queue" {
  expect seconds_taken(["red", "red", "blue", "blue", "green"], 2, 10s, each(Kind.all))
    == [10, 20, 10, 30, 20]
}

test "earlier states that take all of their places hold up no look at entries, whoever's it is" {
  (states, entries) = tasks.all(
    () => seconds_taken(["red", "blue", "green"], 2, 20s, :earlier_state),
    () => {
      _ = tasks.sleep(1s)
      seconds_taken(["red", "green"], 2, 1s, :entries)
    },
  )

  expect states == [20, 20, 40] and entries == [1, 1]
}

test "once the shared long requests are taken, each team still has one of its own" {
  sim.set_max_delay(0ms)
  teams = ["red", "red", "blue", "red", "blue", "green", "green"]
  were_run = tasks.map_index(teams.size, max_tasks: teams.size, at => {
    _ = tasks.sleep(1ms * at)
    if_long_request_is_spare(
      teams[at],
      2,
      () => tasks.sleep(1s) is :woke,
    ) catch error.Error { status: 429, .. } {
      false
    }
  })

  expect were_run == [true, true, true, true, false, true, false]
}
