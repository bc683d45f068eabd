// Scenes with more busy teams than there are workers. running.tests has those with two teams.
import server/scenarios { TestClient, set_disk_fault, wait }
import ./scenes { finished, operator, upload, wide, with_server }

with scenarios

const entries_per_turn = 2
const turns_per_team = 24

type BusyTeam { client: TestClient, paths: List<Text> }

fn BusyTeam.turns_taken(self) -> Int {
  list = @client.get("/batches")
  List.filled_by(@paths.size, at => list.int_at("batches.{at}.done")).sum() / entries_per_turn
}

// Each team has as much work, which some have split into several batches.
fn with_busy_teams(scene: fn([BusyTeam], TestClient)) {
  busy_teams = each(2 * workers + 1, 3 * workers)
  with_server(() => {
    clients = List.filled_by(busy_teams, at => operator("op{at}", "team{at}"))
    newcomer = operator("bo", "blue")
    set_disk_fault(:slow(1s))  // Otherwise a turn takes almost no simulated time.
    teams = tasks.map_index(busy_teams, at => {
      batches = [1, 2, 6][at % 3]
      contents = wide("nonsense").repeat(turns_per_team * entries_per_turn / batches)
      BusyTeam {
        client: clients[at],
        paths: tasks.map_index(batches, _ => upload(clients[at], "continue", contents)),
      }
    })

    scene(teams, newcomer)
  })
}

// Returns how many turns each team takes during `f`. None may run out of work.
fn turns_during(teams: [BusyTeam], f: fn()) -> List<Int> {
  before = tasks.map(teams, team => team.turns_taken())
  f()
  after = tasks.map(teams, team => team.turns_taken())
  expect after.all(turns => turns < turns_per_team)
  List.filled_by(teams.size, at => after[at] - before[at])
}

fn expect_equal_turns(teams: [BusyTeam]) {
  turns = turns_during(teams, () => wait(20s))

  // The workers share each slow save, so they take their turns in rounds, of about a second.
  rounds = turns.sum() / workers
  expect rounds >= 15

  // A team's turn comes every third round, or every second if there's room. It may gain or lose one
  // at the ends of that time.
  least = rounds / teams.size.ceil_div(workers) - 1
  most = rounds / (teams.size / workers) + 1
  expect turns.all(taken => least <= taken <= most)
}

test "busy teams get equal turns, however many batches each has, and again after a restart" {
  with_busy_teams((teams, _) => {
    expect_equal_turns(teams)
    scenarios.kill()
    scenarios.start([])
    expect_equal_turns(teams)
  })
}

test "a small batch waits for only a few turns of each busy team" {
  with_busy_teams((teams, newcomer) => {
    path = upload(newcomer, "continue", "create_disk d 1")
    turns = turns_during(teams, () => { _ = finished(newcomer, path) })

    // It takes three turns, and the two that write files are slower than most.
    expect turns.all(taken => taken <= 6)
  })
}
