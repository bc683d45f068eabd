// These tests run the real server on a simulated network, disk and clock.
import server/access_test { Customer }
import server/request_search
import server/scenarios
import ./scenes { admin, operator, set_team, sign_up }

fn with_server(scenario: fn()) { scenarios.run(main, settings: scenes.settings, scenario) }

test "only an admin puts an operator in a team" with scenarios {
  with_server(() => {
    (ann, root) = (sign_up("ann"), admin())
    expect set_team(ann, "ann", "red").status() == 403
    expect set_team(root, "nobody", "red").status() == 404
    expect set_team(root, "ann", "Red Team").status() == 400
    expect root.put("/operators/ann", `{}`).status() == 400
    expect scenarios.stored_rows("teams").is_empty()

    expect set_team(root, "ann", "red").status() == 204
    expect scenarios.stored_rows("teams").size == 1
    expect root.put("/operators/ann", `{"team":null}`).status() == 204
    expect scenarios.stored_rows("teams").is_empty()
  })
}

// Creates one team. What follows finds each route by itself.
fn set_up_team(name: Str) -> Customer {
  (owner, spare, root) = (operator(name, name), operator("{name}2", name), admin())
  Customer {
    people: [owner],
    staff: [root],
    staff_only: ["/operators/*"],
    leavers: [(spare, root.new_request("PUT", "/operators/{name}2", `{"team":null}`))],
  }
}

test "no sequence of requests breaks a rule" (seed: request_search.Seed) with scenarios {
  request_search.run(with_server, seed, set_up_team)
}
