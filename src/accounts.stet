// Signing up, logging in, and putting operators in teams.
import error
import json { Json }
import server/http { Anyone, NoLimit, Request, Response, SignedIn, Staff }
import server/members
import server/verbs { Verbs }
import ./state { database, Team }

pub fn add_routes(edit router: http.Router<Text>) {
  router.write("POST /logout", log_out)
  router.write("PUT /operators/:name", set_team)

  // These hash a password, so they get a longer time limit.
  router.with(members.slow, group => {
    group.write("POST /join", join)
    group.write("POST /login", log_in)
  })
}

// server/members limits the rate of these two itself.
fn join(_: Anyone<NoLimit>, request: Request) -> Response {
  if is_email_address(members.login_in(request, "name").name) {
    fail error.new(400, "use a name that isn't an email address", code: "bad_name")
  }

  members.sign_up_by_name(request, database)
}

// We can't check whose an address is, and `by_name` doesn't find a member who has only typed one.
fn is_email_address(name: Str) -> Bool { name.find_last('@') is some(at) and at > 0 }

fn log_in(_: Anyone<NoLimit>, request: Request) -> Response {
  members.log_in_by_name(request, database)
}

fn log_out(caller: SignedIn<Text>, request: Request) -> Response {
  members.log_out(request, caller, database)
}

// A null takes the operator out of their team. The field can't be left out.
data Assignment is Json { team: Team?? }

fn set_team(admin: Staff<Text>, request: Request, name: Str, assignment: Assignment) -> Response {
  wanted = error.check_field("team", assignment.team, "is needed")
  database.write(request, admin, (state, tx) => {
    operator = error.found(tx.members.by_name(name))
    if wanted is some(team) {
      state.teams.put(operator.id, team)
    } else {
      state.teams.remove(operator.id)
    }

    http.empty(204)
  })
}
