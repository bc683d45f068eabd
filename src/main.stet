// Runs uploaded batches of calls against a simulated hypervisor. NOTES.md lists what must always
// hold, and README.md says how each of those is checked.
import cores
import error
import settings
import system
import server/auth
import server/config
import server/http
import server/members
import server/private_rows
import server/saved_state
import server/slots
import ./access
import ./accounts
import ./batches
import ./calls
import ./compare
import ./fairness
import ./hypervisor
import ./intake
import ./inventory
import ./lines
import ./pages
import ./progress
import ./scheduler
import ./state { admin_role, database }
import ./uploads

// A team's rows can only be opened for someone who is in that team, for a worker, or to check
// the store's rules.
claim never uses private_rows.read_as except [
  access.viewer_for,
  access.worker_for,
  state.State.rules,
]

// An upload decides how long these take, so they have to give way to other teams' turns and
// requests while they run.
claim before uploads.lay_out(_, _) inside http.Request.compute { true }
claim before calls.parse(_) inside fairness.giving_way { true }
claim before calls.Syntax.call_in(_, _) inside fairness.giving_way { true }
claim before hypervisor.Hypervisor.apply(_, _) inside fairness.giving_way { true }
claim before inventory.state_file(_) inside fairness.giving_way { true }
claim before inventory.Inventory.new(_) inside fairness.giving_way { true }

// These take memory and time by the size of a batch, so they're done only within the limits on
// looks.
claim before access.outcomes(_, _, _) inside fairness.Look.in_turn { true }
claim before lines.each_part(_, _, _) inside fairness.Look.in_turn { true }

fn add_routes(edit router: http.Router<Text>) {
  accounts.add_routes(edit router)
  intake.add_routes(edit router)
  batches.add_routes(edit router)
  progress.add_routes(edit router)
  compare.add_routes(edit router)
  pages.add_routes(edit router)
  router.background(scheduler.run)
  router.health("/healthz", () => true)
}

// A team's operators have one share of the server between them.
fn sign_in(request: http.SignInRequest) -> auth.SignIn<Text> {
  members.identify_caller(request, database.members())
    .limit_by_tenant(id => database.state().teams.get(id) else "")
}

fn errors(request: http.Request, failure: error.Error) -> http.Response {
  pages.errors(request, intake.as_reported(request, failure))
}

fn main() {
  system.private_file_modes()  // so that this machine's other users can't read what it saves
  host = settings.host("HOST") else "127.0.0.1"
  port = settings.port("PORT") else 8080
  http_config = http.Config { max_body: 65_536, staff_role: admin_role, logged_params: ["id"] }
  options = saved_state.Options {
    members: members.Options { token_transport: :cookie },
    files: intake.file_limits,
  }

  // Check the settings first, since opening the data may upgrade it, and that can't be undone.
  http_config.validate(host)
  with saved_state.Store = database.open(options), slots.Slots = slots.SlotTable.new() {
    members.add_admin_from_env("ADMIN_NAME", "ADMIN_PASSWORD", database, admin_role)
    cores.each(config.core_count(port), _ => {
      http.serve(host, port, http_config, sign_in, errors, add_routes, store: database.upkeep())
    })
  }
}
