// Sends the built server more than its memory can hold. A scene can't, since it uses no real limit.
import exec
import tasks
import ./support/service {
  Answer, Operator, accepted_ids, count_files, log_in, operator, start, stop,
}

const entries = 1_000_000
const small_file = "create_machine web 512"

fn blank_file() -> Text { "\n".repeat(entries) }

fn send_blank_files(by: Operator, count: Size) -> List<Answer> {
  file = blank_file()
  List.filled_by(count, _ => by.try_upload(file))
}

fn expect_all_results(by: Operator, id: Str) {
  results = by.call("GET", "/batches/{id}/results")
  if results.count(byte => byte == '\n') != entries { panic("some results are missing") }
}

fn one_team_leaves_room_for_another() {
  server = start("128M", "one_team")
  (ann, bo) = (operator("ann", "red"), operator("bo", "blue"))
  answers = send_blank_files(ann, 60)
  if answers[0] is not :accepted(_) { panic("the first upload was refused") }

  _ = tasks.sleep(5s)
  small = bo.upload(small_file)
  _ = bo.wait_for_all()
  if bo.call("GET", "/batches/{small}/results") != "1\t0\tok\tDone\n".bytes {
    panic("the small batch's result is wrong")
  }

  ids = accepted_ids(answers)
  if ann.wait_for_all() != ids.sorted() { panic("the list isn't just the accepted batches") }
  for id in ids { expect_all_results(ann, id) }
  if count_files("one_team") != 3 * (ids.size + 1) { panic("a refused upload left a file") }
  stop(server)
}

fn a_full_server_still_works() {
  server = start("128M", "full")
  (ann, file) = (operator("ann", "red"), blank_file())
  :accepted(first) = ann.try_upload(file, key: "first") else panic("the first upload was refused")

  // She waits for each, so that the room stays full.
  loop {
    _ = ann.wait_for_all()
    answer = ann.try_upload(file)
    if answer is :refused("507 server_full") { break }
    if answer is not :accepted(_) { panic("an upload's answer was {answer}") }
  }

  expect_all_results(log_in("ann"), first)
  if ann.entries("/batches/{first}/entries?status=ok&after=999999").matching != entries
      or ann.get("/batches/{first}/state?after={entries}") != ann.get("/batches/{first}/state") {
    panic("a look into the first batch is wrong")
  }

  if ann.try_upload(file, key: "first") != :accepted(first) { panic("the repeat wasn't shown") }

  for batch in ann.list() { _ = ann.call("DELETE", "/batches/{batch.id}") }
  again = ann.upload(file)
  if ann.wait_for_all() != [again] { panic("the list isn't just the new batch") }
  stop(server)
}

fn three_teams_outlast_a_kill() {
  var server = start("512M", "three_teams")
  teams = [operator("ann", "red"), operator("bo", "blue"), operator("cy", "green")]
  before = tasks.map(teams, by => send_blank_files(by, 4))
  _ = exec.stop(server, :kill, 0s)
  server = start("512M", "three_teams")
  after = tasks.map(teams, by => send_blank_files(by, 95))

  for at, by in teams {
    if by.wait_for_all() != accepted_ids(before[at] + after[at]).sorted() {
      panic("the list isn't just the accepted batches")
    }
  }

  stop(server)
}

// largest.stet has the largest upload, with 2G.
fn an_ordinary_large_batch_fits() {
  server = start("256M", "large")
  ann = operator("ann", "red")
  id = ann.upload("{small_file}\n" + "set_memory web 1024\n".repeat(entries - 1))
  _ = ann.wait_for_all()
  if ann.call("GET", "/batches/{id}/results").utf8_lossy().count("\t0\tok\t") != entries {
    panic("some entries weren't ok")
  }

  stop(server)
}

fn main() {
  one_team_leaves_room_for_another()
  a_full_server_still_works()
  three_teams_outlast_a_kill()
  an_ordinary_large_batch_fits()
}
