// Shares a few workers fairly between teams. Each team has one turn at a time in the queue, and
// goes to the back after it, so neither a huge batch nor many of them keep the workers for long.
//
// The queue is only in memory. The store says what's unfinished, so a restart loses nothing.
import backoff
import error
import queue
import system
import tasks
import server/slots
import server/work_queue
import ./state { BatchKey, database }
import ./turns

const workers = 4

// If more teams than this have work, the others wait and ask again.
const max_waiting_turns = 10_000

locked port Turns = work_queue.Queue<BatchKey, Bool>

// Runs until the server stops.
pub fn run() {
  with Turns = work_queue.new(max_waiting_turns) {
    _ = tasks.all(
      run_batches,
      () => tasks.each_index(workers, _ => work_queue.worker(Turns, turns.take_turn)),
    )
  }
}

fn run_batches() {
  new_batches = queue.Queue<BatchKey>.new(64)
  new_batches.feed_workers(
    tasks.unlimited,
    produce: start => each_unfinished(start),
    work: run_batch,
  ) catch queue.Unfinished(_) {}  // The server is stopping, and its next start takes them up.
}

// Calls `start` once for each batch that's unfinished now, and then for each new one.
fn each_unfinished(start: fn(take BatchKey) -> Bool) {
  var started = Set<BatchKey>()
  loop {
    unfinished = database.state().unfinished()
    for key in unfinished {
      if not started.has(key) and not start(key) { return }
    }

    started = Set.of(unfinished)

    news = database.watch(state => state.unfinished() != unfinished)
    if not news.key.wait_until(() => news.is_due()) { return }
  }
}

// A team's batches wait for its one place in the queue.
fn queue_turn(key: BatchKey) -> Bool {
  (team, _) = key
  slots.run_when_free("turn of {team}", () => 1, forever, () => work_queue.call(Turns, key))
    else fail error.unavailable("the server is stopping")
}

// A turn that fails, as on a full disk, is tried again for as long as the batch exists.
fn run_batch(take key: BatchKey) {
  (_, id) = key
  var retries = backoff.Backoff.new(system.no_limit, first_delay: 1s, max_delay: 30s)
  loop {
    has_more = queue_turn(key) catch failure {
      if tasks.is_canceled() { return }
      Log.line("batch {id} will be tried again: {failure}")
      if retries.wait() { continue } else { return }
    }

    if not has_more { return }
    retries.reset()
  }
}
