// These tests break each rule in `State.rules` on purpose. The routes never do, so nothing else
// would notice if a rule were weakened or removed. They name the rule that has to refuse each edit,
// so that another can't hide its loss.
import server/attachments
import ./batch { EntryCount, Reports, Stage }
import ./runner { Mode }

const red_key: BatchKey = ("red", "1")

fn new_batch(entries: EntryCount = 0) -> Batch {
  Batch {
    name: "",
    mode: :stop_on_error,
    syntax: :with_comments,
    uploaded_at: Moment.epoch(),
    upload: attachments.fake_file("a\n"),
    entries,
  }
}

fn piece(take outcomes: List<Outcome>) -> Private<Piece> { Private("red", Piece { outcomes }) }

fn input(text: Str) -> Private<Input> { Private("red", Input { text: copy text.bytes }) }

fn State.edit_batch(edit self, change: fn(edit Batch)) {
  var batch = copy open(@batches.get(red_key) else panic("the sample has this batch"))
  change(edit batch)
  @batches.put(red_key, Private("red", batch))
}

// Ann is in team red, and Bo is in team blue. Red has a batch of three entries, and its first was
// ok.
fn running() -> State {
  var state = State {}
  state.teams.put("ann", "red")
  state.teams.put("bo", "blue")
  state.batches.put(red_key, Private("red", Batch { ..new_batch(3), tally: Tally { ok: 1 } }))
  state.pieces.put(("red", "1", 1), piece([:ok]))
  state.runs.put(red_key, Private("red", Run(:stop_on_error, :with_comments)))
  state.inputs.put(("red", "1", 2), input("b\nc\n"))
  state
}

// Saves a turn that has run the other two entries.
fn State.take_turn(edit self, outcomes: List<Outcome> = [:ok, :ok]) {
  @inputs.remove(("red", "1", 2))
  @pieces.put(("red", "1", 2), piece(outcomes))
  @edit_batch(batch => batch.tally.add(outcomes))
}

fn State.set_stage(edit self, stage: Stage) {
  @edit_batch(batch => batch.stage = stage)
  if stage is not :running { @runs.remove(red_key) }
}

// The same batch once all of its entries have been run.
fn at_stage(stage: Stage) -> State {
  var state = running()
  state.take_turn()
  state.set_stage(stage)
  state
}

fn reporting(state_file: Str = "state") -> Stage { :reporting(attachments.fake_file(state_file)) }

fn finished(state_file: Str = "state", results: Str = "results") -> Stage {
  :finished(Reports {
    results: attachments.fake_file(results),
    state: attachments.fake_file(state_file),
  })
}

const worker = ""
const allowed = "allowed"

// Returns the name of the first rule that doesn't let `user_id` make this edit, or else `allowed`.
fn verdict(user_id: Str, before: State, make_edit: fn(edit State)) -> Text {
  var after = copy before, tx = saved_state.fake_tx(user_id, Moment.epoch())
  make_edit(edit after)
  saved_state.run_rules(before, after, edit tx)
  if tx.broken_rule is some(broken) { "{broken.text()}" } else { allowed }
}

test "an operator can't change who is in a team" {
  rule = "only an admin changes who is in a team"
  expect verdict("bo", running(), _ => {}) == allowed
  expect verdict("bo", running(), state => state.teams.put("bo", "red")) == rule
  expect verdict("bo", running(), state => state.teams.remove("ann")) == rule
}

const only_own = "only its team adds or deletes a batch, and only a worker edits it"

fn State.add_empty(edit self, team: Str, owner: Str) {
  @batches.put((team, "2"), Private(owner, new_batch()))
}

test "an operator changes only their own team's batches" {
  expect verdict("ann", running(), state => state.remove_batch(red_key)) == allowed
  expect verdict("bo", running(), state => state.remove_batch(red_key)) == only_own
  expect verdict("bo", running(), state => state.add_empty("red", "red")) == only_own
}

test "only a worker edits a batch, and it can't add or delete one" {
  expect verdict(worker, running(), state => state.take_turn()) == allowed
  expect verdict("ann", running(), state => state.take_turn()) == only_own
  expect verdict(worker, running(), state => state.add_empty("red", "red")) == only_own
  expect verdict(worker, running(), state => state.remove_batch(red_key)) == only_own
}

test "a row belongs to the team in its key" {
  rule = "a row belongs to the team in its key"
  run = Private("blue", Run(:stop_on_error, :with_comments))
  expect verdict(worker, running(), state => state.runs.put(red_key, run)) == rule
  expect verdict("bo", running(), state => state.add_empty("blue", "blue")) == allowed
  expect verdict("bo", running(), state => state.add_empty("blue", "red")) == rule
}

test "a worker can't change what was uploaded" {
  field = each(0..7)
  expect "only a batch's stage and counts change" == verdict(worker, running(), state => {
    state.edit_batch(batch => match field {
      0 => batch.mode = :continue_on_error
      1 => batch.name = "other"
      2 => batch.upload = attachments.fake_file("b\n")
      3 => batch.entries = 1
      4 => batch.repeat_key = "k"
      5 => batch.syntax = :before_comments
      else => batch.uploaded_at += 1s
    })
  })
}

const forward = "a batch only moves forward, and never changes once it has finished"

test "a batch takes its stages in order, and keeps the files that it was given" {
  stages = [
    Stage.running,
    reporting(),
    finished(),
    reporting("other"),
    finished("other"),
    finished(results: "other"),
  ]
  (from, to) = (each(0..3), each(0..6))
  is_fair = from == to or (from, to) is (0, 1) | (0, 3) | (1, 2) | (1, 5)
  expect verdict(worker, at_stage(stages[from]), state => state.set_stage(stages[to]))
    == if is_fair { allowed } else { forward }
}

test "a batch starts with nothing done, and is reported only when all of it is" {
  started = each(
    Batch { ..new_batch(), stage: finished() },
    Batch { ..new_batch(), tally: Tally { ok: 1 } },
  )
  expect verdict(
    "ann",
    running(),
    state => state.batches.put(("red", "2"), Private("red", started)),
  ) == forward
  expect verdict(worker, running(), state => state.set_stage(reporting())) == forward
}

test "a batch's counts don't change once its entries have been run" {
  (from, to) =
    each((Stage.running, reporting()), (reporting(), finished()), (finished(), finished()))
  expect forward == verdict(worker, at_stage(from), state => {
    state.set_stage(to)
    state.edit_batch(batch => batch.tally = Tally { ok: 2, failed: 1 })
  })
}

test "a batch's outcomes never change" {
  rule = "a batch's outcomes never change"
  expect verdict(worker, running(), state => state.pieces.put(("red", "1", 1), piece([:skipped])))
    == rule
  expect verdict(worker, running(), state => state.pieces.remove(("red", "1", 1))) == rule
  expect verdict(worker, running(), state => state.pieces.put(("red", "2", 1), piece([:ok])))
    == rule
}

// One outcome of each kind.
type Kind = ok | empty | skipped | unparsed | refused

table outcome_of(kind: Kind) -> Outcome {
  :ok       => :ok
  :empty    => :nothing_to_run
  :skipped  => :skipped
  :unparsed => :parse_error(:blank_line)
  :refused  => :refused(:no_such_disk)
}

test "a turn's outcomes have to suit the mode, and the turns before it" {
  (mode, first_failed) = (each(Mode.all), each(false, true))
  outcomes = [outcome_of(each(Kind.all)), outcome_of(each(Kind.all))].list()
  var before = running()
  before.edit_batch(batch => batch.mode = mode)
  if first_failed {
    before.pieces.put(("red", "1", 1), piece([:refused(:no_such_disk)]))
    before.edit_batch(batch => batch.tally = Tally { failed: 1 })
  }

  is_fair = match (mode, first_failed, outcomes[0], outcomes[1]) {
    (:stop_on_error, true, second, third) => second is :skipped and third is :skipped
    (_, _, :skipped, _) => false
    (:stop_on_error, false, :parse_error(_) | :refused(_), third) => third is :skipped
    (_, _, _, third) => third is not :skipped
  }

  expect verdict(worker, before, state => state.take_turn(outcomes))
    == if is_fair {
      allowed
    } else {
      "an entry is skipped exactly if a failure has stopped its batch"
    }
}

const counted = "a batch's counts are those of its outcomes"

test "a turn counts each of its outcomes once, as what it is" {
  tally = Tally { ok: each(0..3), failed: each(0..3), skipped: each(0..3) }
  given = verdict(worker, running(), state => {
    state.take_turn([:refused(:no_such_disk), :skipped])
    state.edit_batch(batch => batch.tally = tally)
  })

  expect given == if tally == Tally { ok: 1, failed: 1, skipped: 1 } { allowed } else { counted }
}

test "counts don't change without outcomes, and outcomes aren't saved out of place" {
  expect verdict(worker, running(), state => state.edit_batch(batch => batch.tally.ok += 1))
    == counted
  expect counted == verdict(worker, running(), state => {
    state.take_turn()
    state.pieces.put(("red", "1", each(3, 4)), piece([:ok]))
  })
}

test "an upload's lines wait unchanged until each has an outcome" {
  rule = "an upload's lines wait unchanged until each has an outcome"
  part: PartKey = ("red", "1", 2)
  expect allowed == verdict("ann", running(), state => {
    state.batches.put(("red", "2"), Private("red", new_batch(1)))
    state.inputs.put(("red", "2", 1), input("a"))
  })

  expect verdict(worker, running(), state => state.inputs.put(part, input("c\nb\n"))) == rule
  expect verdict(worker, running(), state => state.inputs.remove(part)) == rule
  expect verdict(
    "ann",
    running(),
    state => state.inputs.put(("red", each("1", "2"), 4), input("d")),
  ) == rule
  expect verdict(worker, running(), state => state.take_turn(List.filled(each(1, 3), Outcome.ok)))
    == rule
  expect rule == verdict(worker, running(), state => {
    state.take_turn()
    state.inputs.put(part, input("b\nc\n"))
  })
}

test "a running batch's hypervisor changes only as entries are run" {
  rule = "a running batch's hypervisor changes only as entries are run"
  var run = Run(:stop_on_error, :with_comments)
  _ = run.advance(["create_disk d 1".bytes])
  expect allowed == verdict(worker, running(), state => {
    state.take_turn()
    state.runs.put(red_key, Private("red", run))
  })

  expect verdict(
    worker,
    running(),
    state => state.runs.put(("red", each("1", "2")), Private("red", run)),
  ) == rule
  expect verdict(worker, running(), state => state.runs.remove(red_key)) == rule
}

test "a deleted batch leaves no rows" {
  kept = each("runs", "inputs", "pieces")
  expect "a deleted batch leaves no rows" == verdict("ann", running(), state => {
    state.batches.remove(red_key)
    if kept != "runs" { state.runs.remove(red_key) }
    if kept != "inputs" { state.inputs.remove(("red", "1", 2)) }
    if kept != "pieces" { state.pieces.remove(("red", "1", 1)) }
  })
}

// Finishes a batch whose second piece starts at entry `first`, and has this many outcomes.
fn verdict_on_finishing(first: Int, size: Size) -> Text {
  var before = at_stage(reporting())
  before.pieces.remove(("red", "1", 2))
  before.pieces.put(("red", "1", first), piece(List.filled(size, Outcome.ok)))
  verdict(worker, before, state => state.set_stage(finished()))
}

test "a finished batch has exactly one outcome for each entry" {
  rule = "a finished batch has exactly one outcome for each entry"
  expect verdict_on_finishing(2, 2) == allowed
  expect verdict_on_finishing(2, each(1, 3)) == rule
  expect verdict_on_finishing(3, each(1, 2)) == rule
}
