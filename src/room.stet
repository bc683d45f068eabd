// Shares the server's memory between teams, so that every batch that's accepted can finish.
// README.md gives these numbers to admins, and test/floods.stet tries them on the built server.
import runtime
import ./batch { Batch, EntryCount }
import ./uploads { Layout }

// A scene has no memory limit unless it provides this.
pub port Memory {
  limit() readonly -> Size
}

pub data ProcessMemory {}

pub ProcessMemory is Memory {
  fn limit(self) -> Size { Size(runtime.read(:memory_limit) else Size.largest()) }
}

default Memory = ProcessMemory {}

// A batch's own rows, its outcomes, and the row that holds each turn's.
fn to_keep(bytes: Size, entries: EntryCount) -> Int { (8 << 10) + 4 * entries + bytes / 128 }

// The task that asks for its turns, its lines and its hypervisor. A row can take twice the size of
// its data. An entry adds one machine, disk or snapshot at most, and a full host takes about 3 MiB.
fn to_run(bytes: Size, entries: EntryCount) -> Int {
  (64 << 10) + 2 * bytes + min(512 * entries, 4 << 20)
}

// The most that a batch will hold from now until it's deleted.
pub fn held_by(batch: Batch) -> Size {
  (bytes, entries) = (batch.upload.blob.size, batch.entries)
  to_keep(bytes, entries) + if batch.is_finished() { 0 } else { to_run(bytes, entries) }
}

// An upload needs more than its batch will hold, since the store copies a row as it saves it. That
// matters when one long line makes a part as large as the whole upload.
pub fn wanted_by(bytes: Size, layout: Layout) -> Size {
  require layout.entries <= batch.max_entries

  // No batch comes to hold more than it was accepted with.
  claim every made: Batch {
    if made.upload.blob.size == bytes and made.entries == layout.entries { held_by(made) <= result }
  }

  largest_part = layout.parts.map(part => Size(part.end - part.start)).max() else 0
  to_keep(bytes, layout.entries) + to_run(bytes, layout.entries) + 2 * largest_part
}

// What the accepted batches hold. `by_all` includes `by_team`.
pub data Taken { by_team: Size, by_all: Size }

// Batches get two fifths of the limit. The store refuses to save at three quarters, and the rest is
// for requests' bodies, the copies that a turn makes, accounts and passwords.
//
// A team has to leave as much of that free as it then holds, so there's always some for another.
pub fn fits(wanted: Size, taken: Taken, limit: Size) -> Bool {
  claim if result { 5 * (taken.by_all + wanted) <= 2 * limit }

  free = limit * 2 / 5 - taken.by_all - wanted
  taken.by_team + wanted <= free
}

// How many looks of each kind may be under way. One at an earlier state takes up to about 12 MiB,
// for a full hypervisor, its copies and its text. One at entries takes about half that, for two
// batches' outcomes. A team has one of each at a time, so it always leaves room for another team's.
pub fn looks_at_once(limit: Size) -> Int { max(limit / (64 << 20), 2) }

// The rest is only for a proof.

// However much one team has got accepted, another can still upload what needs a tenth of the limit.
pub proof fn one_team_leaves_room(held: Size, wanted: Size, other_wants: Size, limit: Size) {
  require fits(wanted, Taken { by_team: held, by_all: held }, limit), other_wants <= limit / 10

  claim fits(other_wants, Taken { by_team: 0, by_all: Size(held + wanted) }, limit)
}
