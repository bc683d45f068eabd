// Floods a small server with drawn uploads from several teams at once, of each shape that takes
// memory in its own way. Whatever it accepts has to finish, and whatever it refuses leaves nothing.
import exec
import random { Rng }
import tasks
import ./support/service {
  Operator, accepted_ids, count_files, full_hypervisor, log_in, operator, start, stop,
}

const waves = 4

// These are for each team.
const uploads_per_wave = 12
const uploads_at_once = 3

type Shape =
  | many_outcomes     // These stay in memory once the batch has finished.
  | many_bytes        // These wait there until they're run.
  | one_long_line     // One turn has to hold it all.
  | large_hypervisor  // It's kept between turns.
  | tiny              // It's all overhead.

// The largest are nearly the most that this server will read, which is a quarter of its memory.
fn draw_file(edit rng: Rng, shape: Shape) -> Text {
  bytes = rng.between(1, 30 << 20) >> rng.below(4)
  match shape {
    :many_outcomes => "\n".repeat(rng.between(300_000, 1_000_000))
    :many_bytes => {
      width = 40 << rng.below(11)
      "{"a".repeat(width)}\n".repeat(bytes / width)
    }
    :one_long_line => "a".repeat(bytes)
    :large_hypervisor => full_hypervisor() + "\n".repeat(rng.below(200_000))
    :tiny => "\n".repeat(rng.below(2000))
  }
}

// In each wave, every other team sends a file of this shape, and the rest send any.
fn flood(shape: Shape, seed: u64) {
  Console.print("flooding with {shape} from seed {seed}")
  var rng = random.new(seed)
  data: Path = "flood-{seed}"
  var server = start("128M", data)
  teams = List.filled_by(rng.between(2, 6), at => operator("op{at}", "team{at}"))
  var accepted = List.filled(teams.size, List<Text>())

  for wave in 0..waves {
    files = List.filled_by(teams.size, at => {
      draw_file(edit rng, if at % 2 == 0 { shape } else { Shape.all[rng.below(Shape.all.size)] })
    })

    answers = tasks.map_index(teams.size, at => {
      tasks.map_index(
        uploads_per_wave,
        max_tasks: uploads_at_once,
        _ => teams[at].try_upload(files[at]),
      )
    })

    for at, given in answers { accepted[at].append(accepted_ids(given)) }
    if wave == 1 {
      _ = exec.stop(server, :kill, 0s)
      server = start("128M", data)
    }
  }

  for at, team in teams {
    if team.wait_for_all() != accepted[at].sorted() {
      panic("the list isn't just the accepted batches")
    }
  }

  _ = log_in("op0")
  if count_files(data) != 3 * accepted.sum(ids => ids.size) {
    panic("a refused upload left a file")
  }

  stop(server)
}

fn main() {
  for seed, shape in Shape.all { flood(shape, u64(seed)) }
}
