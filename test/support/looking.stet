// Loads for the scripts that look into batches as hard as they can.
import tasks
import ./service { Operator }

// A look, and its right answer.
pub type Look { path: Url, answer: Text }

pub fn Look.new(by: Operator, take path: Url) -> Look { Look { answer: by.get(path), path } }

const load_time = 4s

// Asks for these over and over, with `at_once` requests going.
pub fn keep_looking(by: Operator, looks: [Look], at_once: Size) {
  end = Clock.monotonic() + load_time
  tasks.each_index(at_once, max_tasks: at_once, at => {
    look = looks[at % looks.size]
    while Clock.monotonic() < end {
      reply = by.try_get(look.path)
      if reply.status == 429 and reply.header("retry-after") is not none {
        _ = tasks.sleep(50ms)
      } else if reply.body != look.answer.bytes {
        panic("a look got {reply.status} and the wrong answer")
      }
    }
  })
}

pub fn run_small_batches(bo: Operator) {
  var longest = 0s
  end = Clock.monotonic() + load_time
  while Clock.monotonic() < end {
    _ = tasks.sleep(300ms)
    began = Clock.monotonic()
    id = bo.run("create_disk d 1")
    longest = max(longest, Clock.monotonic() - began)
    if bo.entries("/batches/{id}/entries").matching != 1 { panic("its entries are wrong") }
  }

  Console.print("a small batch took {longest} at most")
  if longest > 2s { panic("a small batch was held up") }
}
