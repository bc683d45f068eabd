// Chooses which of a batch's entries are listed, and cuts them into pages.
import server/http
import ./calls { Syntax }
import ./outcomes { Outcome, Status }

pub const any_failure = "failed"

pub type WantedStatus = Text
  where it == any_failure or Status.from_name(it) is not none, "must be a status, or failed"

pub type WantedName = Text where calls.is_name(it), "must be 1 to 32 letters, digits or ._-"

// An entry has to match both. An empty one is read as none.
pub data Filter is http.Query { status: WantedStatus? = none, about: WantedName? = none }

pub fn has_status(outcome: Outcome, wanted: WantedStatus) -> Bool {
  claim if wanted == "failed" { result == (2 <= outcome.status().code <= 6) }
  claim every status: Status {
    if wanted == status.name { result == (outcome.status() == status) }
  }

  if wanted == any_failure { outcome.is_failure() } else { outcome.status().name == wanted }
}

pub fn is_about(syntax: Syntax, line: [u8], name: Str) -> Bool {
  found = syntax.call_in(line) catch _ { return false }
  found is some(call) and call.has_name(name)
}

// `numbers` are the page's entries, and `matching` counts those of every page.
pub data Page { numbers: List<Int>, matching: Int, next: Int? }

// `matches` says whether each entry does, starting with the first.
pub fn page_of(matches: [Bool], after: Size, limit: Size) -> Page {
  require limit > 0

  claim result.matching == matches.count(is_match => is_match)

  // The page has matches that follow `after`, each once and in order.
  claim every number in result.numbers { after < number <= matches.size and matches[number - 1] }
  claim every at in 1..result.numbers.size { result.numbers[at - 1] < result.numbers[at] }

  // It has all of them up to `next`, which is where the next page starts, or else up to the end.
  claim every at in after..(result.next else matches.size) {
    if matches[at] { result.numbers.has(at + 1) }
  }

  // There's a next page only if this one is full, and that one won't be empty.
  claim result.numbers.size <= limit
  claim if result.next is some(next) {
    result.numbers.size == limit
      and result.numbers[limit - 1] == next
      and any at in next..matches.size { matches[at] }
  }

  var numbers = List<Int>(), next: Int? = none
  for at in after..matches.size {
    if not matches[at] { continue }
    if numbers.size == limit {
      next = numbers.last()
      break
    }

    numbers.push(at + 1)
  }

  Page { numbers, matching: matches.count(is_match => is_match), next }
}
