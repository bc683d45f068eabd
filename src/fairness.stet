// Keeps one team's long work from holding up the others.
import cores
import error

// The workers share one core, with each other and with requests. This lets those run during `work`.
pub fn giving_way<R: Copy + Owned>(work: pure fn() -> R) -> R {
  cores.compute(work) else fail error.unavailable("the work was stopped, or too much is waiting")
}
