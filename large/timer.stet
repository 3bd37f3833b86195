// The one way that a run is timed.
import hashbag { Bag, Hashed }

pub fn time_of<E>(work: fn() fails E) -> Duration fails E {
  start = Clock.monotonic()
  work()
  Clock.monotonic() - start
}

// A limit goes by how long some like work takes, which uses none of the code that's being timed. So
// it suits a slow machine, and a build that isn't optimized.
pub fn time_allowed<E>(like_work: fn() fails E) -> Duration fails E { time_of(like_work) * 10 }

// The limit for work that's like adding this many keys, in order of their numbers.
pub fn time_allowed_to_add<K: Hashed + Owned>(size: Size, key_for: fn(Int) -> K) -> Duration {
  time_allowed(() => {
    var all = Bag<K>.new()
    for n in 0..size { all.add(key_for(n)) }
  })
}

// Takes each step on what `start` makes, and returns what they leave. It panics if the steps take
// longer than they're allowed. A busy machine can stall one run, so a slow one is tried twice more.
pub fn timed<State, E>(
  what: Str,
  allowed: Duration,
  start: fn() -> State,
  steps: Size,
  step: fn(edit State, Size) fails E,
) -> State fails E {
  from start, step

  for _ in 0..3 {
    var state = start()
    if is_quick(allowed, steps, n => step(edit state, n)) { return state }
  }

  panic("slow: {what}")
}

// A run that has gone quadratic could take hours, so this gives up as soon as time runs out.
fn is_quick<E>(allowed: Duration, steps: Size, step: fn(Size) fails E) -> Bool fails E {
  start = Clock.monotonic()
  for n in 0..steps {
    step(n)
    if Clock.monotonic() - start > allowed { return false }
  }

  true
}

pub fn verify_that(holds: Bool, what: Str) {
  if not holds { panic("wrong: {what}") }
}
