// Checks that the order in which the items come doesn't make the built package slow.

import medoids { Options }

const size = 2000
const group_count = 400

data TooSlow { took: Duration, allowed: Duration }

// An item is its own weight, and has nothing in common with any other.
fn time_for(items: [Int]) -> Duration {
  options = Options { weights: copy items }
  start = Clock.monotonic()
  _ = medoids.cluster(
    items,
    group_count,
    group_count,
    (a, b) => if a == b { 0 } else { 100 },
    options,
  )
  Clock.monotonic() - start
}

// Other work on the machine can only add time, so this takes the best of three runs.
fn best_time(items: [Int]) -> Duration {
  min(time_for(items), min(time_for(items), time_for(items)))
}

fn main() {
  rising = List.filled_by(size, at => at + 1)
  allowed = best_time(rising.reversed()) * 8
  took = best_time(rising)
  if took > allowed { fail TooSlow { took, allowed } }
}
