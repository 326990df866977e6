// Checks that neither the order in which the items come, nor a poor start, makes the built package
// slow.

import medoids { Options }
import random

const size = 1500
const group_count = 300

// Items are numbers, which are also their weights. In `unrelated` they have nothing in common, in
// `star` every route goes through a hub, and in `tree` each branch is longer than the last.
type Shape = unrelated | star | tree | line | scattered

data TooSlow { shape: Shape, times: List<Duration> }

fn distance(shape: Shape, a: Int, b: Int) -> Int {
  if a == b { return 0 }
  match shape {
    :unrelated => 100
    :star => a + b
    :tree => max(a, b)
    :line => (a - b).abs()
    :scattered => (a * a * b + a * 7919) % 1009
  }
}

fn time_for(
  shape: Shape,
  items: [Int],
  count: Int = group_count,
  given: Options = Options {},
) -> Duration {
  options = Options { ..given, weights: copy items }
  start = Clock.monotonic()
  _ = medoids.cluster(items, count, count, (a, b) => distance(shape, a, b), options)
  Clock.monotonic() - start
}

// Whichever items a swap disturbs, it should cost far less than a look at the whole table. So 200
// of them can't take many times as long as the rest of the call, which needs a few such looks.
fn check_swaps(shape: Shape, items: [Int]) {
  start = List.filled_by(items.size / 2, item => item)
  var times = List<Duration>()
  for _ in 0..3 {
    unswapped = time_for(shape, items, start.size, Options { start: copy start, max_swaps: 0 })
    swapped = time_for(shape, items, start.size, Options { start: copy start, max_swaps: 200 })
    if swapped <= unswapped * 8 { return }
    times.extend([unswapped, swapped])
  }

  fail TooSlow { shape, times }
}

fn main() {
  many = List.filled_by(4000, at => at + 1)
  for shape in Shape.all {
    check_swaps(shape, many)
    check_swaps(shape, many.reversed())
  }

  rising = List.filled_by(size, at => at + 1)
  var shuffled = copy rising, rng = random.new(1)
  rng.shuffle(edit shuffled)
  orders = [rising, rising.reversed(), shuffled]
  for shape in Shape.all {
    // Other work on the machine can only add time, so each order keeps the best of three runs.
    var times = orders.map(items => time_for(shape, items))
    for _ in 0..2 {
      for at, items in orders { times[at] = min(times[at], time_for(shape, items)) }
    }

    if times.any(slow => times.any(fast => slow > fast * 8)) { fail TooSlow { shape, times } }
  }
}
