// Checks that the order in which the items come doesn't make the built package slow.

import random
import ./shapes { Shape, TooSlow, time_for }

const size = 1500
const group_count = 300

fn main() {
  rising = List.filled_by(size, at => at + 1)
  var shuffled = copy rising, rng = random.new(1)
  rng.shuffle(edit shuffled)
  orders = [rising, rising.reversed(), shuffled]
  for shape in Shape.all {
    // Other work on the machine can only add time, so each order keeps the best of three runs.
    var times = orders.map(items => time_for(shape, items, group_count))
    for _ in 0..2 {
      for at, items in orders {
        times[at] = min(times[at], time_for(shape, items, group_count))
      }
    }

    if times.any(slow => times.any(fast => slow > fast * 8)) { fail TooSlow { shape, times } }
  }
}
