// Checks that the swaps from a poor start are cheap in the built package.

import medoids { Options }
import ./shapes { Shape, TooSlow, time_for }

// Whichever items a swap disturbs, it should cost far less than a look at the whole table. So 200
// of them can't take many times as long as the rest of the call, which needs a few such looks.
fn check_swaps(shape: Shape, items: [Int]) {
  start = List.filled_by(items.size / 2, item => item)
  var times = List<Duration>()
  for _ in 0..3 {
    unswapped = time_for(shape, items, start.size, Options { start: copy start, max_swaps: 0 })
    swapped = time_for(shape, items, start.size, Options { start: copy start, max_swaps: 200 })
    if swapped <= unswapped * 8 { return }
    times.extend([unswapped, swapped])
  }

  fail TooSlow { shape, times }
}

fn main() {
  items = List.filled_by(4000, at => at + 1)
  for shape in Shape.all {
    check_swaps(shape, items)
    check_swaps(shape, items.reversed())
  }
}
