// Five shapes of data, for the scripts that time the package.

import medoids { Options }
import ./support { gap }

// Items are numbers, which are also their weights. In `unrelated` they have nothing in common, in
// `star` every route goes through a hub, and in `tree` each branch is longer than the last.
pub type Shape = unrelated | star | tree | line | scattered

pub data TooSlow { shape: Shape, times: List<Duration> }

fn distance(shape: Shape, a: Int, b: Int) -> Int {
  if a == b { return 0 }
  match shape {
    :unrelated => 100
    :star => a + b
    :tree => max(a, b)
    :line => gap(a, b)
    :scattered => (a * a * b + a * 7919) % 1009
  }
}

pub fn time_for(shape: Shape, items: [Int], count: Int, given: Options = Options {}) -> Duration {
  options = Options { ..given, weights: copy items }
  began = Clock.monotonic()
  _ = medoids.cluster(items, count, count, (a, b) => distance(shape, a, b), options)
  Clock.monotonic() - began
}
