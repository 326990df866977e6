// Times the package on made-up points. Its arguments are a shape (clumps, even or line), the number
// of points, the fewest and most groups, and perhaps the size of the shortlist.

import medoids
import random

data Point { x: Int, y: Int }

type Shape = clumps | even | line

fn blocks_apart(a: Point, b: Point) -> Int { (a.x - b.x).abs() + (a.y - b.y).abs() }

fn points(shape: Shape, size: Size) -> List<Point> {
  var rng = random.new(1)
  List.filled_by(size, at => match shape {
    // There are six clumps.
    :clumps => Point { x: at % 3 * 5000 + rng.below(1000), y: at % 2 * 5000 + rng.below(1000) }
    :even => Point { x: rng.below(10_000), y: rng.below(10_000) }
    // Sorted points are a hard case, since the search meets many small improvements in a row.
    :line => Point { x: at, y: 0 }
  })
}

data Usage {}

Usage is Shown {
  fn text(self) -> Text {
    "usage: bench clumps|even|line POINTS FEWEST MOST [SHORTLIST]"
  }
}

fn number(text: Str) -> Size { Size.of(text.to_int() else fail Usage {}) else fail Usage {} }

fn main() {
  args = Env.args()
  [shape, size, fewest, most, ..] = args else fail Usage {}
  if args.size > 5 { fail Usage {} }
  var options = medoids.Options {}
  if args.get(4) is some(limit) { options.max_candidates = number("{limit}") }
  items = points(Shape.from_name("{shape}") else fail Usage {}, number("{size}"))
  began = Clock.monotonic()
  found = medoids.cluster(items, number("{fewest}"), number("{most}"), blocks_apart, options)
  swaps = found.tried.sum(one => one.swaps.size)
  Console.print("best: {found.best.groups.size} groups, total {found.best.total_distance}")
  Console.print("silhouette: {found.best.silhouette.to_fixed(3)}")
  Console.print("converged: {found.tried.all(one => one.converged)}")
  Console.print("{swaps} swaps in {Clock.monotonic() - began}")
}
