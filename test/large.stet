// Runs thousands of items through the built package, and checks the answer the slow way.

import medoids { Options }
import random

const size = 3000
const clumps = 6

data Wrong { what: Text }

fn insist(holds: Bool, what: Str) {
  if not holds { fail Wrong { what } }
}

fn gap(a: Int, b: Int) -> Int { (a - b).abs() }

fn total(points: [Int], weights: [Int], centers: [Int]) -> Int {
  var sum = 0
  for item, point in points {
    var nearest = Int.max_value()
    for center in centers { nearest = min(nearest, gap(point, points[center])) }
    sum += weights[item] * nearest
  }

  sum
}

fn main() {
  var rng = random.new(7)
  points = List.filled_by(size, at => at % clumps * 100_000 + rng.below(10_000))
  weights = List.filled_by(size, _ => rng.below(1_000_000))
  best = medoids.cluster(points, 2, 9, gap, Options { weights, fixed: [0] }).best
  centers = best.representatives()
  insist(centers.size == clumps and centers[0] == 0 and best.converged, "the representatives")
  for item, group in best.group_of { insist(centers[group] % clumps == item % clumps, "a group") }
  insist(best.total_distance == total(points, weights, centers), "the total")
  for slot in 1..clumps {
    var swapped = copy centers
    for candidate in 0..size {
      swapped[slot] = candidate
      insist(total(points, weights, swapped) >= best.total_distance, "a swap was missed")
    }
  }
}
