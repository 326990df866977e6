// Runs thousands of items through the built package, and checks the answer the slow way.

import medoids { Options }
import random
import ./support { gap, insist }

const size = 3000
const clumps = 6

fn total(points: [Int], weights: [Int], centers: [Int]) -> Int {
  var sum = 0
  for item, point in points {
    var nearest = Int.max_value()
    for center in centers { nearest = min(nearest, gap(point, points[center])) }
    sum += weights[item] * nearest
  }

  sum
}

// Thousands of items that stand for a few copies each score as those copies do.
fn check_copies(points: [Int]) {
  weights = List.filled_by(size, at => 1 + at % 5 / 2)
  options = Options { weights, weights_are_copies: true }
  merged = medoids.cluster(points, 2, 9, gap, options).best
  var copies = List<Int>()
  for item, weight in weights { copies.grow_by(weight, item) }
  written = medoids.cluster(copies.map(item => points[item]), clumps, clumps, gap).best
  for at, item in copies {
    insist((merged.item_silhouettes[item] - written.item_silhouettes[at]).abs() < 1e-12, "a score")
  }
}

fn main() {
  var rng = random.new(7)
  points = List.filled_by(size, at => at % clumps * 100_000 + rng.below(10_000))
  weights = List.filled_by(size, _ => rng.below(1_000_000))
  best = medoids.cluster(points, 2, 9, gap, Options { weights, fixed: [0] }).best
  centers = best.representatives()
  insist(centers.size == clumps and centers[0] == 0 and best.converged, "the representatives")
  for item, group in best.group_of { insist(centers[group] % clumps == item % clumps, "a group") }
  insist(best.total_distance == total(points, weights, centers), "the total")
  for slot in 1..clumps {
    var swapped = copy centers
    for candidate in 0..size {
      swapped[slot] = candidate
      insist(total(points, weights, swapped) >= best.total_distance, "a swap was missed")
    }
  }

  check_copies(points)
}
