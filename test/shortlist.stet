// Runs 200,020 numbers through the built package with a shortlist of 200. They're in five clumps of
// 40,000 and a far-off one of 20.

import medoids { Clustering, Options }
import ./support { gap, insist }

const size = 200_020
const shortlist_size = 200
const lowest_total = 2_000_000_100

fn clump(point: Int) -> Int { point / 10_000_000 }

// Returns the best clustering, having checked that its groups are the six clumps.
fn find_clumps(points: [Int], fewest: Int, most: Int, weights: List<Int>?) -> Clustering {
  var calls = 0
  found = medoids.cluster(
    points,
    fewest,
    most,
    (a, b) => {
      calls += 1
      gap(a, b)
    },
    Options { weights, max_candidates: shortlist_size },
  )

  insist(found.shortlist.size == shortlist_size, "the shortlist")
  insist(calls <= size * shortlist_size, "the number of distances")
  centers = found.best.representatives().map(center => points[center])
  insist(centers.size == 6 and found.best.converged, "the representatives")
  var total = 0
  for item, group in found.best.group_of {
    insist(clump(points[item]) == clump(centers[group]), "a group")
    weight = if weights is some(given) { given[item] } else { 1 }
    total += weight * gap(points[item], centers[group])
  }

  insist(found.best.total_distance == total, "the total")
  found.best
}

fn main() {
  points = List.filled_by(size, at => {
    if at < 200_000 { at % 5 * 10_000_000 + at / 5 } else { 10_000_000_000 + at - 200_000 }
  })

  for order in [points, points.sorted()] {
    total = find_clumps(order, 2, 8, none).total_distance
    insist(total * 100 <= lowest_total * 102, "a total is over 2% too high")
  }

  var weights = List.filled(size, 1)
  weights[777] = 1_000_000
  insist(find_clumps(points, 6, 6, weights).representatives().has(777), "the heavy item")
}
