// Runs large collections through the built package with a limit on the shortlist.

import medoids { Clustering, Options, Survey }
import ./support { blocks_apart, gap, insist, scatter }

const shortlist_size = 200
const lowest_total = 2_000_000_100

fn clump(point: Int) -> Int { point / 10_000_000 }

// Returns the survey, having checked that its shortlist is full, and that no more was measured than
// that needs.
fn limited_survey<T>(
  items: [T],
  fewest: Int,
  most: Int,
  distance: fn(T, T) -> Int,
  options: Options,
) -> Survey {
  var calls = 0
  found = medoids.cluster(
    items,
    fewest,
    most,
    (a, b) => {
      calls += 1
      distance(a, b)
    },
    Options { ..options, max_candidates: shortlist_size },
  )

  insist(found.shortlist.size == shortlist_size, "the shortlist's size")
  insist(calls <= items.size * shortlist_size, "the number of distances")
  found
}

// Returns the best clustering, having checked that its groups are the six clumps.
fn find_clumps(points: [Int], fewest: Int, most: Int, weights: List<Int>?) -> Clustering {
  found = limited_survey(points, fewest, most, gap, Options { weights })
  centers = found.best.representatives().map(center => points[center])
  insist(centers.size == 6 and found.best.converged, "the representatives")
  var total = 0
  for item, group in found.best.group_of {
    insist(clump(points[item]) == clump(centers[group]), "a group")
    weight = if weights is some(given) { given[item] } else { 1 }
    total += weight * gap(points[item], centers[group])
  }

  insist(found.best.total_distance == total, "the total")
  found.best
}

// The numbers are in five clumps of 40,000 and a far-off one of 20.
fn check_clumps() {
  points = List.filled_by(200_020, at => {
    if at < 200_000 { at % 5 * 10_000_000 + at / 5 } else { 10_000_000_000 + at - 200_000 }
  })

  for order in [points, points.sorted()] {
    total = find_clumps(order, 2, 8, none).total_distance
    insist(total * 100 <= lowest_total * 102, "a total is over 2% too high")
  }

  var weights = List.filled(points.size, 1)
  weights[777] = 1_000_000
  insist(find_clumps(points, 6, 6, weights).representatives().has(777), "the heavy item")
}

fn check_starts() {
  points = scatter(0, 200_000)
  long = List.filled_by(1000, item => item)
  crowded = limited_survey(points, 2, 3, blocks_apart, Options { start: long }).shortlist
  insist(crowded == long[..shortlist_size], "a long start's shortlist")
  picked = limited_survey(points, 2, 3, blocks_apart, Options {}).shortlist
  mixed = limited_survey(points, 2, 3, blocks_apart, Options { start: [0, 1, 2] }).shortlist
  insist(mixed[..3] == [0, 1, 2], "a short start's own items")
  insist(mixed[3..].all(item => picked.has(item)), "a short start's picks")

  // Even a start that lists every item gets no more than the limit.
  start = List.filled_by(points.size, item => item)
  found = medoids.cluster(points, 10, 10, blocks_apart, Options { start, max_candidates: 50 })
  insist(found.shortlist == start[..50], "the longest start's shortlist")
}

fn main() {
  check_clumps()
  check_starts()
}
