// Regroups scattered points through the built package as they grow, with and without a shortlist.

import medoids { Clustering, Options }
import ./support { Point, blocks_apart, insist, scatter }

const count = 10

fn total(points: [Point], centers: [Int]) -> Int {
  points.sum(point => {
    centers.map(center => blocks_apart(point, points[center])).min() else panic("there's a center")
  })
}

fn group(points: [Point], options: Options) -> Clustering {
  medoids.cluster(points, count, count, blocks_apart, options).best
}

// Returns how many representatives were replaced when the first `size` points grew to all of them.
fn regroup(points: [Point], size: Size, options: Options) -> Int {
  start = group(points[..size], options).representatives()
  grown = group(points, Options { ..options, start })
  centers = grown.representatives()
  insist(grown.starting_total == total(points, start), "the starting total")
  insist(grown.converged and total(points, centers) <= grown.starting_total, "the total")

  again = group(points, Options { ..options, start: centers })
  insist(
    again.representatives() == centers and again.swaps.is_empty(),
    "a result that's given back",
  )
  insist(again.total_distance == grown.total_distance, "its total")
  start.count(item => not centers.has(item))
}

// Adds a few points to 2,000, forty times over, and regroups them with a limit of 200.
fn check_few_added(added: Size, most_lost: Int) {
  size = 2000 + added
  var lost = 0, totals = 0
  for trial in 0..40 {
    points = scatter(size * trial, size)
    start = group(points[..2000], Options { max_candidates: 200 }).representatives()
    grown = group(points, Options { max_candidates: 200, start })
    lost += start.count(item => not grown.representatives().has(item))
    totals += grown.total_distance
  }

  insist(lost <= most_lost, "adding {added} lost {lost} of 400 representatives")
  insist(totals <= 40 * 31_500_000, "adding {added} gave a mean total of {totals / 40}")
}

fn main() {
  check_few_added(1, 40)
  check_few_added(20, 80)

  var replaced = 0, replaced_afresh = 0
  for trial in 0..20 {
    points = scatter(306 * trial, 306)
    replaced += regroup(points, 300, Options {})
    before = group(points[..300], Options {}).representatives()
    afresh = group(points, Options {}).representatives()
    replaced_afresh += before.count(item => not afresh.has(item))
  }

  insist(replaced * 2 <= replaced_afresh, "a start should spare most of the relabeling")

  _ = regroup(scatter(0, 102_000), 100_000, Options { max_candidates: 200 })
}
