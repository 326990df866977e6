// Regroups scattered points through the built package as they grow, with and without a shortlist.

import medoids { Clustering, Options }
import random
import ./support { insist }

const count = 10

data Point { x: Int, y: Int }

fn blocks_apart(a: Point, b: Point) -> Int { (a.x - b.x).abs() + (a.y - b.y).abs() }

fn scattered(size: Size, seed: u32) -> List<Point> {
  var rng = random.new(seed)
  List.filled_by(size, _ => Point { x: rng.below(10_000), y: rng.below(10_000) })
}

// These points of the scatter are the same on every run, and need no generator.
fn scatter(first: Int, size: Size) -> List<Point> {
  List.filled_by(size, at => {
    i = first + at
    Point { x: 7919 * i * i % 100_003, y: 104_729 * (i * i * i % 100_019) % 100_019 }
  })
}

fn total(points: [Point], centers: [Int]) -> Int {
  points.sum(point => {
    centers.map(center => blocks_apart(point, points[center])).min() else panic("there's a center")
  })
}

fn group(points: [Point], options: Options) -> Clustering {
  medoids.cluster(points, count, count, blocks_apart, options).best
}

// Returns how many representatives were replaced when the first `size` points grew to all of them.
fn regroup(points: [Point], size: Size, options: Options) -> Int {
  start = group(points[..size], options).representatives()
  grown = group(points, Options { ..options, start })
  centers = grown.representatives()
  insist(grown.starting_total == total(points, start), "the starting total")
  insist(grown.converged and total(points, centers) <= grown.starting_total, "the total")

  again = group(points, Options { ..options, start: centers })
  insist(
    again.representatives() == centers and again.swaps.is_empty(),
    "a result that's given back",
  )
  insist(again.total_distance == grown.total_distance, "its total")
  start.count(item => not centers.has(item))
}

// Returns the shortlist for a limit of 200, having checked that no more was measured than it needs.
fn shortlist_of(points: [Point], start: List<Int>) -> List<Int> {
  var calls = 0
  found = medoids.cluster(
    points,
    2,
    3,
    (a, b) => {
      calls += 1
      blocks_apart(a, b)
    },
    Options { start, max_candidates: 200 },
  )

  insist(found.shortlist.size == 200, "the shortlist's size")
  insist(calls <= points.size * 200, "the number of distances")
  found.shortlist
}

fn check_limit() {
  points = scatter(0, 200_000)
  long = List.filled_by(1000, item => item)
  insist(shortlist_of(points, long) == long[..200], "a long start's shortlist")
  picked = shortlist_of(points, [])
  mixed = shortlist_of(points, [0, 1, 2])
  insist(mixed[..3] == [0, 1, 2], "a short start's own items")
  insist(mixed[3..].all(item => picked.has(item)), "a short start's picks")
}

// Adds a few points to 2,000, forty times over, and regroups them with a limit of 200.
fn check_few_added(added: Size, most_lost: Int) {
  size = 2000 + added
  var lost = 0, totals = 0
  for trial in 0..40 {
    points = scatter(size * trial, size)
    start = group(points[..2000], Options { max_candidates: 200 }).representatives()
    grown = group(points, Options { max_candidates: 200, start })
    lost += start.count(item => not grown.representatives().has(item))
    totals += grown.total_distance
  }

  insist(lost <= most_lost, "adding {added} lost {lost} of 400 representatives")
  insist(totals <= 40 * 31_500_000, "adding {added} gave a mean total of {totals / 40}")
}

fn main() {
  check_few_added(1, 40)
  check_few_added(20, 80)
  check_limit()

  var replaced = 0, replaced_afresh = 0
  for seed in 0..20 {
    points = scattered(306, u32(seed))
    replaced += regroup(points, 300, Options {})
    before = group(points[..300], Options {}).representatives()
    afresh = group(points, Options {}).representatives()
    replaced_afresh += before.count(item => not afresh.has(item))
  }

  insist(replaced * 2 <= replaced_afresh, "a start should spare most of the relabeling")

  large = scattered(102_000, 1)
  _ = regroup(large, 100_000, Options { max_candidates: 200 })

  // However long the start is, only what a count could use is measured.
  start = List.filled_by(large.size, item => item)
  found = medoids.cluster(large, count, count, blocks_apart, Options { start, max_candidates: 50 })
  insist(found.shortlist == start[..50], "the shortlist")
}
