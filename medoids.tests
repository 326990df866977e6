// The heart of `cluster`. Its other topics each have a file in tests/.

import ./model { World, are_close, replaced, world }
import ./test/support { gap }
import ./tests/surveys { expect_best, expect_sound, scores_of, survey_of }

// The groups

test "two clumps are grouped around their middles" {
  found = cluster([50, 0, 51, 1, 52, 2], 2, 2, gap).best
  expect found.groups.sorted_by(group => group.representative) == [
    Group { representative: 2, members: [0, 2, 4] },
    Group { representative: 3, members: [1, 3, 5] },
  ]

  expect found.total_distance == 4
}

test "a single item is its own group" {
  found = cluster(["only"], 1, 1, (_, _) => 0).best
  expect found.groups == [Group { representative: 0, members: [0] }]
  expect found.converged and found.silhouette == 0.0
}

test "identical items leave no group empty" {
  found = cluster(["a", "a", "a"], 3, 3, (_, _) => 0).best
  expect found.groups.map(group => group.members) == [[0], [1], [2]]
}

test "a tied item is in the earliest of its groups, with a start or without" {
  points = [(1, 2), (1, 1), (3, 2), (4, 1), (1, 0), (4, 3)]
  options = each(Options {}, Options { start: [5, 2, 1] })
  found = cluster(points, 3, 3, (a, b) => gap(a.0, b.0) + gap(a.1, b.1), options).best
  expect found.representatives() == [5, 2, 1] and found.total_distance == 4
  expect found.groups.map(group => group.members) == [[3, 5], [2], [0, 1, 4]]
  expect are_close(found.item_silhouettes, [0.25, 2.0 / 3.0, 0.0, 0.0, 0.625, 0.0])
}

test "a tie goes by the order of the groups, but a representative stays in its own" {
  expect cluster([0, 5, 10], 2, 2, gap, Options { fixed: [0, 2] }).best.group_of == [0, 0, 1]
  expect cluster([0, 5, 10], 2, 2, gap, Options { fixed: [2, 0] }).best.group_of == [1, 0, 0]
  expect cluster([5, 5, 5], 2, 2, gap, Options { fixed: [1, 0] }).best.group_of == [1, 0, 0]
}

test "a tie goes to the earlier group across blocks of centers too" {
  fixed = List.filled_by(130, at => 258 - 2 * at)
  found = cluster(List.filled_by(259, item => item), 130, 130, gap, Options { fixed }).best
  members = found.groups.map(group => group.members)
  expect members[0] == [257, 258] and members[63] == [131, 132] and members[64] == [129, 130]
  expect members[129] == [0] and found.total_distance == 129
  for odd in 1..258 by 2 { expect found.group_of[odd] == found.group_of[odd + 1] }
}

test "each count gets a sound clustering that no swap improves" (seed: u32) {
  given = world(seed)
  found = survey_of(given, 1, given.rows.size, Options {})
  expect found.tried.map(one => one.groups.size) == given.items().map(item => item + 1)
  for clustering in found.tried {
    expect_sound(given, clustering)
    expect clustering.converged and not given.can_improve(clustering.representatives(), [])
  }

  expect_best(found)
}

test "a count's clustering doesn't depend on the range around it" (seed: u32) {
  given = world(seed)
  for clustering in survey_of(given, 1, given.rows.size, Options {}).tried {
    count = clustering.groups.size
    expect survey_of(given, count, count, Options {}).tried == [clustering]
  }
}

// Fixed representatives

test "a fixed representative stays, however badly it's placed" {
  found = cluster([0, 1, 2, 50, 51, 52, 999], 2, 2, gap, Options { fixed: [0] }).best
  expect found.representatives() == [0, 6]
  expect found.group_of == [0, 0, 0, 0, 0, 0, 1]
}

test "fixed representatives come first, and the rest can't be improved" (seed: u32, count: u8) {
  given = world(seed)
  fixed = given.pick(1 + Int(count) % given.rows.size, seed)
  for clustering in survey_of(given, fixed.size, given.rows.size, Options { fixed }).tried {
    expect_sound(given, clustering)
    expect clustering.representatives()[..fixed.size] == fixed
    expect clustering.converged and not given.can_improve(clustering.representatives(), fixed)
  }
}

// Limits on the swaps

test "a search that's stopped early says so" {
  points = [0, 1, 2, 50, 51, 52]
  stopped = cluster(points, 2, 2, gap, Options { max_swaps: 0 }).best
  expect not stopped.converged and stopped.total_distance == 5
  finished = cluster(points, 2, 2, gap, Options { max_swaps: 1 }).best
  expect finished.converged and finished.swaps == [Swap { removed: 2, added: 1, total_distance: 4 }]
  expect cluster(points, 2, 2, gap, Options { max_swaps: -1 }) fails Problem.negative_max_swaps
}

test "a search that's stopped early is still sound" (seed: u32) {
  given = world(seed)
  for clustering in survey_of(given, 1, given.rows.size, Options { max_swaps: each(0, 1) }).tried {
    expect_sound(given, clustering)
    expect clustering.converged == not given.can_improve(clustering.representatives(), [])
  }
}

test "with no swaps, the representatives are the greedy picks" (seed: u32) {
  given = world(seed)
  fixed = given.pick(min(each(0, 2), given.rows.size), seed)
  options = Options { fixed, max_swaps: 0 }
  var picks = copy fixed
  for clustering in survey_of(given, max(fixed.size, 1), given.rows.size, options).tried {
    if picks.size < clustering.groups.size { picks.push(given.best_next(picks)) }
    expect clustering.representatives() == picks
  }
}

test "undoing the swaps moves no fixed item, and a limit keeps the first few" (seed: u32) {
  given = world(seed)
  fixed = given.pick(min(each(0, 1, 2), given.rows.size), seed)
  for full in survey_of(given, max(fixed.size, 1), given.rows.size, Options { fixed }).tried {
    var centers = full.representatives()
    for made, swap in reverse full.swaps {
      expect centers.has(swap.added) and not centers.has(swap.removed)
      expect not fixed.has(swap.added) and not fixed.has(swap.removed)
      expect swap.total_distance == given.total(centers)
      centers = replaced(centers, swap.added, swap.removed)
      stopped =
        survey_of(given, centers.size, centers.size, Options { fixed, max_swaps: made }).best
      expect stopped.swaps == full.swaps[..made] and stopped.representatives() == centers
    }

    expect full.starting_total == given.total(centers)
  }
}

// The best count

test "the silhouette finds how many clumps there are" (clumps: u8) {
  count = 2 + Int(clumps) % 4
  points = List.filled_by(5 * count, at => at % count * 100 + at / count)
  found = cluster(points, 1, 8, gap)
  expect found.best.groups.size == count
  expect found.best.groups.all(group => group.members.size == 5)
}

test "counts that score the same go to the fewest groups" {
  expect cluster([7, 7, 7, 7], 2, 4, gap).best.groups.size == 2
}

test "counts that only rounding parts go to the fewest groups" {
  found =
    cluster([0, 2, 3, 3, 3, 4, 6], 2, 3, gap, Options { weights_are_copies: each(false, true) })
  expect are_close(scores_of(found), [13.0 / 28.0, 13.0 / 28.0])
  expect found.best.groups.size == 2
}

test "a score that rounds to just above 0 doesn't beat a single group" {
  rows = [[0, 1, 2, 2, 2], [2, 0, 4, 2, 2], [1, 3, 0, 2, 4], [3, 3, 4, 0, 1], [1, 1, 2, 2, 0]]
  found = cluster([0, 1, 2, 3, 4], 1, 5, (from, to) => rows[from][to])
  expect are_close(scores_of(found), [0.0, 0.0, -31.0 / 150.0, -0.1, 0.0])
  expect found.best.groups.size == 1
}

test "more groups win by a lead of 1.7e-11, but not by one of 1.7e-15" {
  (weight, count) = each((1_000_000_000, 3), (10_000_000_000_000, 2))
  var weights = List.filled(7, weight)
  weights[1] += 1
  found = cluster([0, 2, 3, 3, 3, 4, 6], 2, 3, gap, Options { weights })
  expect found.tried[1].silhouette > found.tried[0].silhouette
  expect found.best.groups.size == count
}

fn best_of(scores: [F64]) -> Int {
  sample = cluster([0], 1, 1, gap).best
  find_best(scores.map(score => Clustering { ..sample, silhouette: score }))
}

test "a tie is measured from the highest score, and includes a gap of just 1e-12" {
  expect best_of([0.0, 0.8e-12, 1.6e-12]) == 1
  expect best_of([0.0, 0.8e-12, 1.6e-12, 2.4e-12]) == 2
  expect best_of([0.0, -0.5, 0.8e-12]) == 0
  expect best_of([0.0, 1e-12]) == 0
  expect best_of([0.0, 1.0001e-12]) == 1

  // This subtraction rounds down, so it leaves a gap of a little over 1e-12.
  expect best_of([0.25 - 1e-12, 0.25]) == 1
}

// The largest numbers

test "the longest distances that are allowed overflow nothing" (seed: u32) {
  small = world(seed)
  limit = Int.max_value() / small.weights.sum()
  rows = small.rows.map(row => row.map(length => if length == 0 { 0 } else { limit - length % 2 }))
  given = World { ..small, rows }
  for clustering in survey_of(given, 1, rows.size, Options {}).tried {
    expect clustering.total_distance == given.total(clustering.representatives())
    expect not given.can_improve(clustering.representatives(), [])
    expect -1.0 <= clustering.silhouette <= 1.0
  }
}

test "a distance or a weight may be the largest Int" {
  largest = Int.max_value()
  far = cluster([0, 1, 2], 1, 3, (a, b) => if a == b { 0 } else { largest }, Options {
    weights: [0, 0, 1],
    fixed: [0],
  })

  expect far.tried.map(one => one.total_distance) == [largest, 0, 0]
  heavy = cluster([0, 1], 1, 2, gap, Options { weights: [1, largest - 1], fixed: [0] })
  expect heavy.tried.map(one => one.total_distance) == [largest - 1, 0]
}
