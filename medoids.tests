import ./model { World, are_close, replaced, world }
import ./test/support { gap }
import ./tests/surveys {
  centers_of, expect_best, expect_sound, expect_sound_for_shortlist, numbers, scores_of, started,
  survey_of, totals_of,
}

test "two clumps are grouped around their middles" {
  found = cluster([50, 0, 51, 1, 52, 2], 2, 2, gap).best
  expect found.groups.sorted_by(group => group.representative) == [
    Group { representative: 2, members: [0, 2, 4] },
    Group { representative: 3, members: [1, 3, 5] },
  ]

  expect found.total_distance == 4
}

test "identical items leave no group empty" {
  found = cluster(["a", "a", "a"], 3, 3, (_, _) => 0).best
  expect found.groups.map(group => group.members) == [[0], [1], [2]]
}

test "the silhouette finds how many clumps there are" (clumps: u8) {
  count = 2 + Int(clumps) % 4
  points = List.filled_by(5 * count, at => at % count * 100 + at / count)
  found = cluster(points, 1, 8, gap)
  expect found.best.groups.size == count
  expect found.best.groups.all(group => group.members.size == 5)
}

test "counts that score the same go to the fewest groups" {
  expect cluster([7, 7, 7, 7], 2, 4, gap).best.groups.size == 2
}

test "counts that only rounding parts go to the fewest groups" {
  found =
    cluster([0, 2, 3, 3, 3, 4, 6], 2, 3, gap, Options { weights_are_copies: each(false, true) })
  expect are_close(scores_of(found), [13.0 / 28.0, 13.0 / 28.0])
  expect found.best.groups.size == 2
}

test "a score that rounds to just above 0 doesn't beat a single group" {
  rows = [[0, 1, 2, 2, 2], [2, 0, 4, 2, 2], [1, 3, 0, 2, 4], [3, 3, 4, 0, 1], [1, 1, 2, 2, 0]]
  found = cluster([0, 1, 2, 3, 4], 1, 5, (from, to) => rows[from][to])
  expect are_close(scores_of(found), [0.0, 0.0, -31.0 / 150.0, -0.1, 0.0])
  expect found.best.groups.size == 1
}

test "more groups win by a lead of 1.7e-11, but not by one of 1.7e-15" {
  (weight, count) = each((1_000_000_000, 3), (10_000_000_000_000, 2))
  var weights = List.filled(7, weight)
  weights[1] += 1
  found = cluster([0, 2, 3, 3, 3, 4, 6], 2, 3, gap, Options { weights })
  expect found.tried[1].silhouette > found.tried[0].silhouette
  expect found.best.groups.size == count
}

fn best_of(scores: [F64]) -> Int {
  sample = cluster([0], 1, 1, gap).best
  find_best(scores.map(score => Clustering { ..sample, silhouette: score }))
}

test "a tie is measured from the highest score, and includes a gap of just 1e-12" {
  expect best_of([0.0, 0.8e-12, 1.6e-12]) == 1
  expect best_of([0.0, 0.8e-12, 1.6e-12, 2.4e-12]) == 2
  expect best_of([0.0, -0.5, 0.8e-12]) == 0
  expect best_of([0.0, 1e-12]) == 0
  expect best_of([0.0, 1.0001e-12]) == 1

  // This subtraction rounds down, so it leaves a gap of a little over 1e-12.
  expect best_of([0.25 - 1e-12, 0.25]) == 1
}

test "each count gets a sound clustering that no swap improves" (seed: u32) {
  given = world(seed)
  found = survey_of(given, 1, given.rows.size, Options {})
  expect found.tried.map(one => one.groups.size) == given.items().map(item => item + 1)
  for clustering in found.tried {
    expect_sound(given, clustering)
    expect clustering.converged and not given.can_improve(clustering.representatives(), [])
  }

  expect_best(found)
}

test "a count's clustering doesn't depend on the range around it" (seed: u32) {
  given = world(seed)
  for clustering in survey_of(given, 1, given.rows.size, Options {}).tried {
    count = clustering.groups.size
    expect survey_of(given, count, count, Options {}).tried == [clustering]
  }
}

test "a fixed representative stays, however badly it's placed" {
  found = cluster([0, 1, 2, 50, 51, 52, 999], 2, 2, gap, Options { fixed: [0] }).best
  expect found.representatives() == [0, 6]
  expect found.group_of == [0, 0, 0, 0, 0, 0, 1]
}

test "fixed representatives come first, and the rest can't be improved" (seed: u32, count: u8) {
  given = world(seed)
  fixed = given.pick(1 + Int(count) % given.rows.size, seed)
  for clustering in survey_of(given, fixed.size, given.rows.size, Options { fixed }).tried {
    expect_sound(given, clustering)
    expect clustering.representatives()[..fixed.size] == fixed
    expect clustering.converged and not given.can_improve(clustering.representatives(), fixed)
  }
}

test "a search that's stopped early says so" {
  points = [0, 1, 2, 50, 51, 52]
  stopped = cluster(points, 2, 2, gap, Options { max_swaps: 0 }).best
  expect not stopped.converged and stopped.total_distance == 5
  finished = cluster(points, 2, 2, gap, Options { max_swaps: 1 }).best
  expect finished.converged and finished.swaps == [Swap { removed: 2, added: 1, total_distance: 4 }]
  expect cluster(points, 2, 2, gap, Options { max_swaps: -1 }) fails Problem.negative_max_swaps
}

test "with no swaps, the representatives are the greedy picks" (seed: u32) {
  given = world(seed)
  fixed = given.pick(min(each(0, 2), given.rows.size), seed)
  options = Options { fixed, max_swaps: 0 }
  var picks = copy fixed
  for clustering in survey_of(given, max(fixed.size, 1), given.rows.size, options).tried {
    if picks.size < clustering.groups.size { picks.push(given.best_next(picks)) }
    expect clustering.representatives() == picks
  }
}

test "a search that's stopped early is still sound" (seed: u32) {
  given = world(seed)
  for clustering in survey_of(given, 1, given.rows.size, Options { max_swaps: each(0, 1) }).tried {
    expect_sound(given, clustering)
    expect clustering.converged == not given.can_improve(clustering.representatives(), [])
  }
}

test "undoing the swaps moves no fixed item, and a limit keeps the first few" (seed: u32) {
  given = world(seed)
  fixed = given.pick(min(each(0, 1, 2), given.rows.size), seed)
  for full in survey_of(given, max(fixed.size, 1), given.rows.size, Options { fixed }).tried {
    var centers = full.representatives()
    for made, swap in reverse full.swaps {
      expect centers.has(swap.added) and not centers.has(swap.removed)
      expect not fixed.has(swap.added) and not fixed.has(swap.removed)
      expect swap.total_distance == given.total(centers)
      centers = replaced(centers, swap.added, swap.removed)
      stopped =
        survey_of(given, centers.size, centers.size, Options { fixed, max_swaps: made }).best
      expect stopped.swaps == full.swaps[..made] and stopped.representatives() == centers
    }

    expect full.starting_total == given.total(centers)
  }
}

test "the longest distances that are allowed overflow nothing" (seed: u32) {
  small = world(seed)
  limit = Int.max_value() / small.weights.sum()
  rows = small.rows.map(row => row.map(length => if length == 0 { 0 } else { limit - length % 2 }))
  given = World { ..small, rows }
  for clustering in survey_of(given, 1, rows.size, Options {}).tried {
    expect clustering.total_distance == given.total(clustering.representatives())
    expect not given.can_improve(clustering.representatives(), [])
    expect -1.0 <= clustering.silhouette <= 1.0
  }
}

test "a distance or a weight may be the largest Int" {
  largest = Int.max_value()
  far = cluster([0, 1, 2], 1, 3, (a, b) => if a == b { 0 } else { largest }, Options {
    weights: [0, 0, 1],
    fixed: [0],
  })

  expect far.tried.map(one => one.total_distance) == [largest, 0, 0]
  heavy = cluster([0, 1], 1, 2, gap, Options { weights: [1, largest - 1], fixed: [0] })
  expect heavy.tried.map(one => one.total_distance) == [largest - 1, 0]
}

test "a single item is its own group" {
  found = cluster(["only"], 1, 1, (_, _) => 0).best
  expect found.groups == [Group { representative: 0, members: [0] }]
  expect found.converged and found.silhouette == 0.0
}

test "each count begins from as much of the start as it needs, and then from greedy picks" {
  options = Options { start: [6, 0], max_swaps: 0 }
  found = cluster(numbers, 1, 3, gap, options)
  expect centers_of(found) == [[6], [6, 0], [6, 0, 4]] and totals_of(found) == [106, 20, 10]
  expect found.tried.all(one => not one.converged)
  weighted = cluster(numbers, 1, 3, gap, Options { ..options, weights: [1, 1, 1, 1, 1, 3, 1] })
  expect centers_of(weighted)[2] == [6, 0, 5] and totals_of(weighted)[2] == 10
}

test "an item that replaces one of the start takes its place in the order" {
  found = cluster(numbers, 2, 2, gap, Options { start: [6, 0] }).best
  expect found.starting_total == 20 and found.total_distance == 11 and found.converged
  expect found.representatives() == [5, 1] or found.representatives() == [5, 2]
}

test "a start that no swap improves is kept, even if another ties with it" {
  start: List<Int> = [5, each(1, 2)]
  found = cluster(numbers, 2, 2, gap, Options { start }).best
  expect found.representatives() == start and found.total_distance == 11
  expect found.swaps == [] and found.converged
}

test "a tied item is in the earliest of its groups, with a start or without" {
  points = [(1, 2), (1, 1), (3, 2), (4, 1), (1, 0), (4, 3)]
  options = each(Options {}, Options { start: [5, 2, 1] })
  found = cluster(points, 3, 3, (a, b) => gap(a.0, b.0) + gap(a.1, b.1), options).best
  expect found.representatives() == [5, 2, 1] and found.total_distance == 4
  expect found.groups.map(group => group.members) == [[3, 5], [2], [0, 1, 4]]
  expect are_close(found.item_silhouettes, [0.25, 2.0 / 3.0, 0.0, 0.0, 0.625, 0.0])
}

test "a tie goes by the order of the groups, but a representative stays in its own" {
  expect cluster([0, 5, 10], 2, 2, gap, Options { fixed: [0, 2] }).best.group_of == [0, 0, 1]
  expect cluster([0, 5, 10], 2, 2, gap, Options { fixed: [2, 0] }).best.group_of == [1, 0, 0]
  expect cluster([5, 5, 5], 2, 2, gap, Options { fixed: [1, 0] }).best.group_of == [1, 0, 0]
}

test "an empty start leaves it all to the greedy picks" {
  found = cluster(numbers, 2, 2, gap, Options { start: [] }).best
  expect found.representatives() == [2, 5] and found.swaps.size == 1 and found.starting_total == 13
}

test "a grown collection changes only the representative that lowers the total" {
  grown = numbers + [27, 28]
  found = cluster(grown, 2, 2, gap, Options { start: [5, 2] }).best
  expect found.starting_total == 24 and found.total_distance == 19 and found.converged
  expect found.representatives() == [6, 2]
  expect cluster(grown, 2, 2, gap).best.representatives() == [6, 1]
}

test "fixed items come before the start, and count once if they're in it" {
  options = Options { fixed: [4], start: [0, 4, 6] }
  stopped = cluster(numbers, 2, 3, gap, Options { ..options, max_swaps: 0 })
  expect centers_of(stopped) == [[4, 0], [4, 0, 6]] and totals_of(stopped) == [16, 10]
  found = cluster(numbers, 2, 2, gap, options).best
  expect found.representatives() == [4, 1] or found.representatives() == [4, 2]
  expect found.total_distance == 12 and found.converged
}

test "a start can be better than what the greedy picks lead to" {
  points = [5, 7, 11, 12, 14, 20]
  afresh = cluster(points, 2, 2, gap).best
  expect afresh.representatives() == [2, 5] and afresh.total_distance == 14 and afresh.converged
  found = cluster(points, 2, 2, gap, Options { start: [0, 3] }).best
  expect found.representatives() == [0, 3] and found.total_distance == 13 and found.swaps == []
}

// Tries every count that the options allow.
fn widest_survey(given: World, options: Options) -> Survey {
  fewest = max(options.fixed.size, 1)
  most = survey_of(given, fewest, fewest, options).shortlist.size
  survey_of(given, fewest, most, options)
}

test "the swaps lead from the fixed items, the start and greedy picks, and never up" (seed: u32) {
  whole = world(seed)
  options = Options { ..started(whole, seed), max_swaps: each(none, some(0), some(1)) }
  found = widest_survey(whole, options)
  given = whole.with_shortlist(found.shortlist)
  for clustering in found.tried {
    var centers = given.beginning(options.fixed, options.start, clustering.groups.size)
    expect clustering.starting_total == given.total(centers)
    expect given.total(clustering.representatives()) <= given.total(centers)
    for swap in clustering.swaps { centers = replaced(centers, swap.removed, swap.added) }
    expect clustering.representatives() == centers
    expect clustering.converged == not given.can_improve(centers, options.fixed)
  }
}

test "with a start, each count gets a sound clustering, whatever the range" (seed: u32) {
  given = world(seed)
  options = started(given, seed)
  found = widest_survey(given, options)
  expect_sound_for_shortlist(given, found, options.fixed)
  for clustering in found.tried {
    count = clustering.groups.size
    alone = survey_of(given, count, count, options)
    expect alone.tried == [clustering] and alone.shortlist == found.shortlist
  }
}

test "a converged clustering that's given back stays as it is, unless that frees a place" (
  seed: u32,
) {
  is_symmetric = each(false, true)
  given = if is_symmetric { world(seed).mirrored() } else { world(seed) }
  options = Options {
    ..started(given, seed),
    is_symmetric,
    max_swaps: each(none, some(0), some(1)),
  }

  found = widest_survey(given, options)
  picked = widest_survey(given, Options { ..options, start: [] }).shortlist
  for first in found.tried.filter(one => one.converged) {
    start = first.representatives()
    second = survey_of(given, start.size, start.size, Options { ..options, start })
    frees_place = found.shortlist != picked
      and options.start.any(item => found.shortlist.has(item) and not start.has(item))
    expect frees_place or second.shortlist == found.shortlist

    // Only a pick that takes a freed place can give the search anything new.
    again = second.best
    if frees_place and given.with_shortlist(second.shortlist).can_improve(start, options.fixed) {
      expect again.starting_total == first.total_distance
      expect again.total_distance < first.total_distance or options.max_swaps == 0
      continue
    }

    expect again.representatives() == start and again.total_distance == first.total_distance
    expect again.swaps == [] and again.converged and again.groups == first.groups
    if second.shortlist == found.shortlist {
      expect again == Clustering { ..first, starting_total: first.total_distance, swaps: [] }
    }
  }
}
