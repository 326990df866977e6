// Searches that begin from `start`, and results that are given back.

import /medoids { Clustering, Options, Survey, Swap, cluster }
import /model { World, replaced, world }
import /test/support { gap }
import ./surveys { centers_of, expect_sound_for_shortlist, numbers, started, survey_of, totals_of }

// Tries every count that the options allow.
fn widest_survey(given: World, options: Options) -> Survey {
  fewest = max(options.fixed.size, 1)
  most = survey_of(given, fewest, fewest, options).shortlist.size
  survey_of(given, fewest, most, options)
}

test "each count begins from as much of the start as it needs, and then from greedy picks" {
  options = Options { start: [6, 0], max_swaps: 0 }
  found = cluster(numbers, 1, 3, gap, options)
  expect centers_of(found) == [[6], [6, 0], [6, 0, 4]] and totals_of(found) == [106, 20, 10]
  expect found.tried.all(one => not one.converged)
  weighted = cluster(numbers, 1, 3, gap, Options { ..options, weights: [1, 1, 1, 1, 1, 3, 1] })
  expect centers_of(weighted)[2] == [6, 0, 5] and totals_of(weighted)[2] == 10
}

test "an empty start leaves it all to the greedy picks" {
  found = cluster(numbers, 2, 2, gap, Options { start: [] }).best
  expect found.representatives() == [2, 5] and found.swaps.size == 1 and found.starting_total == 13
}

test "fixed items come before the start, and count once if they're in it" {
  options = Options { fixed: [4], start: [0, 4, 6] }
  stopped = cluster(numbers, 2, 3, gap, Options { ..options, max_swaps: 0 })
  expect centers_of(stopped) == [[4, 0], [4, 0, 6]] and totals_of(stopped) == [16, 10]
  found = cluster(numbers, 2, 2, gap, options).best
  expect found.representatives() == [4, 1] or found.representatives() == [4, 2]
  expect found.total_distance == 12 and found.converged
}

test "an item that replaces one of the start takes its place in the order" {
  found = cluster(numbers, 2, 2, gap, Options { start: [6, 0] }).best
  expect found.starting_total == 20 and found.total_distance == 11 and found.converged
  expect found.representatives() == [5, 1] or found.representatives() == [5, 2]
}

test "a start that no swap improves is kept, even if another ties with it" {
  start: List<Int> = [5, each(1, 2)]
  found = cluster(numbers, 2, 2, gap, Options { start }).best
  expect found.representatives() == start and found.total_distance == 11
  expect found.swaps == [] and found.converged
}

test "a start can be better than what the greedy picks lead to" {
  points = [5, 7, 11, 12, 14, 20]
  afresh = cluster(points, 2, 2, gap).best
  expect afresh.representatives() == [2, 5] and afresh.total_distance == 14 and afresh.converged
  found = cluster(points, 2, 2, gap, Options { start: [0, 3] }).best
  expect found.representatives() == [0, 3] and found.total_distance == 13 and found.swaps == []
}

test "the swaps lead from the fixed items, the start and greedy picks, and never up" (seed: u32) {
  whole = world(seed)
  options = Options { ..started(whole, seed), max_swaps: each(none, some(0), some(1)) }
  found = widest_survey(whole, options)
  given = whole.with_shortlist(found.shortlist)
  for clustering in found.tried {
    var centers = given.beginning(options.fixed, options.start, clustering.groups.size)
    expect clustering.starting_total == given.total(centers)
    expect given.total(clustering.representatives()) <= given.total(centers)
    for swap in clustering.swaps { centers = replaced(centers, swap.removed, swap.added) }
    expect clustering.representatives() == centers
    expect clustering.converged == not given.can_improve(centers, options.fixed)
  }
}

test "with a start, each count gets a sound clustering, whatever the range" (seed: u32) {
  given = world(seed)
  options = started(given, seed)
  found = widest_survey(given, options)
  expect_sound_for_shortlist(given, found, options.fixed)
  for clustering in found.tried {
    count = clustering.groups.size
    alone = survey_of(given, count, count, options)
    expect alone.tried == [clustering] and alone.shortlist == found.shortlist
  }
}

test "a grown collection changes only the representative that lowers the total" {
  grown = numbers + [27, 28]
  found = cluster(grown, 2, 2, gap, Options { start: [5, 2] }).best
  expect found.starting_total == 24 and found.total_distance == 19 and found.converged
  expect found.representatives() == [6, 2]
  expect cluster(grown, 2, 2, gap).best.representatives() == [6, 1]
}

test "a converged clustering that's given back stays as it is, unless that frees a place" (
  seed: u32,
) {
  is_symmetric = each(false, true)
  given = if is_symmetric { world(seed).mirrored() } else { world(seed) }
  options = Options {
    ..started(given, seed),
    is_symmetric,
    max_swaps: each(none, some(0), some(1)),
  }

  found = widest_survey(given, options)
  picked = widest_survey(given, Options { ..options, start: [] }).shortlist
  for first in found.tried.filter(one => one.converged) {
    start = first.representatives()
    second = survey_of(given, start.size, start.size, Options { ..options, start })
    frees_place = found.shortlist != picked
      and options.start.any(item => found.shortlist.has(item) and not start.has(item))
    expect frees_place or second.shortlist == found.shortlist

    // Only a pick that takes a freed place can give the search anything new.
    again = second.best
    if frees_place and given.with_shortlist(second.shortlist).can_improve(start, options.fixed) {
      expect again.starting_total == first.total_distance
      expect again.total_distance < first.total_distance or options.max_swaps == 0
      continue
    }

    expect again.representatives() == start and again.total_distance == first.total_distance
    expect again.swaps == [] and again.converged and again.groups == first.groups
    if second.shortlist == found.shortlist {
      expect again == Clustering { ..first, starting_total: first.total_distance, swaps: [] }
    }
  }
}

test "giving a result back can free a place for a better pick" {
  options = Options { weights: [1, 1, 1, 2, 1, 1, 1], max_candidates: 2 }
  first = cluster(numbers, 1, 1, gap, Options { ..options, start: [6, 1] })
  expect first.shortlist == [1, 6] and first.best.representatives() == [1]
  expect first.best.starting_total == 128
  expect first.best.swaps == [Swap { removed: 6, added: 1, total_distance: 68 }]

  again = cluster(numbers, 1, 1, gap, Options { ..options, start: [1] })
  expect again.shortlist == [1, 3] and again.best.representatives() == [3]
  expect again.best.starting_total == 68
  expect again.best.swaps == [Swap { removed: 1, added: 3, total_distance: 62 }]
}

test "giving the best count back keeps its groups, though another count may then be best" {
  points = [0, 7, 14, 15, 27]
  first = cluster(points, 2, 3, gap).best
  expect first.representatives() == [3, 0] and first.total_distance == 20
  again = cluster(points, 2, 3, gap, Options { start: [3, 0] })
  expect again.tried[0].groups == first.groups and again.tried[0].swaps == []
  expect again.best.representatives() == [3, 0, 4] and again.best.total_distance == 8
}

test "swaps that each lower the total can end with an item in the place of its twin" {
  expect cluster([13, 13, 14], 2, 2, gap).best.representatives() == [0, 2]
  grown = cluster([13, 13, 14, 24, 6], 2, 2, gap, Options { start: [0, 2] }).best
  expect grown.starting_total == 17 and grown.swaps.map(swap => swap.total_distance) == [12, 10, 8]
  expect grown.representatives() == [3, 1]
}
