// The shortlist that `candidates` and `max_candidates` give, and the groups that come of it.

import sim
import /medoids { Options, Swap, cluster }
import /model { World, are_close, world }
import /test/support { gap }
import ./surveys {
  as_copies, centers_of, expect_sound_for_shortlist, limited, members_of, numbers, survey_of,
  totals_of,
}

test "only candidates represent, and the scores are by their stand-ins" {
  found = cluster(numbers, 2, 2, gap, Options { candidates: [6, 0, 3] })
  expect found.shortlist == [0, 3, 6] and found.best.representatives() == [3, 6]
  expect members_of(found.best) == [[0, 1, 2, 3], [4, 5, 6]]
  expect found.best.total_distance == 18 and found.best.converged
  exact = [35.0 / 39.0, 11.0 / 12.0, 62.0 / 69.0, 29.0 / 33.0, 2.0 / 3.0, 14.0 / 19.0, 1.0]
  expect are_close(found.best.item_silhouettes, exact)
  expect cluster(numbers, 2, 2, gap).best.total_distance == 11
}

test "a fixed item is shortlisted once, whether or not it's a candidate" {
  var candidates: List<Int> = [6, 0, 3]
  if each(false, true) { candidates.push(4) }
  found = cluster(numbers, 2, 2, gap, Options { candidates, fixed: [4] })
  expect found.shortlist == [0, 3, 4, 6] and found.best.representatives() == [4, 3]
  expect found.best.total_distance == 14
  exact = [29.0 / 33.0, 0.9, 50.0 / 57.0, 23.0 / 27.0, 5.0 / 6.0, 16.0 / 19.0, 0.75]
  expect are_close(found.best.item_silhouettes, exact)
}

test "with no candidates, the fixed items can still represent" {
  found = cluster(numbers, 2, 2, gap, Options { candidates: [], fixed: [1, 5] })
  expect found.shortlist == [1, 5] and found.best.total_distance == 11 and found.best.swaps == []
}

test "any candidates get sound clusterings that no permitted swap improves" (seed: u32) {
  given = world(seed)
  candidates = given.narrowed(seed).pick(given.rows.size, seed)
  fixed = given.pick(each(0, 2), seed)
  shortlist = given.items().filter(item => candidates.has(item) or fixed.has(item))
  found = survey_of(given, max(fixed.size, 1), shortlist.size, Options { candidates, fixed })
  expect found.shortlist == shortlist
  expect_sound_for_shortlist(given, found, fixed)
}

test "a shortlist that holds every item changes nothing" {
  options = each(
    Options { candidates: [6, 5, 4, 3, 2, 1, 0] },
    Options { max_candidates: 7 },
    Options { max_candidates: Int.max_value() },
  )
  found = cluster(numbers, 1, 7, gap, options)
  expect found == cluster(numbers, 1, 7, gap) and found.shortlist == [0, 1, 2, 3, 4, 5, 6]
}

test "with any other options, a shortlist that holds every item changes nothing" (seed: u32) {
  given = world(seed)
  size = given.rows.size
  fixed = given.pick(Sim.below(3), seed)
  plain = Options { fixed, is_symmetric: each(false, true), weights_are_copies: each(false, true) }
  candidates = given.pick(size, seed).filter(item => not fixed.has(item))
  listed = Options { ..plain, candidates, max_candidates: size + Sim.below(2) }
  fewest = max(fixed.size, 1)
  expect survey_of(given, fewest, size, listed) == survey_of(given, fewest, size, plain)
}

test "a limit on the shortlist includes the fixed items" {
  options = Options { candidates: [6, 0, 3], fixed: [4], max_candidates: 2 }
  found = cluster(numbers, 2, 2, gap, options)
  expect found.shortlist == [0, 4] or found.shortlist == [3, 4] or found.shortlist == [4, 6]
  expect found.best.representatives().sorted() == found.shortlist
}

test "a picked shortlist is full, and gets sound clusterings" (seed: u32) {
  given = world(seed)
  options = limited(given, seed)
  allowed = Set.of((options.candidates else given.items()) + options.fixed)
  size = min(allowed.size, options.max_candidates else panic("it's limited"))
  found = survey_of(given, max(options.fixed.size, 1), size, options)
  expect found.shortlist.size == size and found.shortlist.all(item => allowed.has(item))
  expect_sound_for_shortlist(given, found, options.fixed)
}

test "a picked shortlist depends on no count, order, scale or other option" (seed: u32) {
  given = world(seed).mirrored()
  options = limited(given, seed)
  fewest = max(options.fixed.size, 1)
  before = survey_of(given, fewest, fewest, options).shortlist
  factor = each(3, 100_000_000_000_001)
  scaled = World { ..given, weights: given.weights.map(weight => weight * factor) }
  changed = Options {
    ..as_copies(options),
    fixed: options.fixed.reversed(),
    candidates: options.candidates.map(listed => listed.reversed()),
    max_swaps: 0,
    is_symmetric: true,
  }

  expect survey_of(scaled, before.size, before.size, changed).shortlist == before
}

test "items at the end that aren't picked change none of the picks" (seed: u32) {
  given = world(seed)
  fixed = given.pick(Sim.below(3), seed)
  count = max(fixed.size, 1)
  for max_candidates in count..given.rows.size {
    options = Options { fixed, max_candidates }
    picked = survey_of(given, count, count, options).shortlist
    for size in picked[picked.size - 1] + 1..given.rows.size {
      shorter = World { rows: given.rows[..size], weights: given.weights[..size] }
      if shorter.weights.sum() > 0 {
        expect survey_of(shorter, count, count, options).shortlist == picked
      }
    }
  }
}

// Items 0 to 199 are sites, 100 apart. The rest are customers, 10 apart from 15,000 on.
fn to_site(from: Int, site: Int) -> Int {
  if from < 200 { 0 } else { gap(15_000 + 10 * (from - 200), 100 * site) }
}

test "picking goes by the distances from items of weight 0, though no total does" {
  items = List.filled_by(300, item => item)
  weights = items.map(item => if item < 200 { 0 } else { 1 })
  options = Options { weights, candidates: items[..200] }
  expect cluster(items, 2, 2, to_site, options).best.total_distance == 12_700
  picked = cluster(items, 2, 2, to_site, Options { ..options, max_candidates: 40 })
  expect picked.shortlist == items[..40] and picked.best.total_distance == 1_159_500
}

test "the start takes the places of picks, and a limit cuts it short" {
  (max_candidates, start, shortlist): (Int, List<Int>, List<Int>) =
    each((2, [6, 1], [1, 6]), (3, [6, 1, 2, 4], [1, 2, 6]))
  found = cluster(numbers, 2, 2, gap, Options { max_candidates, start })
  expect found.shortlist == shortlist and centers_of(found) == [[6, 1]] and totals_of(found) == [16]
  expect found.best.swaps == [] and found.best.converged
}

test "the fixed items get their places on the shortlist before the start" {
  found = cluster(numbers, 2, 2, gap, Options { max_candidates: 2, fixed: [4], start: [1, 6] })
  expect found.shortlist == [1, 4] and centers_of(found) == [[4, 1]] and totals_of(found) == [12]
}

test "an item of the start that may not represent takes no place" {
  options = Options { candidates: [0, 3, 6], max_candidates: 2, start: [6, 5, 3] }
  found = cluster(numbers, 1, 1, gap, options)
  expect found.shortlist == [3, 6] and found.best.representatives() == [3]
  expect found.best.starting_total == 106
  expect found.best.swaps == [Swap { removed: 6, added: 3, total_distance: 62 }]
}

// Returns the fixed items, and then the picks in the order made, by raising the limit one at a
// time.
fn picks_in_order(given: World, options: Options) -> List<Int> {
  count = max(options.fixed.size, 1)
  var picks = copy options.fixed
  for max_candidates in count..=given.rows.size {
    found = survey_of(given, count, count, Options { ..options, start: [], max_candidates })
    expect picks.all(item => found.shortlist.has(item))
    for item in found.shortlist { picks.push_unique(item) }
  }

  picks
}

test "the shortlist takes the fixed items, the start and the picks, until it's full" (seed: u32) {
  given = world(seed).mirrored()
  var options = Options { ..limited(given, seed), is_symmetric: each(false, true) }
  picks = picks_in_order(given, options)

  // After an item that the search can begin from, come any others, even if they may not represent.
  options.start = [sim.one_of(picks)]
  for item in given.pick(Sim.below(given.rows.size + 1), seed +% 1) {
    options.start.push_unique(item)
  }

  var wanted = copy options.fixed
  for item in options.start.filter(item => picks.has(item)) + picks { wanted.push_unique(item) }
  limit = options.max_candidates else panic("it's limited")
  count = max(options.fixed.size, 1)
  expect survey_of(given, count, count, options).shortlist == wanted.first_items(limit).sorted()
}
