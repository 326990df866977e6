// Which distances are measured, in which direction, and how often.

import /medoids { Options, cluster }
import /model { World, are_close, world }
import /test/support { gap }
import ./surveys { NoRoute, cluster_recording, limited, started, survey_of }

// Returns the pairs that a successful `cluster` measured, in rising order and with any repeats.
fn pairs_measured(given: World, most: Int, options: Options) -> List<(Int, Int)> {
  var pairs = List<(Int, Int)>()
  items = given.items()
  fewest = max(options.fixed.size, 1)
  _ = cluster_recording(
    edit pairs,
    items,
    fewest,
    most,
    (from, to) => given.rows[from][to],
    options,
  )
  pairs.sorted()
}

// Checks that each item was measured to each shortlisted one just once, and to no other.
fn expect_measured_to_shortlist(given: World, options: Options) {
  count = max(options.fixed.size, 1)
  shortlist = survey_of(given, count, count, options).shortlist
  pairs = pairs_measured(given, shortlist.size, Options { ..options, weights: given.weights })
  mirrored = pairs
    .filter(((from, to)) => options.is_symmetric and from != to and shortlist.has(from))
    .map(((from, to)) => (to, from))
  all_pairs = given.items().flat_map(from => shortlist.map(to => (from, to)))
  expect (pairs + mirrored).sorted() == all_pairs
}

test "the distance that counts is from an item to its representative" {
  // It's cheap to go up and dear to come down.
  found = cluster([0, 1, 2], 1, 1, (from, to) => if from <= to { to - from } else { 9 })
  expect found.best.representatives() == [2]
}

test "each ordered pair is measured once, however many counts are tried" (seed: u32) {
  given = world(seed)
  options = each(
    Options {},
    Options { weights: given.weights, fixed: [0], max_swaps: 1 },
    Options { weights: given.weights, weights_are_copies: true },
  )
  all_pairs = given.items().flat_map(from => given.items().map(to => (from, to)))
  for most in 1..=given.rows.size { expect pairs_measured(given, most, options) == all_pairs }
}

test "with a promise of symmetry, each pair is measured in just one direction" (seed: u32) {
  given = world(seed).mirrored()
  all_pairs = given.items().flat_map(low => given.items()[low..].map(high => (low, high)))
  options = Options { is_symmetric: true, weights_are_copies: each(false, true) }
  for most in 1..=given.rows.size {
    pairs = pairs_measured(given, most, options)
    expect pairs.map(((from, to)) => (min(from, to), max(from, to))).sorted() == all_pairs
  }
}

test "promising symmetry changes no answer" (seed: u32) {
  points = [3, 90, 14, 15, 92, 65, 35, 89]
  expect cluster(points, 1, 8, gap, Options { is_symmetric: true }) == cluster(points, 1, 8, gap)
  given = world(seed).mirrored()
  promised = survey_of(given, 1, given.rows.size, Options { is_symmetric: true })
  expect promised == survey_of(given, 1, given.rows.size, Options {})
}

test "a distance is measured only to a candidate, and only once" (seed: u32) {
  given = world(seed).mirrored()
  candidates = given.narrowed(seed).pick(given.rows.size, seed)
  expect_measured_to_shortlist(given, Options { candidates, is_symmetric: each(false, true) })
}

test "picking measures only to the shortlist, and only once" (seed: u32) {
  given = world(seed).mirrored()
  options = Options { ..limited(given, seed), is_symmetric: each(false, true) }
  expect_measured_to_shortlist(given, options)
}

test "with a start, a distance is measured only to the shortlist, and only once" (seed: u32) {
  given = world(seed).mirrored()
  expect_measured_to_shortlist(given, Options {
    ..started(given, seed),
    is_symmetric: each(false, true),
  })
}

test "sites can be chosen with no distance to a customer" {
  rows = [[0, 9, 8], [7, 0, 6], [5, 4, 0], [1, 6, 9], [8, 7, 2]]
  options = Options { weights: [0, 0, 0, 3, 2], candidates: [0, 1, 2] }
  items = [0, 1, 2, 3, 4]
  found = cluster(items, 2, 2, (from, to) => rows[from].get(to) else fail NoRoute {}, options).best
  expect found.group_of.map(slot => found.groups[slot].representative) == [0, 2, 2, 0, 2]
  expect found.total_distance == 7
  expect are_close(found.item_silhouettes, [1.0, 1.0 / 7.0, 1.0, 0.0, 0.0])
}

test "a bad distance to an item that wasn't picked changes nothing" (seed: u32) {
  given = world(seed)
  options = Options { ..limited(given, seed), is_symmetric: each(false, true) }
  count = max(options.fixed.size, 1)
  found = survey_of(given, count, count, options)
  bad = each(-1, Int.max_value())
  var spoiled = copy given
  for to in given.with_shortlist(found.shortlist).unlisted {
    for from in given.items() { spoiled.rows[from][to] = bad }
  }

  expect survey_of(spoiled, count, count, options) == found
}

test "a failure of any one distance is passed on, and nothing is measured after it" {
  broken = (each(0..3), each(0..3))
  var pairs = List<(Int, Int)>()
  expect cluster_recording(edit pairs, [0, 1, 2], 1, 3, (from, to) => {
    if (from, to) == broken { fail NoRoute {} }
    gap(from, to)
  }) fails NoRoute {}

  expect pairs.last() == broken
}
