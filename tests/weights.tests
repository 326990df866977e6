// How weights affect the groups and the scores, with `weights_are_copies` and without.

import sim
import /medoids { Clustering, Options, cluster }
import /model { World, are_close, is_close, world }
import /test/support { gap }
import ./surveys { as_copies, expect_best, members_of, scores_of, survey_of }

test "a heavy item draws the representative to itself" {
  expect cluster([0, 1, 10], 1, 1, gap).best.representatives() == [1]
  heavy = cluster([0, 1, 10], 1, 1, gap, Options { weights: [1, 1, 3] }).best
  expect heavy.representatives() == [2] and heavy.total_distance == 19
}

test "an item with no weight can represent others" {
  found =
    cluster([0, 5, 10], 1, 1, (a, b) => (a - b) * (a - b), Options { weights: [1, 0, 1] }).best
  expect found.representatives() == [1] and found.total_distance == 50
}

test "only the ratios of the weights matter" (seed: u32) {
  given = world(seed)

  // Floats scale exactly by a power of two. The last factor takes sums past what one can hold.
  factor = each(8, 3, 100_000_000_000_001)
  scaled = World { ..given, weights: given.weights.map(weight => weight * factor) }
  before = survey_of(given, 1, given.rows.size, Options {})
  after = survey_of(scaled, 1, given.rows.size, Options {})
  expect after.best.groups == before.best.groups
  expect after.tried.map(one => one.silhouette) == before.tried.map(one => one.silhouette)
  expect after.best.item_silhouettes == before.best.item_silhouettes
}

test "tripling the weights doesn't break a tie between counts" {
  rows: List<List<Int>> = [
    [0, 0, 0, 0, 0, 0],
    [0, 0, 0, 1, 1, 1],
    [0, 0, 0, 0, 1, 1],
    [1, 1, 0, 0, 0, 1],
    [0, 0, 0, 0, 0, 1],
    [0, 1, 0, 0, 1, 0],
  ]

  factor = each(1, 3)
  weights = [0, 1, 4, 3, 0, 2].map(weight => weight * factor)
  expect survey_of(World { rows, weights }, 1, 3, Options {}).best.groups.size == 1
}

test "as copies, heavy items score well alone" {
  options = Options { weights: [50, 50, 50] }
  copied = cluster([0, 100, 200], 1, 3, gap, as_copies(options))
  expect are_close(scores_of(copied), [0.0, 74.0 / 99.0, 1.0]) and copied.best.groups.size == 3
  plain = cluster([0, 100, 200], 1, 3, gap, options)
  expect are_close(scores_of(plain), [0.0, 1.0 / 6.0, 0.0]) and plain.best.groups.size == 2
}

test "as copies, only the items that weigh more than 1 score differently" {
  options = Options { weights: [3, 1, 0, 2, 1] }
  copied = cluster([0, 2, 3, 10, 30], 3, 3, gap, as_copies(options)).best
  plain = cluster([0, 2, 3, 10, 30], 3, 3, gap, options).best
  for found in [copied, plain] {
    expect members_of(found) == [[0, 1, 2], [3], [4]] and found.total_distance == 2
  }

  expect are_close(copied.item_silhouettes, [14.0 / 15.0, 0.75, 9.0 / 14.0, 1.0, 0.0])
  expect is_close(copied.silhouette, 111.0 / 140.0)
  expect is_close(cluster([0, 0, 0, 2, 10, 10, 30], 3, 3, gap).best.silhouette, 111.0 / 140.0)
  expect are_close(plain.item_silhouettes, [0.8, 0.75, 9.0 / 14.0, 0.0, 0.0])
  expect is_close(plain.silhouette, 9.0 / 20.0)
}

test "as copies, a much repeated item is recommended a group of its own" {
  points = [10, 11, 12, 30, 100, 101, 102]
  options = Options { weights: [1, 1, 1, 20, 1, 1, 1] }
  copied = cluster(points, 2, 4, gap, as_copies(options))
  plain = cluster(points, 2, 4, gap, options)
  for found in [copied, plain] {
    expect found.tried.map(one => one.total_distance) == [59, 4, 3]
  }

  expect members_of(copied.best) == [[0, 1, 2], [3], [4, 5, 6]]
  expect copied.best.silhouette.to_fixed(4) == "0.9897"
  expect members_of(plain.best) == [[0, 1, 2, 3], [4, 5, 6]]
  expect plain.best.silhouette.to_fixed(4) == "0.7698"
}

test "as copies, an item scores what each of them would if they were written out" (seed: u32) {
  small = each(world(seed), world(seed).narrowed(seed))
  factor = each(1, 3)
  given = World { ..small, weights: small.weights.map(weight => weight * factor) }
  written = given.written_out()
  candidates: List<Int>? = if given.unlisted.is_empty() { none } else { given.shortlist() }
  found = survey_of(given, 1, given.shortlist().size, as_copies(Options { candidates }))
  for clustering in found.tried {
    group_of = given.originals().map(item => clustering.group_of[item])
    expected = written.copies().map(one => written.silhouette(one, group_of))
    expect are_close(given.copies().map(item => clustering.item_silhouettes[item]), expected)
    expect is_close(clustering.silhouette, expected.sum() / F64(expected.size))
  }

  expect_best(found)
}

test "an item's other copies are as far off as its stand-in" {
  options = Options { weights: [2, 3, 1, 2], candidates: [0, 2, 3] }
  plain = cluster([0, 1, 4, 20], 2, 2, gap, options).best
  expect plain.representatives().sorted() == [0, 3] and plain.total_distance == 7
  expect are_close(plain.item_silhouettes, [0.95, 52.0 / 57.0, 0.75, 0.0])

  copied = cluster([0, 1, 4, 20], 2, 2, gap, as_copies(options)).best
  exact = [0.96, 88.0 / 95.0, 0.75, 1.0]
  expect are_close(copied.item_silhouettes, exact)
  written = cluster([0, 0, 1, 1, 1, 4, 20, 20], 2, 2, gap, Options { candidates: [0, 1, 5, 6, 7] })
  expect are_close(written.best.item_silhouettes, [0, 0, 1, 1, 1, 2, 3, 3].map(item => exact[item]))
  for found in [copied, written.best] { expect is_close(found.silhouette, 14153.0 / 15200.0) }
}

test "weights as copies change nothing but the scores of items that have weight" (seed: u32) {
  small = world(seed)
  factor = each(1, 100_000_000_000_001)
  given = World { ..small, weights: small.weights.map(weight => weight * factor) }
  options = each(Options {}, Options { fixed: given.pick(1, seed), max_swaps: Sim.below(2) })
  plain = survey_of(given, 1, given.rows.size, options)
  copied = survey_of(given, 1, given.rows.size, as_copies(options))
  for at, before in plain.tried {
    Clustering { silhouette: mean, item_silhouettes, .. } = copied.tried[at]
    expect copied.tried[at] == Clustering { ..before, silhouette: mean, item_silhouettes }
    for item, weight in given.weights {
      if weight == 0 {
        expect item_silhouettes[item] == before.item_silhouettes[item]
      }
    }
  }
}

test "there may be as many copies as an Int can count" {
  largest = Int.max_value()
  light = each(1, largest / 7)  // The second is the weights' common factor.
  options = Options { weights: [light, largest - light], weights_are_copies: true }
  found = cluster([0, 1], 1, 2, gap, options)
  expect found.best.item_silhouettes == [if light == 1 { 0.0 } else { 1.0 }, 1.0]
}
