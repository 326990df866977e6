// Which calls are refused, and for what reason.

import sim
import /medoids { Options, Problem, cluster }
import /model { world }
import /test/support { gap }
import ./surveys { expect_refused_unmeasured, numbers, survey_of, totals_of }

test "an impossible count is refused" {
  expect cluster(List<Int>(), 1, 1, gap) fails Problem.no_items
  expect cluster([1, 2], 0, 2, gap) fails Problem.impossible_count(0, 1, 2)
  expect cluster([1, 2], 1, 3, gap) fails Problem.impossible_count(3, 1, 2)
  expect cluster([1, 2], 2, 1, gap) fails Problem.empty_range(2, 1)
  expect cluster([1, 2], 1, Int.max_value(), gap) fails Problem.impossible_count(
    Int.max_value(),
    1,
    2,
  )
}

test "bad fixed representatives are refused" {
  expect cluster([1, 2], 1, 2, gap, Options { fixed: [2] }) fails Problem.no_such_item(2)
  expect cluster([1, 2], 1, 2, gap, Options { fixed: [-1] }) fails Problem.no_such_item(-1)
  expect cluster([1, 2], 2, 2, gap, Options { fixed: [1, 1] }) fails Problem.fixed_twice(1)
  expect cluster([1, 2], 1, 2, gap, Options { fixed: [1, 0] }) fails Problem.impossible_count(
    1,
    2,
    2,
  )
}

test "a refusal names the count or the fixed item that's wrong" (seed: u32) {
  given = world(seed)
  size = given.rows.size
  fixed = given.pick(1 + Sim.below(size), seed)
  good = fixed.size + Sim.below(size - fixed.size + 1)
  few = fixed.size - 1 - Sim.below(3)
  many = size + 1 + Sim.below(3)
  expect survey_of(given, few, good, Options { fixed }) fails Problem.impossible_count(
    few, fixed.size, size,
  )
  expect survey_of(given, good, many, Options { fixed }) fails Problem.impossible_count(
    many, fixed.size, size,
  )
  expect survey_of(given, size + 1, size, Options {}) fails Problem.empty_range(size + 1, size)

  again = sim.one_of(fixed)
  expect survey_of(given, size, size, Options { fixed: fixed + [again] }) fails Problem.fixed_twice(
    again
  )
  missing = sim.one_of([-many, many - 1])
  expect survey_of(given, size, size, Options {
    fixed: fixed + [missing],
  }) fails Problem.no_such_item(missing)
}

test "bad counts, options and weights are refused before anything is measured" {
  expect_refused_unmeasured(1, 2, Options { fixed: [7] }, :no_such_item(7))
  expect_refused_unmeasured(1, 2, Options { fixed: [0, 1] }, :impossible_count(1, 2, 7))
  expect_refused_unmeasured(1, 2, Options { max_swaps: -1 }, :negative_max_swaps)
  expect_refused_unmeasured(1, 2, Options { weights: numbers.map(_ => 0) }, :no_weight)
}

test "bad candidates, or too few, are refused before anything is measured" {
  expect_refused_unmeasured(1, 1, Options { candidates: [0, 7] }, :no_such_candidate(7))
  expect_refused_unmeasured(1, 1, Options { candidates: [-1, 0] }, :no_such_candidate(-1))
  expect_refused_unmeasured(1, 1, Options { candidates: [3, 0, 3] }, :candidate_twice(3))
  expect_refused_unmeasured(1, 1, Options { candidates: [] }, :shortlist_too_short(1, 0))
  expect_refused_unmeasured(2, 4, Options { candidates: [0, 3, 6] }, :shortlist_too_short(4, 3))
}

test "a bad start is refused before anything is measured, wherever the fault is" {
  expect_refused_unmeasured(1, 1, Options { start: [7] }, :no_such_start(7))
  expect_refused_unmeasured(1, 1, Options { start: [-1] }, :no_such_start(-1))
  expect_refused_unmeasured(1, 1, Options { start: [0, 1, 7] }, :no_such_start(7))
  expect_refused_unmeasured(1, 1, Options { start: [2, 0, 2] }, :start_twice(2))
  expect_refused_unmeasured(1, 1, Options { start: [2, 2], fixed: [2] }, :start_twice(2))
}

test "no search begins from an item that may not represent" {
  options = Options { candidates: [6, 0, 3], start: [6, 5], max_candidates: each(2, 3) }
  expect_refused_unmeasured(1, 2, options, :start_not_candidate(5))
  expect_refused_unmeasured(
    2,
    2,
    Options { candidates: [0, 3, 6], start: [5, 2] },
    :start_not_candidate(5),
  )

  // It does no harm if no count reaches it, or if it's fixed.
  unreached = cluster(numbers, 1, 1, gap, options)
  expect unreached.best.starting_total == 106 and not unreached.shortlist.has(5)
  expect cluster(numbers, 2, 2, gap, Options { ..options, fixed: [5] }).best.starting_total == 76
}

test "a limit below the counts is refused before anything is measured" {
  expect_refused_unmeasured(2, 3, Options { max_candidates: 2 }, :shortlist_too_short(3, 2))
  max_candidates = each(0, -1, Int.min_value())
  expect_refused_unmeasured(1, 1, Options { max_candidates }, :shortlist_too_short(1, 0))
}

test "an empty shortlist is given as the reason, since no count would do" {
  options = each(Options { max_candidates: 0 }, Options { candidates: [] })
  expect_refused_unmeasured(0, 0, options, :shortlist_too_short(0, 0))
}

test "any limit below the fixed items is the reason, whatever the counts" (fewest: i8, most: i8) {
  (fixed_count, limit) = each((1, 0), (1, -1), (3, 2), (7, 6), (7, Int.min_value()))
  options = Options { fixed: List.filled_by(fixed_count, item => item), max_candidates: limit }
  expect_refused_unmeasured(fewest, most, options, :limit_below_fixed(limit, fixed_count))
}

test "a limit that's too low for the fixed items is given as the reason, with both numbers" {
  count = each(2, 3)
  options = Options { fixed: [0, 1, 2], max_candidates: 2 }
  reason = Problem.limit_below_fixed(2, 3)
  expect_refused_unmeasured(count, count, options, reason)
  expect "{reason}" == "max_candidates is 2, and can't be below the number of fixed items, 3"
  expect totals_of(cluster(numbers, 3, 3, gap, Options { ..options, max_candidates: 3 })) == [59]
}

test "a call with many faults is refused for each in turn, as they're mended" {
  var options = Options {
    fixed: [0, 9],
    start: [5, 8],
    candidates: [3, 7],
    max_candidates: 1,
    max_swaps: -1,
    weights: numbers.map(_ => 0),
  }

  expect_refused_unmeasured(3, 2, options, :no_such_item(9))
  options.fixed = [0, 1]
  expect_refused_unmeasured(3, 2, options, :no_such_start(8))
  options.start = [5]
  expect_refused_unmeasured(3, 2, options, :no_such_candidate(7))
  options.candidates = [3]
  expect_refused_unmeasured(3, 2, options, :limit_below_fixed(1, 2))
  options.max_candidates = 3
  expect_refused_unmeasured(3, 2, options, :empty_range(3, 2))
  expect_refused_unmeasured(3, 3, options, :negative_max_swaps)
  options.max_swaps = none
  expect_refused_unmeasured(3, 3, options, :start_not_candidate(5))
  options.start = [3]
  expect_refused_unmeasured(3, 3, options, :no_weight)
  options.weights = none
  found = cluster(numbers, 3, 3, gap, options).best
  expect found.representatives() == [0, 1, 3] and found.total_distance == 56
}

test "a refusal names the weight or the distance that's wrong" (seed: u32) {
  given = world(seed)
  from = Sim.below(given.rows.size)
  to = Sim.below(given.rows.size)
  limit = Int.max_value() / given.weights.sum()
  var spoiled = copy given
  spoiled.rows[from][to] = -1
  expect survey_of(spoiled, 1, 1, Options {}) fails Problem.negative_distance(from, to)
  if from == to {
    spoiled.rows[from][to] = 1
    expect survey_of(spoiled, 1, 1, Options {}) fails Problem.distance_to_itself(from)
  } else if limit < Int.max_value() {
    spoiled.rows[from][to] = limit + 1
    expect survey_of(spoiled, 1, 1, Options {}) fails Problem.distance_too_long(from, to, limit)
  }

  spoiled = given
  spoiled.weights[from] = -1
  expect survey_of(spoiled, 1, 1, Options {}) fails Problem.negative_weight(from)
}

test "a bad distance to an item of the start is refused, though it wasn't picked" {
  options = Options { max_candidates: 2, start: [3] }
  expect cluster(
    numbers,
    1,
    1,
    (a, b) => if a == 26 and b == 4 { -1 } else { gap(a, b) },
    options,
  ) fails Problem.negative_distance(6, 3)
}
