// Builds the shortlist, and measures the distances to it. If there are more candidates than it can
// hold, they're picked only by the distances to those already picked, which the search needs
// anyway, so picking measures nothing extra.
//
// A candidate's pull is its weight times its distance to the nearest pick. The picks take turns.
// One is the candidate that pulls hardest, which catches heavy items and far-off groups. The next
// is drawn in proportion to pull, as in k-means++, so that outliers don't crowd out ordinary items.

part proofs/shortlist

import random
import ./dataset {
  Dataset, are_different_items, are_good_distances, are_good_weights, are_rising_items, measure,
}
import ./problem { Problem }

// What a call asks of its shortlist.
pub data Plan {
  fixed: List<Int>,
  // The fixed items, and then the others of `start`. A search takes these before any greedy pick.
  opening: List<Int>,
  // The items that may represent, in rising order.
  eligible: List<Int>,
  size: Int,
}

// An item's nearest pick so far, and its distance to it.
type Reach { pick: Int, distance: Int }

// Checks the weights, and returns a dataset whose shortlist follows the plan.
pub fn build<T, E>(
  plan: Plan,
  items: [T],
  weights: [Int],
  distance: fn(T, T) -> Int fails E,
  is_symmetric: Bool,
) -> Dataset fails Problem | E {
  proved require plan.is_feasible(items.size)
  spec takes_all = plan.size == plan.eligible.size
  spec is_good = are_good_weights(weights, items.size)
    and are_good_distances(
      items,
      distance,
      is_symmetric and takes_all,
      weights.sum(),
      plan.eligible,
    )
  claim if is_good { succeeds }
  claim if succeeds and takes_all { is_good and result.is_measured_downward(items, distance) }
  claim never fails Problem.impossible_count(_, _, _)
  claim if succeeds {
    are_good_weights(weights, items.size)
      and result.weights == weights
      and result.has_distances(items, distance, is_symmetric)
      and plan.is_followed_by(result)
  }

  if plan.size == plan.eligible.size {
    return measure(items, weights, distance, is_symmetric, plan.eligible)
  }

  reserved = reserved_items(plan.opening, plan.eligible, plan.size, items.size)
  var measured = measure(items, weights, distance, is_symmetric, reserved)

  // An item that's equally near to two picks goes with the first, which affects the pulls. So the
  // fixed items are sorted, or their order would change the shortlist.
  fixed = plan.fixed.sorted()
  extend(edit measured, fixed, plan.eligible, plan.size, items, distance, is_symmetric)
  measured
}

// Returns the items that get places on the shortlist before any pick does, in rising order.
fn reserved_items(opening: [Int], eligible: [Int], size: Size, item_count: Size) -> List<Int> {
  proved require are_different_items(opening, item_count) and are_rising_items(eligible, item_count)
  claim are_rising_items(result, item_count) and result.size <= size
  claim every item in result { eligible.has(item) }
  claim every at, item in opening.filter(item => eligible.has(item)) {
    at >= size or result.has(item)
  }

  claim every at, item in opening {
    if at < size and eligible.has(item) { result.has(item) }
  }

  opening.filter(item => is_among(eligible, item)).first_items(size).sorted()
}

// This is a binary search, since a start may be as long as the items.
fn is_among(rising: [Int], item: Int) -> Bool {
  claim if rising.is_sorted() { result == rising.has(item) }

  rising.get(rising.partition_point(other => other < item)) == item
}

// Adds eligible items to the shortlist until it has `size`. The picks follow on from the fixed
// items alone, whatever else is on it already. Otherwise giving a result back as `start` would
// change the picks, and a new one might be swapped in.
fn extend<T, E>(
  edit dataset: Dataset,
  fixed: [Int],
  eligible: [Int],
  size: Int,
  items: [T],
  distance: fn(T, T) -> Int fails E,
  is_symmetric: Bool,
) fails Problem | E {
  proved require dataset.size() == items.size and are_rising_items(eligible, items.size)
  proved require every item in fixed { dataset.is_listed(item) }
  proved require dataset.listed_count() <= size <= eligible.size
  claim dataset.weights == (old dataset).weights
  claim if (old dataset).has_distances(items, distance, is_symmetric) {
    dataset.has_distances(items, distance, is_symmetric)
  }

  claim grows_within(old dataset, dataset, eligible)
  claim if succeeds { dataset.listed_count() == size }
  claim if are_good_distances(items, distance, false, dataset.weights.sum(), eligible) { succeeds }
  claim never fails Problem.impossible_count(_, _, _)

  (weights, _) = dataset.lowest_terms()
  var left = eligible.filter(item => not fixed.has(item)), room = size - dataset.shortlist().size

  // Until there's a pick, every item is equally far from the same place.
  var reach = List.filled(items.size, Reach { pick: 0, distance: Int.max_value() })
  for pick in fixed { approach(edit reach, pick, dataset.to[pick]) }

  // The seed is fixed, so the same input always gives the same shortlist.
  var laps = draw_laps(items.size, 0), is_draw = false
  while room > 0 {
    decreases left.size
    invariant dataset.weights == (old dataset).weights
    invariant if (old dataset).has_distances(items, distance, is_symmetric) {
      dataset.has_distances(items, distance, is_symmetric)
    }

    invariant grows_within(old dataset, dataset, eligible)
    invariant room >= 0 and dataset.listed_count() == size - room
    invariant every item in left { eligible.has(item) }
    invariant every item in eligible { left.has(item) or dataset.is_listed(item) }
    invariant laps.size == items.size and reach.size == items.size and points_to_items(reach)

    proof one_is_left(dataset, eligible)
    pulls = pulls_of(left, weights, reach)
    drawn: Int? = if is_draw { race(edit laps, left, pulls) } else { none }
    pick = left.remove(drawn else hardest(pulls, left, reach))
    if dataset.to[pick].is_empty() {
      dataset.enlist(pick, items, distance, is_symmetric)
      room -= 1
    }

    approach(edit reach, pick, dataset.to[pick])
    is_draw = not is_draw
  }
}

fn approach(edit reach: [Reach], pick: Int, distances: [Int]) {
  proved require reach.size == distances.size and 0 <= pick < reach.size and points_to_items(reach)
  claim points_to_items(reach)

  for item, distance in distances {
    if distance < reach[item].distance { reach[item] = Reach { pick, distance } }
  }
}

// Returns the pull of each candidate that's left. An item that can't be picked, such as a customer
// among sites, shares its weight among the candidates that have the same nearest pick.
fn pulls_of(left: [Int], weights: [Int], reach: [Reach]) -> List<F64> {
  proved require weights.size == reach.size and points_to_items(reach)
  proved require every item in left { 0 <= item < reach.size }
  claim result.size == left.size
  claim never panics

  var is_left = List.filled(reach.size, false), sharers = List.filled(reach.size, 0.0)
  for item in left {
    is_left[item] = true
    sharers[reach[item].pick] += 1.0
  }

  var lent = List.filled(reach.size, 0.0)
  for item, nearest in reach {
    if not is_left[item] and nearest.distance > 0 { lent[nearest.pick] += F64(weights[item]) }
  }

  left.map(item => {
    nearest = reach[item]
    (F64(weights[item]) + lent[nearest.pick] / sharers[nearest.pick]) * F64(nearest.distance)
  })
}

// A draw is a race, in which each candidate runs a lap of its own at the speed of its pull. The
// laps' lengths are exponentially distributed, so each one's chance is in proportion to its pull,
// however far it has run in earlier races. An item's lap depends only on its position, so one
// that's added at the end changes no draw until it wins. With a single random number for each draw,
// it would shift them all, and regrouping would swap in many new picks.
fn draw_laps(item_count: Size, seed: Int) -> List<F64> {
  var rng = random.new(seed)
  List.filled_by(item_count, _ => -(1.0 - rng.float()).ln())
}

// Returns the position of the first to finish, or none if nothing pulls. The rest keep what they've
// run.
fn race(edit laps: [F64], left: [Int], pulls: [F64]) -> Int? {
  proved require pulls.size == left.size and every item in left { 0 <= item < laps.size }
  claim if result is some(at) { 0 <= at < left.size }
  claim never panics

  var winner: Int? = none, time = F64.infinity()
  for at, pull in pulls {
    if pull > 0.0 and laps[left[at]] / pull < time { (winner, time) = (at, laps[left[at]] / pull) }
  }

  if winner is none { return none }
  for at, pull in pulls { laps[left[at]] -= pull * time }
  winner
}

// Returns the position of the hardest pull. A tie goes to the farthest, and then the earliest.
fn hardest(pulls: [F64], left: [Int], reach: [Reach]) -> Int {
  proved require pulls.size == left.size and left.size > 0
  proved require every item in left { 0 <= item < reach.size }
  claim 0 <= result < left.size
  claim never panics

  var best = 0
  for at, pull in pulls {
    is_farther = reach[left[at]].distance > reach[left[best]].distance
    if pull > pulls[best] or (pull == pulls[best] and is_farther) { best = at }
  }

  best
}

// Whether there's such a shortlist, with a place for each fixed item.
pub spec fn Plan.is_feasible(self, item_count: Int) -> Bool {
  are_different_items(@opening, item_count)
    and are_rising_items(@eligible, item_count)
    and @fixed.size <= @size <= @eligible.size
    and every slot, item in @fixed { @opening.get(slot) == item and @eligible.has(item) }
}

// Whether the shortlist is full of eligible items, and those of the opening got their places first.
pub spec fn Plan.is_followed_by(self, dataset: Dataset) -> Bool {
  dataset.listed_count() == @size
    and (every item in 0..dataset.weights.size {
      if dataset.is_listed(item) { @eligible.has(item) }
    })
    and (every item in @eligible { @size < @eligible.size or dataset.is_listed(item) })
    and (every at, item in @opening.filter(item => @eligible.has(item)) {
      at >= @size or dataset.is_listed(item)
    })
    and every at, item in @opening {
      if at < @size and @eligible.has(item) { dataset.is_listed(item) }
    }
}
