// All that the search knows of the caller's items: how far apart they are, and how much each one
// counts. From here on, an item is its position in the caller's list.

part dataset_rules, proofs/dataset

import ./problem { Problem }

// `to[center][item]` is the distance from `item` to `center`. The hot loops hold one center still
// and visit every item, so this way round they read memory in order. Only the items on the
// shortlist can be centers, and the others' columns are empty.
pub type Dataset {
  pub readonly to: List<List<Int>>,
  pub readonly weights: List<Int>,
  longest_allowed: Int,
}
  claim @weights.size > 0 and @to.size == @weights.size and is_table(@to)
  claim every weight in @weights { weight >= 0 }
  // This is why no total overflows.
  claim 0 < @weights.sum() <= Int.max_value() and @longest_allowed == longest(@weights)
  claim every column in @to { all_fit(column, @weights) }

// Checks the weights, and measures the distances to each item of the shortlist.
pub fn measure<T, E>(
  items: [T],
  weights: [Int],
  distance: fn(T, T) -> Int fails E,
  is_symmetric: Bool,
  shortlist: [Int],
) -> Dataset fails Problem | E {
  proved require are_rising_items(shortlist, items.size)
  claim succeeds
    == (are_good_weights(weights, items.size)
      and are_good_distances(items, distance, is_symmetric, weights.sum(), shortlist))
  claim never fails Problem.impossible_count(_, _, _)
  claim if succeeds {
    result.weights == weights
      and result.lists_just(shortlist)
      and result.listed_count() == shortlist.size
      and result.has_distances(items, distance, is_symmetric)
      and result.is_measured_downward(items, distance)
  }

  // No total that the package works out is more than the total weight times the longest distance.
  longest_allowed = Int.max_value() / checked_total(weights, items.size)
  to = List.filled(items.size, List<Int>())
  var dataset = Dataset { to, weights: copy weights, longest_allowed }
  for at, center in shortlist {
    invariant dataset.weights == weights and dataset.listed_count() == at
    invariant dataset.lists_just(shortlist[..at])
    invariant dataset.has_distances(items, distance, is_symmetric)
    invariant dataset.is_measured_downward(items, distance)
    invariant every done in 0..at {
      is_good_column(items, distance, is_symmetric, weights.sum(), shortlist, shortlist[done])
    }

    prove every item in 0..items.size {
      dataset.is_listed(item) == (item < center and shortlist.has(item))
    }

    dataset.enlist(center, items, distance, is_symmetric)
  }

  dataset
}

// Puts `center` on the shortlist, by calling `distance` from each item to it and checking the
// answers. If it's symmetric, those already on the shortlist aren't measured again.
pub fn Dataset.enlist<T, E>(
  edit self,
  center: Int,
  items: [T],
  distance: fn(T, T) -> Int fails E,
  is_symmetric: Bool,
) fails Problem | E {
  proved require items.size == @size() and 0 <= center < items.size and not @is_listed(center)
  claim succeeds == every item in 0..items.size {
    (is_symmetric and (old self).is_listed(item))
      or is_good_pair(items, distance, @weights.sum(), item, center)
  }

  claim never fails Problem.impossible_count(_, _, _)
  claim @weights == old @weights
  claim if (old self).has_distances(items, distance, is_symmetric) {
    @has_distances(items, distance, is_symmetric)
  }

  claim if succeeds {
    @is_listed(center) and @listed_count() == (old self).listed_count() + 1
  }

  claim every other in 0..items.size { other == center or @to[other] == (old @to)[other] }
  claim if succeeds {
    every item in 0..items.size {
      (is_symmetric and (old self).is_listed(item))
        or gives(items, distance, item, center, @distance(item, center))
    }
  }

  var column = List.filled(items.size, 0)
  for item in 0..items.size {
    if is_symmetric and not @to[item].is_empty() {
      column[item] = @to[item][center]
      continue
    }

    length = distance(items[item], items[center])
    if length < 0 { fail Problem.negative_distance(item, center) }
    if item == center and length != 0 { fail Problem.distance_to_itself(item) }
    if length > @longest_allowed {
      fail Problem.distance_too_long(item, center, @longest_allowed)
    }

    column[item] = length
  }

  @to[center] = column
}

pub fn Dataset.size(self) -> Size { @weights.size }

// Returns the items that can be centers, in rising order.
pub fn Dataset.shortlist(self) -> List<Int> {
  claim are_rising_items(result, @size()) and @lists_just(result) and result.size == @listed_count()

  var listed = List<Int>()
  for item, column in @to {
    invariant are_rising_items(listed, item)

    if not column.is_empty() { listed.push(item) }
  }

  listed
}

// Divides out the weights' common factor, and returns that too. Otherwise weights in the same
// ratios would round differently.
pub fn Dataset.lowest_terms(self) -> (List<Int>, Int) {
  claim are_divided_by(result.1, result.0, @weights)
  claim are_scaled_down(result.0, self) and not every weight in result.0 { weight == 0 }
  claim never panics

  var factor = 0
  for item, weight in @weights {
    invariant factor >= 0 and (factor == 0) == (@weights[..item].sum() == 0)

    // So the division below loses nothing.
    invariant every done in 0..item { divides(factor, @weights[done]) }

    spec before = factor
    factor = factor.gcd(weight)
    prove every done in 0..item { divides(factor, @weights[done]) } by {
      divides_in_turn(factor, before, @weights[done])
    }
  }

  (@weights.map(weight => weight / factor), factor)
}

fn checked_total(weights: [Int], item_count: Size) -> Int fails Problem {
  claim succeeds == are_good_weights(weights, item_count)
  claim if succeeds { result == weights.sum() }

  if weights.size != item_count { fail :wrong_weight_count(weights.size, item_count) }
  var total = 0
  for item, weight in weights {
    if weight < 0 { fail :negative_weight(item) }
    total = total.checked_add(weight) else fail :weights_too_large
  }

  // Every grouping would be as good as any other, and none would have a score.
  if total == 0 { fail :no_weight }
  total
}
