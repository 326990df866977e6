// All that the search knows of the caller's items: how far apart they are, and how much each one
// counts. From here on, an item is its position in the caller's list.

import ./problem { Problem }

// `to[center][item]` is the distance from `item` to `center`. The hot loops hold one center still
// and visit every item, so this way round they read memory in order. Only the items on the
// shortlist can be centers, and the others' columns are empty.
pub type Dataset {
  pub readonly to: List<List<Int>>,
  pub readonly weights: List<Int>,
  longest_allowed: Int,
}
  claim @weights.size > 0 and @to.size == @weights.size and is_table(@to)
  claim every weight in @weights { weight >= 0 }
  // This is why no total overflows.
  claim 0 < @weights.sum() <= Int.max_value() and @longest_allowed == longest(@weights)
  claim every column in @to { all_fit(column, @weights) }

// Checks the weights, and measures the distances to each item of the shortlist, which by default
// has them all.
pub fn measure<T, E>(
  items: [T],
  weights: [Int],
  distance: fn(T, T) -> Int fails E,
  is_symmetric: Bool = false,
  shortlist: List<Int>? = none,
) -> Dataset fails Problem | E {
  proved require if shortlist is some(given) { are_rising_items(given, items.size) }
  spec wanted = if shortlist is some(given) { given } else { range_list(0, items.size) }
  claim succeeds
    == (are_good_weights(weights, items.size)
      and are_good_distances(items, distance, is_symmetric, weights.sum(), wanted))
  claim never fails Problem.impossible_count(_, _, _)
  claim if succeeds {
    result.weights == weights
      and result.lists_just(wanted)
      and result.listed_count() == wanted.size
      and result.has_distances(items, distance, is_symmetric)
      and result.is_measured_downward(items, distance)
  }

  if items.is_empty() { fail Problem.no_items }

  // No total that the package works out is more than the total weight times the longest distance.
  longest_allowed = Int.max_value() / checked_total(weights, items.size)
  to = List.filled(items.size, List<Int>())
  var dataset = Dataset { to, weights: copy weights, longest_allowed }
  centers = shortlist else List.filled_by(items.size, item => item)
  prove centers == wanted and are_rising_items(centers, items.size)
  for at, center in centers {
    invariant dataset.weights == weights and dataset.listed_count() == at
    invariant dataset.lists_just(centers[..at])
    invariant dataset.has_distances(items, distance, is_symmetric)
    invariant dataset.is_measured_downward(items, distance)
    invariant every done in 0..at {
      is_good_column(items, distance, is_symmetric, weights.sum(), wanted, centers[done])
    }

    prove every item in 0..items.size {
      dataset.is_listed(item) == (item < center and wanted.has(item))
    }

    dataset.enlist(center, items, distance, is_symmetric)
  }

  dataset
}

// Puts `center` on the shortlist, by calling `distance` from each item to it and checking the
// answers. If it's symmetric, those already on the shortlist aren't measured again.
pub fn Dataset.enlist<T, E>(
  edit self,
  center: Int,
  items: [T],
  distance: fn(T, T) -> Int fails E,
  is_symmetric: Bool,
) fails Problem | E {
  proved require items.size == @size() and 0 <= center < items.size and not @is_listed(center)
  claim succeeds == every item in 0..items.size {
    (is_symmetric and (old self).is_listed(item))
      or is_good_pair(items, distance, @weights.sum(), item, center)
  }

  claim never fails Problem.impossible_count(_, _, _)
  claim @weights == old @weights
  claim if (old self).has_distances(items, distance, is_symmetric) {
    @has_distances(items, distance, is_symmetric)
  }

  claim if succeeds {
    @is_listed(center) and @listed_count() == (old self).listed_count() + 1
  }

  claim every other in 0..items.size { other == center or @to[other] == (old @to)[other] }
  claim if succeeds {
    every item in 0..items.size {
      (is_symmetric and (old self).is_listed(item))
        or gives(items, distance, item, center, @distance(item, center))
    }
  }

  var column = List.filled(items.size, 0)
  for item in 0..items.size {
    if is_symmetric and not @to[item].is_empty() {
      column[item] = @to[item][center]
      continue
    }

    length = distance(items[item], items[center])
    if length < 0 { fail Problem.negative_distance(item, center) }
    if item == center and length != 0 { fail Problem.distance_to_itself(item) }
    if length > @longest_allowed {
      fail Problem.distance_too_long(item, center, @longest_allowed)
    }

    column[item] = length
  }

  @to[center] = column
}

pub fn Dataset.size(self) -> Size { @weights.size }

// Returns the items that can be centers, in rising order.
pub fn Dataset.shortlist(self) -> List<Int> {
  claim are_rising_items(result, @size()) and @lists_just(result) and result.size == @listed_count()

  var listed = List<Int>()
  for item, column in @to {
    invariant are_rising_items(listed, item)

    if not column.is_empty() { listed.push(item) }
  }

  listed
}

fn checked_total(weights: [Int], item_count: Size) -> Int fails Problem {
  claim succeeds == are_good_weights(weights, item_count)
  claim if succeeds { result == weights.sum() }

  if weights.size != item_count { fail :wrong_weight_count(weights.size, item_count) }
  var total = 0
  for item, weight in weights {
    if weight < 0 { fail :negative_weight(item) }
    total = total.checked_add(weight) else fail :weights_too_large
  }

  // Every grouping would be as good as any other, and none would have a score.
  if total == 0 { fail :no_weight }
  total
}

// A column is empty, or has a distance for every item. None is negative, and its own center's is 0.
spec fn is_table(to: [List<Int>]) -> Bool {
  every center, column in to {
    (column.size == 0 or (column.size == to.size and column[center] == 0))
      and every length in column { length >= 0 }
  }
}

// The longest distance that's allowed with these weights.
pub spec fn longest(weights: [Int]) -> Int {
  if weights.sum() > 0 { Int.max_value() / weights.sum() } else { 0 }
}

pub spec fn all_fit(lengths: [Int], weights: [Int]) -> Bool {
  every length in lengths { 0 <= length <= longest(weights) }
}

// The most that the items before `end` can add to a total.
pub spec fn ceiling(weights: [Int], end: Int) -> Int {
  if 0 <= end <= weights.size { weights[..end].sum() * longest(weights) } else { 0 }
}

// Adding one more item's weighted distance keeps a total under its ceiling, and so within an Int.
pub proof fn stays_in_range(weights: [Int], item: Int, length: Int) {
  require every weight in weights { weight >= 0 }
  require 0 <= item < weights.size and 0 <= length <= longest(weights)
  claim 0 <= weights[item] * length <= ceiling(weights, item + 1) - ceiling(weights, item)
  claim 0 <= ceiling(weights, item) and ceiling(weights, item + 1) <= Int.max_value()
}

// The claims are written in the terms below, which are never compiled.

pub spec fn Dataset.distance(self, item: Int, center: Int) -> Int {
  if 0 <= center < @to.size and 0 <= item < @to[center].size { @to[center][item] } else { 0 }
}

pub spec fn Dataset.weight(self, item: Int) -> Int { @weights.get(item) else 0 }

// Whether the item is on the shortlist.
pub spec fn Dataset.is_listed(self, item: Int) -> Bool {
  0 <= item < @to.size and @to[item].size > 0
}

pub spec fn Dataset.listed_count(self) -> Int { @to.count(column => column.size > 0) }

pub spec fn Dataset.lists_just(self, items: [Int]) -> Bool {
  every item in 0..@weights.size { @is_listed(item) == items.has(item) }
}

// Whether `centers` has at least one item, none twice, and none that's off the shortlist.
pub spec fn Dataset.can_center_on(self, centers: [Int]) -> Bool {
  centers.size > 0
    and are_different_items(centers, @weights.size)
    and every center in centers { @is_listed(center) }
}

pub spec fn are_different_items(items: [Int], item_count: Int) -> Bool {
  (every item in items { 0 <= item < item_count }) and every i in 0..items.size {
    every j in 0..i { items[i] != items[j] }
  }
}

pub spec fn are_rising_items(items: [Int], item_count: Int) -> Bool {
  (every item in items { 0 <= item < item_count }) and every i in 0..items.size {
    every j in 0..i { items[j] < items[i] }
  }
}

// The distance from an item to the nearest of the centers.
pub spec fn Dataset.reach(self, item: Int, centers: [Int]) -> Int {
  claim every slot in 0..centers.size { result <= @distance(item, centers[slot]) }
  claim centers.size == 0
    or any slot in 0..centers.size { result == @distance(item, centers[slot]) }

  if centers.size == 0 { return 0 }
  last = @distance(item, centers[centers.size - 1])
  if centers.size == 1 { last } else { min(last, @reach(item, centers[..centers.size - 1])) }
}

// The total distance, as the spec means it.
pub spec fn Dataset.total(self, centers: [Int]) -> Int { @total_before(@weights.size, centers) }

// The part of the total that's due to the items before `end`.
pub spec fn Dataset.total_before(self, end: Int, centers: [Int]) -> Int {
  claim result >= 0

  if end <= 0 {
    0
  } else {
    @total_before(end - 1, centers) + @weight(end - 1) * @reach(end - 1, centers)
  }
}

// Whether putting `candidate` in `slot` is a permitted swap, and lowers the total.
pub spec fn Dataset.is_improvement(self, centers: [Int], slot: Int, candidate: Int) -> Bool {
  0 <= slot < centers.size
    and @is_listed(candidate)
    and not centers.has(candidate)
    and @total(centers.with_item_at(slot, candidate)) < @total(centers)
}

// Whether no single swap that spares the first `fixed_count` centers would lower the total.
pub spec fn Dataset.is_settled(self, centers: [Int], fixed_count: Int) -> Bool {
  every candidate in 0..@weights.size {
    every slot in fixed_count..centers.size { not @is_improvement(centers, slot, candidate) }
  }
}

// There's one for each item, none is negative, and their total is a positive Int.
pub spec fn are_good_weights(weights: [Int], item_count: Int) -> Bool {
  weights.size == item_count
    and (every weight in weights { weight >= 0 })
    and 0 < weights.sum() <= Int.max_value()
}

// Whether the distances to the centers make sense. If they're symmetric, one between two centers is
// only asked for from the later to the earlier.
pub spec fn are_good_distances<T: Exact, E>(
  items: [T],
  distance: fn(T, T) -> Int fails E,
  is_symmetric: Bool,
  total_weight: Int,
  centers: [Int],
) -> Bool {
  every to in centers {
    is_good_column(items, distance, is_symmetric, total_weight, centers, to)
  }
}

spec fn is_good_column<T: Exact, E>(
  items: [T],
  distance: fn(T, T) -> Int fails E,
  is_symmetric: Bool,
  total_weight: Int,
  centers: [Int],
  to: Int,
) -> Bool {
  every from in 0..items.size {
    (is_symmetric and from < to and centers.has(from))
      or is_good_pair(items, distance, total_weight, from, to)
  }
}

// Whether `distance` gives this pair a length that makes sense.
pub spec fn is_good_pair<T: Exact, E>(
  items: [T],
  distance: fn(T, T) -> Int fails E,
  total_weight: Int,
  from: Int,
  to: Int,
) -> Bool {
  if not (0 <= from < items.size and 0 <= to < items.size) { return false }
  if distance(items[from], items[to]) returns length {
    length >= 0 and (from != to or length == 0) and length * total_weight <= Int.max_value()
  } else {
    false
  }
}

// Whether the table holds what `distance` returns for these items. If it's symmetric, two
// shortlisted items share what it returns in one direction.
pub spec fn Dataset.has_distances<T: Exact, E>(
  self,
  items: [T],
  distance: fn(T, T) -> Int fails E,
  is_symmetric: Bool,
) -> Bool {
  @weights.size == items.size and every center, column in @to {
    every item, length in column {
      if is_symmetric and @is_listed(item) {
        length == @distance(center, item)
          and (gives(items, distance, item, center, length)
            or gives(items, distance, center, item, length))
      } else {
        gives(items, distance, item, center, length)
      }
    }
  }
}

// A table can't hold a distance that makes no sense.
pub proof fn holds_good_distances<T: Exact, E>(
  dataset: Dataset,
  items: [T],
  distance: fn(T, T) -> Int fails E,
) {
  claim if dataset.has_distances(items, distance, false) {
    every to in 0..items.size {
      if dataset.is_listed(to) {
        every from in 0..items.size {
          is_good_pair(items, distance, dataset.weights.sum(), from, to)
        }
      }
    }
  }
}

// Whether that direction is always from the later item to the earlier.
pub spec fn Dataset.is_measured_downward<T: Exact, E>(
  self,
  items: [T],
  distance: fn(T, T) -> Int fails E,
) -> Bool {
  every center, column in @to {
    every item, length in column {
      item < center or gives(items, distance, item, center, length)
    }
  }
}

spec fn gives<T: Exact, E>(
  items: [T],
  distance: fn(T, T) -> Int fails E,
  from: Int,
  to: Int,
  length: Int,
) -> Bool {
  if not (0 <= from < items.size and 0 <= to < items.size) { return false }
  if distance(items[from], items[to]) returns given { given == length } else { false }
}

// Whether this has the same items and weights as `whole`, and some or all of its shortlist.
pub spec fn Dataset.is_part_of(self, whole: Dataset) -> Bool {
  @weights == whole.weights
    and every center, column in @to { column.size == 0 or whole.to.get(center) == column }
}

// A total depends on no distances but those to its centers.
pub proof fn same_total(part: Dataset, whole: Dataset, centers: [Int], end: Int) {
  require part.is_part_of(whole) and every center in centers { part.is_listed(center) }
  claim part.total_before(end, centers) == whole.total_before(end, centers)

  if end > 0 {
    same_total(part, whole, centers, end - 1)
    prove every center in centers {
      part.distance(end - 1, center) == whole.distance(end - 1, center)
    }
  }
}

// Leaving items off the shortlist can't make a swap worthwhile.
pub proof fn stays_settled(part: Dataset, whole: Dataset, centers: [Int], fixed_count: Int) {
  require part.is_part_of(whole) and part.can_center_on(centers)
  require whole.is_settled(centers, fixed_count)
  claim part.is_settled(centers, fixed_count) and part.total(centers) == whole.total(centers)

  same_total(part, whole, centers, part.weights.size)
  prove every candidate in 0..part.weights.size {
    every slot in fixed_count..centers.size { not part.is_improvement(centers, slot, candidate) }
  } by {
    if 0 <= slot and part.is_listed(candidate) {
      same_total(part, whole, centers.with_item_at(slot, candidate), part.weights.size)
    }
  }
}
