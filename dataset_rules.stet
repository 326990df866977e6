// The terms in which the claims speak of a dataset. These definitions are never compiled.

part of dataset

// A column is empty, or has a distance for every item. None is negative, and its own center's is 0.
spec fn is_table(to: [List<Int>]) -> Bool {
  every center, column in to {
    (column.size == 0 or (column.size == to.size and column[center] == 0))
      and every length in column { length >= 0 }
  }
}

// The longest distance that's allowed with these weights.
pub spec fn longest(weights: [Int]) -> Int {
  if weights.sum() > 0 { Int.max_value() / weights.sum() } else { 0 }
}

pub spec fn all_fit(lengths: [Int], weights: [Int]) -> Bool {
  every length in lengths { 0 <= length <= longest(weights) }
}

pub spec fn Dataset.distance(self, item: Int, center: Int) -> Int {
  if 0 <= center < @to.size and 0 <= item < @to[center].size { @to[center][item] } else { 0 }
}

pub spec fn Dataset.weight(self, item: Int) -> Int { @weights.get(item) else 0 }

// Whether the item is on the shortlist.
pub spec fn Dataset.is_listed(self, item: Int) -> Bool {
  0 <= item < @to.size and @to[item].size > 0
}

pub spec fn Dataset.listed_count(self) -> Int { @to.count(column => column.size > 0) }

pub spec fn Dataset.lists_just(self, items: [Int]) -> Bool {
  every item in 0..@weights.size { @is_listed(item) == items.has(item) }
}

// Whether `centers` has at least one item, none twice, and none that's off the shortlist.
pub spec fn Dataset.can_center_on(self, centers: [Int]) -> Bool {
  centers.size > 0
    and are_different_items(centers, @weights.size)
    and every center in centers { @is_listed(center) }
}

pub spec fn are_different_items(items: [Int], item_count: Int) -> Bool {
  (every item in items { 0 <= item < item_count }) and every i in 0..items.size {
    every j in 0..i { items[i] != items[j] }
  }
}

pub spec fn are_rising_items(items: [Int], item_count: Int) -> Bool {
  (every item in items { 0 <= item < item_count }) and every i in 0..items.size {
    every j in 0..i { items[j] < items[i] }
  }
}

// The distance from an item to the nearest of the centers.
pub spec fn Dataset.reach(self, item: Int, centers: [Int]) -> Int {
  claim every slot in 0..centers.size { result <= @distance(item, centers[slot]) }
  claim centers.size == 0
    or any slot in 0..centers.size { result == @distance(item, centers[slot]) }

  if centers.size == 0 { return 0 }
  last = @distance(item, centers[centers.size - 1])
  if centers.size == 1 { last } else { min(last, @reach(item, centers[..centers.size - 1])) }
}

// The total distance, as the spec means it.
pub spec fn Dataset.total(self, centers: [Int]) -> Int { @total_before(@weights.size, centers) }

// The part of the total that's due to the items before `end`.
pub spec fn Dataset.total_before(self, end: Int, centers: [Int]) -> Int {
  claim result >= 0

  if end <= 0 {
    0
  } else {
    @total_before(end - 1, centers) + @weight(end - 1) * @reach(end - 1, centers)
  }
}

// Whether putting `candidate` in `slot` is a permitted swap, and lowers the total.
pub spec fn Dataset.is_improvement(self, centers: [Int], slot: Int, candidate: Int) -> Bool {
  0 <= slot < centers.size
    and @is_listed(candidate)
    and not centers.has(candidate)
    and @total(centers.with_item_at(slot, candidate)) < @total(centers)
}

// Whether no single swap that spares the first `fixed_count` centers would lower the total.
pub spec fn Dataset.is_settled(self, centers: [Int], fixed_count: Int) -> Bool {
  every candidate in 0..@weights.size {
    every slot in fixed_count..centers.size { not @is_improvement(centers, slot, candidate) }
  }
}

// There's one for each item, none is negative, and their total is a positive Int.
pub spec fn are_good_weights(weights: [Int], item_count: Int) -> Bool {
  weights.size == item_count
    and (every weight in weights { weight >= 0 })
    and 0 < weights.sum() <= Int.max_value()
}

pub spec fn are_divided_by(factor: Int, weights: [Int], given: [Int]) -> Bool {
  factor > 0
    and weights.size == given.size
    and every item, weight in weights { weight * factor == given[item] }
}

pub spec fn are_scaled_down(weights: [Int], dataset: Dataset) -> Bool {
  weights.size == dataset.size()
    and every item, weight in weights { 0 <= weight <= dataset.weights[item] }
}

// Whether the distances to the centers make sense. If they're symmetric, one between two centers is
// only asked for from the later to the earlier.
pub spec fn are_good_distances<T: Exact, E>(
  items: [T],
  distance: fn(T, T) -> Int fails E,
  is_symmetric: Bool,
  total_weight: Int,
  centers: [Int],
) -> Bool {
  every to in centers {
    is_good_column(items, distance, is_symmetric, total_weight, centers, to)
  }
}

spec fn is_good_column<T: Exact, E>(
  items: [T],
  distance: fn(T, T) -> Int fails E,
  is_symmetric: Bool,
  total_weight: Int,
  centers: [Int],
  to: Int,
) -> Bool {
  every from in 0..items.size {
    (is_symmetric and from < to and centers.has(from))
      or is_good_pair(items, distance, total_weight, from, to)
  }
}

// Whether `distance` gives this pair a length that makes sense.
pub spec fn is_good_pair<T: Exact, E>(
  items: [T],
  distance: fn(T, T) -> Int fails E,
  total_weight: Int,
  from: Int,
  to: Int,
) -> Bool {
  if not (0 <= from < items.size and 0 <= to < items.size) { return false }
  if distance(items[from], items[to]) returns length {
    length >= 0 and (from != to or length == 0) and length * total_weight <= Int.max_value()
  } else {
    false
  }
}

// Whether the table holds what `distance` returns for these items. If it's symmetric, two
// shortlisted items share what it returns in one direction.
pub spec fn Dataset.has_distances<T: Exact, E>(
  self,
  items: [T],
  distance: fn(T, T) -> Int fails E,
  is_symmetric: Bool,
) -> Bool {
  @weights.size == items.size and every center, column in @to {
    every item, length in column {
      if is_symmetric and @is_listed(item) {
        length == @distance(center, item)
          and (gives(items, distance, item, center, length)
            or gives(items, distance, center, item, length))
      } else {
        gives(items, distance, item, center, length)
      }
    }
  }
}

// Whether the table has what `distance` returns from each item to itself and to every earlier one
// on the shortlist. So of a symmetric pair, that's the direction that was measured.
pub spec fn Dataset.is_measured_downward<T: Exact, E>(
  self,
  items: [T],
  distance: fn(T, T) -> Int fails E,
) -> Bool {
  every center, column in @to {
    every item, length in column {
      item < center or gives(items, distance, item, center, length)
    }
  }
}

spec fn gives<T: Exact, E>(
  items: [T],
  distance: fn(T, T) -> Int fails E,
  from: Int,
  to: Int,
  length: Int,
) -> Bool {
  if not (0 <= from < items.size and 0 <= to < items.size) { return false }
  if distance(items[from], items[to]) returns given { given == length } else { false }
}

// Whether this has the same items and weights as `whole`, and some or all of its shortlist.
pub spec fn Dataset.is_part_of(self, whole: Dataset) -> Bool {
  @weights == whole.weights
    and every center, column in @to { column.size == 0 or whole.to.get(center) == column }
}
