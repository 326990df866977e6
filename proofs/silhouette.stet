// The terms and lemmas that only the proofs in silhouette.stet use.

part of silhouette

spec fn are_scaled_down(weights: [Int], dataset: Dataset) -> Bool {
  weights.size == dataset.size()
    and every item, weight in weights { 0 <= weight <= dataset.weights[item] }
}

// A mean of whole numbers, by whole weights, is either 0 or well clear of it.
spec fn is_mean(mean: F64?) -> Bool {
  if mean is some(value) { value == 0.0 or 1e-20 <= value <= 1e20 } else { true }
}

spec fn divides(factor: Int, number: Int) -> Bool {
  if factor == 0 { number == 0 } else { number % factor == 0 }
}

proof fn divides_in_turn(a: Int, b: Int, c: Int) {
  require a >= 0 and b >= 0 and c >= 0 and divides(a, b) and divides(b, c)
  claim divides(a, c)
}

// Whether `weight` and `sum` cover the group's members before `end`. `weight` may include the
// item's.
spec fn Split.has_sums(self, item: Int, group: Int, end: Int, weight: Int, sum: Int) -> Bool {
  own = if item < end and @group(item) == group { @weight(item) } else { 0 }
  weight - own == @weight_of(item, group, end) and sum == @distance_to(item, group, end)
}

// Whether these are the item's two means, as far as the groups before `end` go.
spec fn Split.has_means(
  self,
  item: Int,
  end: Int,
  as_copies: Bool,
  home: F64?,
  away: F64?,
) -> Bool {
  identical(away, @away(item, end))
    and if @group(item) < end { identical(home, @home(item, as_copies)) } else { home is none }
}

// Multiplying a group's sums by the common factor gives those by the caller's weights, which fit.
proof fn scales_back(split: Split, factor: Int, item: Int, group: Int, end: Int) {
  require are_divided_by(factor, split.weights, split.dataset.weights)
  require 0 <= item < split.weights.size and 0 <= end <= split.weights.size

  spec given = split.as_given()
  claim split.weight_of(item, group, end) * factor == given.weight_of(item, group, end)
  claim split.distance_to(item, group, end) * factor == given.distance_to(item, group, end)
  claim given.weight_of(item, group, end) + (if item < end { given.weight(item) } else { 0 })
    <= split.dataset.weights[..end].sum()
  claim given.distance_to(item, group, end)
    <= ceiling(split.dataset.weights, end)
    <= Int.max_value()

  if end > 0 {
    scales_back(split, factor, item, group, end - 1)
    stays_in_range(split.dataset.weights, end - 1, split.dataset.distance(item, end - 1))
  }
}
