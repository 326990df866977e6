// The terms and lemmas that only the proofs in silhouette.stet use.

part of silhouette

// A mean of whole numbers, by whole weights, is either 0 or well clear of it.
spec fn is_mean(mean: F64?) -> Bool {
  if mean is some(value) { value == 0.0 or 1e-20 <= value <= 1e20 } else { true }
}

// Whether `weight` and `sum` cover the group's members before `end`. They may include the item
// itself.
spec fn Split.has_sums(self, item: Int, group: Int, end: Int, weight: Int, sum: Int) -> Bool {
  own = if item < end and @group(item) == group { @weight(item) } else { 0 }
  weight - own == @weight_of(item, group, end)
    and sum - own * @distance(item, item) == @distance_to(item, group, end)
}

// Whether each item has a stand-in, which is in its own group.
spec fn Split.stands_in_at_home(self) -> Bool {
  @stand_in_of.size == @weights.size and every item, stand_in in @stand_in_of {
    0 <= stand_in < @weights.size and @group(stand_in) == @group(item)
  }
}

// For each item, the weight of those before `end` that it stands in for.
spec fn carried_before(weights: [Int], stand_in_of: [Int], end: Int) -> [Int] {
  claim result.size == weights.size

  if end <= 0 { return weights.map(_ => 0) }
  earlier = carried_before(weights, stand_in_of, end - 1)
  at = stand_in_of.get(end - 1) else return earlier
  if not 0 <= at < earlier.size { return earlier }
  earlier.with_item_at(at, earlier[at] + (weights.get(end - 1) else 0))
}

// The weight of a group's members before `end`.
spec fn weight_in(weights: [Int], group_of: [Int], group: Int, end: Int) -> Int {
  if end <= 0 { return 0 }
  weight_in(weights, group_of, group, end - 1) + weight_at(weights, group_of, group, end - 1)
}

// The weighted sum of an item's distances to those members themselves.
spec fn distance_in(
  dataset: Dataset,
  weights: [Int],
  group_of: [Int],
  item: Int,
  group: Int,
  end: Int,
) -> Int {
  if end <= 0 { return 0 }
  distance_in(dataset, weights, group_of, item, group, end - 1)
    + weight_at(weights, group_of, group, end - 1) * dataset.distance(item, end - 1)
}

spec fn weight_at(weights: [Int], group_of: [Int], group: Int, member: Int) -> Int {
  if (group_of.get(member) else -1) == group { weights.get(member) else 0 } else { 0 }
}

// Moving each member's weight to its stand-in gives the sums that the scores are defined by.
proof fn carrying_keeps_sums(split: Split, item: Int, group: Int, end: Int) {
  require split.stands_in_at_home() and 0 <= item and 0 <= end <= split.weights.size

  spec carried = carried_before(split.weights, split.stand_in_of, end)
  claim split.has_sums(
    item,
    group,
    end,
    weight_in(carried, split.group_of, group, carried.size),
    distance_in(split.dataset, carried, split.group_of, item, group, carried.size),
  )

  if end > 0 {
    carrying_keeps_sums(split, item, group, end - 1)
    earlier = carried_before(split.weights, split.stand_in_of, end - 1)
    one_more_carried(split, earlier, carried, end - 1, item, group, carried.size)
  }
}

proof fn one_more_carried(
  split: Split,
  before: [Int],
  after: [Int],
  other: Int,
  item: Int,
  group: Int,
  end: Int,
) {
  spec at = split.stand_in(other)

  require 0 <= at < before.size and split.group(at) == split.group(other)
  require after == before.with_item_at(at, before[at] + split.weight(other))

  spec added = if at < end and split.group(other) == group { split.weight(other) } else { 0 }
  claim weight_in(after, split.group_of, group, end)
    == weight_in(before, split.group_of, group, end) + added
  claim distance_in(split.dataset, after, split.group_of, item, group, end)
    == distance_in(split.dataset, before, split.group_of, item, group, end)
      + added * split.distance(item, other)

  if end > 0 {
    one_more_carried(split, before, after, other, item, group, end - 1)
  }
}

// The most that members of this weight can add to an item's sum of distances.
spec fn most_for(weight: Int, dataset: Dataset) -> Int { weight * longest(dataset.weights) }

proof fn fits_with_member(dataset: Dataset, before: Int, weight: Int, length: Int) {
  require before >= 0 and weight >= 0 and before + weight <= dataset.weights.sum()
  require 0 <= length <= longest(dataset.weights)
  claim 0 <= weight * length <= most_for(before + weight, dataset) - most_for(before, dataset)
  claim most_for(before + weight, dataset) <= Int.max_value()
}

proof fn sum_scales_down(weights: [Int], dataset: Dataset, end: Int) {
  require are_scaled_down(weights, dataset) and 0 <= end <= weights.size
  claim weights[..end].sum() <= dataset.weights[..end].sum()

  if end > 0 { sum_scales_down(weights, dataset, end - 1) }
}

proof fn sums_are_natural(split: Split, item: Int, group: Int, end: Int) {
  require every weight in split.weights { weight >= 0 }
  claim split.distance_to(item, group, end) >= 0

  if end > 0 { sums_are_natural(split, item, group, end - 1) }
}

// Whether these are the item's two means, as far as the groups before `end` go.
spec fn Split.has_means(
  self,
  item: Int,
  end: Int,
  as_copies: Bool,
  home: F64?,
  away: F64?,
) -> Bool {
  identical(away, @away(item, end))
    and if @group(item) < end { identical(home, @home(item, as_copies)) } else { home is none }
}

// Multiplying a group's sums by the common factor gives those by the caller's weights, which fit.
proof fn scales_back(split: Split, factor: Int, item: Int, group: Int, end: Int) {
  require are_divided_by(factor, split.weights, split.dataset.weights)
  require 0 <= item < split.weights.size and 0 <= end <= split.weights.size

  spec given = split.as_given()
  claim split.weight_of(item, group, end) * factor == given.weight_of(item, group, end)
  claim split.distance_to(item, group, end) * factor == given.distance_to(item, group, end)
  claim given.weight_of(item, group, end) + (if item < end { given.weight(item) } else { 0 })
    <= split.dataset.weights[..end].sum()
  claim given.distance_to(item, group, end)
      + (if item < end { given.weight(item) } else { 0 }) * split.distance(item, item)
    <= total_bound(split.dataset.weights, end)
    <= Int.max_value()

  if end > 0 {
    scales_back(split, factor, item, group, end - 1)
    stays_in_range(split.dataset.weights, end - 1, split.distance(item, end - 1))
  }
}

// With the common factor put back, and one copy taken out, a group's sums are a copy's own.
proof fn copies_add_up(split: Split, factor: Int, item: Int, group: Int, weight: Int, sum: Int) {
  require are_divided_by(factor, split.weights, split.dataset.weights)
  require 0 <= item < split.weights.size and split.group(item) == group and split.weight(item) > 0
  require split.has_sums(item, group, split.weights.size, weight, sum)

  spec given = split.as_given()
  spec end = split.weights.size
  spec own = split.distance(item, item)
  claim given.weight(item) > 0
  claim weight * factor == given.weight_of(item, group, end) + given.weight(item)
  claim sum * factor - own == given.distance_to(item, group, end) + (given.weight(item) - 1) * own
  claim weight * factor <= Int.max_value() and own <= sum * factor <= Int.max_value()

  scales_back(split, factor, item, group, end)
  sums_are_natural(given, item, group, end)
}
