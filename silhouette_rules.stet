// What the silhouettes are, in the README's words. These definitions are never compiled.

part of silhouette

// Whether these are the items' scores, by weights that are in the same ratios as the caller's.
pub spec fn are_silhouettes(
  found: [F64],
  dataset: Dataset,
  group_of: [Int],
  group_count: Int,
  as_copies: Bool,
) -> Bool {
  any weights: List<Int> {
    are_in_proportion(weights, dataset.weights) and any stand_in_of: List<Int> {
      are_stand_ins(stand_in_of, dataset, group_of)
        and Split { dataset, weights, group_of, stand_in_of }.has_scores(
          found, group_count, as_copies,
        )
    }
  }
}

spec fn are_in_proportion(weights: [Int], given: [Int]) -> Bool {
  any factor: Int { are_divided_by(factor, weights, given) }
}

spec data Split {
  dataset: Dataset,
  weights: List<Int>,
  group_of: List<Int>,
  stand_in_of: List<Int>,
}

spec fn Split.has_scores(self, found: [F64], group_count: Int, as_copies: Bool) -> Bool {
  every item, one in found { identical(one, @silhouette(item, group_count, as_copies)) }
}

spec fn Split.silhouette(self, item: Int, group_count: Int, as_copies: Bool) -> F64 {
  home = @home(item, as_copies) else return 0.0
  away = @away(item, group_count) else return 0.0
  if home == away { 0.0 } else { (away - home) / max(home, away) }
}

// The item's mean distance to the rest of its group. As one of several copies, it has the others
// there too, as far off as its stand-in. They're counted by the caller's own weights.
spec fn Split.home(self, item: Int, as_copies: Bool) -> F64? {
  group = @group(item)
  given = @as_given()
  if not as_copies or given.weight(item) == 0 { return @mean_to(item, group) }
  other_copies = given.weight(item) - 1
  end = @weights.size
  distance = given.distance_to(item, group, end) + other_copies * @distance(item, item)
  quotient(distance, given.weight_of(item, group, end) + other_copies)
}

spec fn Split.as_given(self) -> Split { Split { ..self, weights: @dataset.weights } }

// The item's lowest mean distance to one of the other groups before `end`, if any has weight.
spec fn Split.away(self, item: Int, end: Int) -> F64? {
  if end <= 0 { return none }
  earlier = @away(item, end - 1)
  if end - 1 == @group(item) { return earlier }
  mean = @mean_to(item, end - 1) else return earlier
  min(mean, earlier else mean)
}

// The item's mean distance to a group's members other than itself, if they have any weight.
spec fn Split.mean_to(self, item: Int, group: Int) -> F64? {
  quotient(@distance_to(item, group, @weights.size), @weight_of(item, group, @weights.size))
}

spec fn quotient(sum: Int, weight: Int) -> F64? {
  // Only an Int converts to a float. `scores` proves that both of these always are one.
  if 0 < weight <= Int.max_value() and 0 <= sum <= Int.max_value() {
    F64(sum) / F64(weight)
  } else {
    none
  }
}

// The weight of the group's members before `end`, other than `item`.
spec fn Split.weight_of(self, item: Int, group: Int, end: Int) -> Int {
  if end <= 0 { return 0 }
  @weight_of(item, group, end - 1) + @share(item, group, end - 1)
}

// The weighted sum of the item's distances to those members.
spec fn Split.distance_to(self, item: Int, group: Int, end: Int) -> Int {
  if end <= 0 { return 0 }
  @distance_to(item, group, end - 1) + @share(item, group, end - 1) * @distance(item, end - 1)
}

// How much `other` counts in the item's mean distance to a group.
spec fn Split.share(self, item: Int, group: Int, other: Int) -> Int {
  if other != item and @group(other) == group { @weight(other) } else { 0 }
}

// The distance to another item is taken as that to its stand-in.
spec fn Split.distance(self, item: Int, other: Int) -> Int {
  @dataset.distance(item, @stand_in(other))
}

spec fn Split.stand_in(self, item: Int) -> Int { @stand_in_of.get(item) else -1 }
spec fn Split.weight(self, item: Int) -> Int { @weights.get(item) else 0 }
spec fn Split.group(self, item: Int) -> Int { @group_of.get(item) else -1 }

// Whether this is the scores' mean, by weights that are in the same ratios as the caller's. Floats
// round at each step, so this has to say in what order they're added.
pub spec fn is_weighted_mean(mean: F64, found: [F64], given: [Int]) -> Bool {
  any weights: List<Int> {
    are_in_proportion(weights, given) and identical(mean, weighted_mean(found, weights))
  }
}

spec fn weighted_mean(found: [F64], weights: [Int]) -> F64 {
  end = weights.size
  (sum_above(found, weights, end) - sum_below(found, weights, end)) / sum_of(weights, end)
}

// How far above 0 the scores before `end` are, in all and by weight.
spec fn sum_above(found: [F64], weights: [Int], end: Int) -> F64 {
  if end <= 0 { return 0.0 }
  sum_above(found, weights, end - 1)
    + float_at(weights, end - 1) * max(found.get(end - 1) else 0.0, 0.0)
}

spec fn sum_below(found: [F64], weights: [Int], end: Int) -> F64 {
  if end <= 0 { return 0.0 }
  sum_below(found, weights, end - 1)
    + float_at(weights, end - 1) * max(-(found.get(end - 1) else 0.0), 0.0)
}

spec fn sum_of(weights: [Int], end: Int) -> F64 {
  if end <= 0 { 0.0 } else { sum_of(weights, end - 1) + float_at(weights, end - 1) }
}

spec fn float_at(weights: [Int], item: Int) -> F64 { F64(Int.of(weights.get(item) else 0) else 0) }
