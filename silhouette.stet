// Scores how much better each item fits its own group than the next best one (Rousseeuw, 1987).
// Every mean is by weight, and leaves out the item that's being scored. If weights are copies, it
// leaves out just one of that item's copies. The distance to an item is taken as that to its
// stand-in.

part silhouette_rules, proofs/silhouette

import ./dataset { Dataset, are_divided_by, are_scaled_down, longest, stays_in_range, total_bound }
import ./stand_ins { are_stand_ins, can_stand_in, find_stand_ins }

// Returns each item's score, from -1 to 1. `group_of` gives each item a number below `group_count`.
pub fn scores(
  dataset: Dataset,
  group_of: [Int],
  group_count: Int,
  weights_are_copies: Bool = false,
) -> List<F64> {
  proved require can_stand_in(dataset, group_of)
  proved require every group in group_of { 0 <= group < group_count }
  claim result.size == dataset.size() and every one in result { -1.0 <= one <= 1.0 }
  claim are_silhouettes(result, dataset, group_of, group_count, weights_are_copies)
  claim never panics

  (weights, factor) = dataset.lowest_terms()
  stand_in_of = find_stand_ins(dataset, group_of, group_count)
  spec split = Split { dataset, weights, group_of, stand_in_of }
  prove weights.sum() <= dataset.weights.sum() by {
    sum_scales_down(weights, dataset, weights.size)
  }

  carried = carried_weights(weights, stand_in_of)

  // Each item's mean distance to the rest of its own group, and its lowest to another group.
  var home = List<F64?>.filled(dataset.size(), none), away = List<F64?>.filled(dataset.size(), none)
  for group in 0..group_count {
    invariant (every mean in home { is_mean(mean) }) and every mean in away { is_mean(mean) }
    invariant every at in 0..dataset.size() {
      split.has_means(at, group, weights_are_copies, home[at], away[at])
    }

    Sums { weight, distances } = add_up(dataset, carried, group_of, group)
    for item, sum in distances {
      // The items before this one have taken this group into account.
      invariant every at in 0..dataset.size() {
        split.has_means(
          at,
          if at < item { group + 1 } else { group },
          weights_are_copies,
          home[at],
          away[at],
        )
      }

      proof carrying_keeps_sums(split, item, group, dataset.size())
      prove split.has_sums(item, group, dataset.size(), weight, sum)
      if group_of[item] == group {
        // The sum counts the item itself too, at this distance.
        own = dataset.to[stand_in_of[item]][item]
        prove own == split.distance(item, item)
        if weights_are_copies and weights[item] > 0 {
          proof copies_add_up(split, factor, item, group, weight, sum)

          // One copy is 1 of the caller's weights, so the common factor has to go back in.
          others = weight * factor - 1
          if others > 0 { home[item] = mean_of(sum * factor - own, others) }
        } else {
          proof sums_are_natural(split, item, group, dataset.size())
          others = weight - weights[item]
          if others > 0 { home[item] = mean_of(sum - weights[item] * own, others) }
        }
      } else if weight > 0 {
        mean = mean_of(sum, weight)
        away[item] = min(mean, away[item] else mean)
      }
    }
  }

  found = List.filled_by(dataset.size(), item => score(home[item], away[item]))
  prove split.has_scores(found, group_count, weights_are_copies)
  found
}

// Returns the mean of the items' scores, by weight.
pub fn overall(dataset: Dataset, item_scores: [F64]) -> F64 {
  proved require item_scores.size == dataset.size()
  proved require every one in item_scores { -1.0 <= one <= 1.0 }
  claim -1.0 <= result <= 1.0
  claim is_weighted_mean(result, item_scores, dataset.weights)
  claim never panics

  (weights, _) = dataset.lowest_terms()

  // Rounding can't take the mean past 1 or -1, since each of the two sums stays within the total
  // weight, which is added up as a float too.
  var above = 0.0, below = 0.0, total_weight = 0.0
  for item, weight in weights {
    invariant 0.0 <= above <= total_weight and 0.0 <= below <= total_weight
    invariant total_weight <= 1e40
    invariant identical(above, sum_above(item_scores, weights, item))
    invariant identical(below, sum_below(item_scores, weights, item))
    invariant identical(total_weight, sum_of(weights, item))
    invariant total_weight >= 1.0 or every done in 0..item { weights[done] == 0 }

    above += F64(weight) * max(item_scores[item], 0.0)
    below += F64(weight) * max(-item_scores[item], 0.0)
    total_weight += F64(weight)
  }

  prove -total_weight <= above - below <= total_weight
  (above - below) / total_weight
}

// Returns, for each item, the weight of those that it stands in for.
fn carried_weights(weights: [Int], stand_in_of: [Int]) -> List<Int> {
  proved require stand_in_of.size == weights.size and weights.sum() <= Int.max_value()
  proved require every stand_in in stand_in_of { 0 <= stand_in < weights.size }
  proved require every weight in weights { weight >= 0 }
  claim result == carried_before(weights, stand_in_of, weights.size)
  claim result.sum() == weights.sum() and every weight in result { weight >= 0 }
  claim never panics

  var carried = List.filled(weights.size, 0)
  for item, weight in weights {
    // Weight is only moved, so no stand-in's can overflow.
    invariant carried.sum() == weights[..item].sum()
    invariant every one in carried { 0 <= one <= weights[..item].sum() }

    carried[stand_in_of[item]] += weight
  }

  carried
}

// A group's weight, and for every item, the weighted sum of its distances to the group's members.
type Sums { weight: Int, distances: List<Int> }

// A member that's off the shortlist carries no weight and has no column, so it takes no time.
fn add_up(dataset: Dataset, weights: [Int], group_of: [Int], group: Int) -> Sums {
  proved require weights.size == dataset.size() and group_of.size == dataset.size()
  proved require weights.sum() <= dataset.weights.sum() and every weight in weights { weight >= 0 }
  claim result.weight >= 0 and result.distances.size == dataset.size()
  claim every sum in result.distances { sum >= 0 }
  claim result.weight == weight_in(weights, group_of, group, weights.size)
  claim every item, sum in result.distances {
    sum == distance_in(dataset, weights, group_of, item, group, weights.size)
  }

  claim never panics

  var group_weight = 0, distances = List.filled(dataset.size(), 0)
  for member, weight in weights {
    invariant 0 <= group_weight <= weights[..member].sum()
    invariant every sum in distances { 0 <= sum <= most_for(group_weight, dataset) }
    invariant every at, sum in distances {
      sum == distance_in(dataset, weights, group_of, at, group, member)
    }

    if group_of[member] != group { continue }
    spec before = group_weight
    proof fits_with_member(dataset, before, weight, 0)
    group_weight += weight
    for item, distance in dataset.to[member] {
      proof fits_with_member(dataset, before, weight, distance)
      distances[item] += weight * distance
    }
  }

  Sums { weight: group_weight, distances }
}

fn mean_of(sum: Int, weight: Int) -> F64 {
  proved require sum >= 0 and weight > 0
  claim is_mean(result)

  F64(sum) / F64(weight)
}

// By convention, an item scores 0 if it's alone in its group or there's no other group.
fn score(home: F64?, away: F64?) -> F64 {
  proved require is_mean(home) and is_mean(away)
  claim -1.0 <= result <= 1.0

  own = home else return 0.0
  other = away else return 0.0

  // Rounding keeps numbers in order, so the difference is no larger than the larger mean.
  prove -own <= other - own <= other
  if own == other { 0.0 } else { (other - own) / max(own, other) }
}
