// All that the search knows of the caller's items: how far apart they are, and how much each one
// counts. From here on, an item is its position in the caller's list.

import ./problem { Problem }

// `to[center][item]` is the distance from `item` to `center`. The hot loops hold one center still
// and visit every item, so this way round they read memory in order.
pub type Dataset { pub readonly to: List<List<Int>>, pub readonly weights: List<Int> }

// Calls `distance` for each pair of items, and checks its answers and the weights. If it's
// symmetric, each pair is measured in just one direction.
pub fn measure<T, E>(
  items: [T],
  weights: [Int],
  distance: fn(T, T) -> Int fails E,
  is_symmetric: Bool = false,
) -> Dataset fails Problem | E {
  if items.is_empty() { fail Problem.no_items }
  total_weight = checked_total(weights, items.size)

  // No total that the package works out is more than the total weight times the longest distance.
  longest_allowed = Int.max_value() / total_weight
  var to = List<List<Int>>()
  for center in 0..items.size {
    var column = List.filled(items.size, 0)
    for item in 0..items.size {
      if is_symmetric and item < center {
        column[item] = to[item][center]
        continue
      }

      length = distance(items[item], items[center])
      if length < 0 { fail Problem.negative_distance(item, center) }
      if item == center and length != 0 { fail Problem.distance_to_itself(item) }
      if length > longest_allowed {
        fail Problem.distance_too_long(item, center, longest_allowed)
      }

      column[item] = length
    }

    to.push(column)
  }

  Dataset { to, weights: copy weights }
}

pub fn Dataset.size(self) -> Size { @weights.size }

fn checked_total(weights: [Int], item_count: Size) -> Int fails Problem {
  if weights.size != item_count { fail :wrong_weight_count(weights.size, item_count) }
  var total = 0
  for item, weight in weights {
    if weight < 0 { fail :negative_weight(item) }
    total = total.checked_add(weight) else fail :weights_too_large
  }

  // Every grouping would be as good as any other, and none would have a score.
  if total == 0 { fail :no_weight }
  total
}
