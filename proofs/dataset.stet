// The terms and lemmas about a dataset that only proofs use.

part of dataset

// The most that the items before `end` can add to a total.
pub spec fn total_bound(weights: [Int], end: Int) -> Int {
  if 0 <= end <= weights.size { weights[..end].sum() * longest(weights) } else { 0 }
}

// Adding one more item's weighted distance keeps a total under its bound, and so within an Int.
pub proof fn stays_in_range(weights: [Int], item: Int, length: Int) {
  require every weight in weights { weight >= 0 }
  require 0 <= item < weights.size and 0 <= length <= longest(weights)
  claim 0 <= weights[item] * length <= total_bound(weights, item + 1) - total_bound(weights, item)
  claim 0 <= total_bound(weights, item) and total_bound(weights, item + 1) <= Int.max_value()
}

// A table can't hold a distance that makes no sense.
pub proof fn holds_good_distances<T: Exact, E>(
  dataset: Dataset,
  items: [T],
  distance: fn(T, T) -> Int fails E,
) {
  claim if dataset.has_distances(items, distance, false) {
    every to in 0..items.size {
      if dataset.is_listed(to) {
        every from in 0..items.size {
          is_good_pair(items, distance, dataset.weights.sum(), from, to)
        }
      }
    }
  }
}

// A total depends on no distances but those to its centers.
proof fn same_total(part: Dataset, whole: Dataset, centers: [Int], end: Int) {
  require part.is_part_of(whole) and every center in centers { part.is_listed(center) }
  claim part.total_before(end, centers) == whole.total_before(end, centers)

  if end > 0 {
    same_total(part, whole, centers, end - 1)
    prove every center in centers {
      part.distance(end - 1, center) == whole.distance(end - 1, center)
    }
  }
}

// Leaving items off the shortlist can't make a swap worthwhile.
pub proof fn stays_settled(part: Dataset, whole: Dataset, centers: [Int], fixed_count: Int) {
  require part.is_part_of(whole) and part.can_center_on(centers)
  require whole.is_settled(centers, fixed_count)
  claim part.is_settled(centers, fixed_count) and part.total(centers) == whole.total(centers)

  same_total(part, whole, centers, part.weights.size)
  prove every candidate in 0..part.weights.size {
    every slot in fixed_count..centers.size { not part.is_improvement(centers, slot, candidate) }
  } by {
    if 0 <= slot and part.is_listed(candidate) {
      same_total(part, whole, centers.with_item_at(slot, candidate), part.weights.size)
    }
  }
}

spec fn divides(factor: Int, number: Int) -> Bool {
  if factor == 0 { number == 0 } else { number % factor == 0 }
}

proof fn divides_in_turn(a: Int, b: Int, c: Int) {
  require a >= 0 and b >= 0 and c >= 0 and divides(a, b) and divides(b, c)
  claim divides(a, c)
}
