// Picks the centers that the search starts from, one at a time, each being the shortlisted item
// that lowers the total most (PAM's BUILD). The first k picks are the initial centers for k groups,
// so one run serves a whole range of counts.

part proofs/greedy

import ./dataset { Dataset, all_fit, stays_in_range, total_bound }

// This stands in for the gain of a center, or of an item that's off the shortlist. It's below any
// real one, so neither is picked.
const ruled_out = -1

// Returns `count` different items, beginning with the given ones. A tie goes to the earlier item.
pub fn pick_centers(dataset: Dataset, given: [Int], count: Int) -> List<Int> {
  proved require given.is_empty() or dataset.can_center_on(given)
  proved require 1 <= count and given.size <= count <= dataset.shortlist().size
  claim never panics
  claim dataset.can_center_on(result) and result.size == count
  claim every slot in 0..given.size { result[slot] == given[slot] }
  claim every at in given.size..count { is_best_next(dataset, result[..at], result[at]) }

  var centers = copy given, reach = List.filled(dataset.size(), Int.max_value())
  if centers.is_empty() { centers.push(most_central(dataset)) }
  for at, center in centers {
    invariant at == 0 or all_fit(reach, dataset.weights)
    invariant every item, length in reach {
      length == if at == 0 { Int.max_value() } else { dataset.reach(item, centers[..at]) }
    }

    shorten(edit reach, dataset.to[center])
  }

  // An item's gain can only shrink as centers are added, so the last one that was worked out is a
  // ceiling on it. That spares most items from being looked at again.
  var ceilings =
    dataset.to.map(column => if column.is_empty() { ruled_out } else { Int.max_value() })
  for at, center in centers {
    invariant marks_ruled_out(ceilings, dataset, centers[..at])

    ceilings[center] = ruled_out
  }

  prove every item in 0..dataset.size() {
    saving(dataset, reach, item, reach.size) <= Int.max_value()
  } by {
    saving_fits(dataset, reach, item, reach.size)
  }

  while centers.size < count {
    decreases count - centers.size
    invariant ceilings.size == dataset.size() and marks_ruled_out(ceilings, dataset, centers)
    invariant is_reach(reach, dataset, centers) and are_ceilings(ceilings, dataset, reach)

    // There are more shortlisted items than centers, so one of them is free.
    prove any ceiling in ceilings { ceiling != ruled_out } by {
      if every ceiling in ceilings { ceiling == ruled_out } {
        pigeonhole(dataset.shortlist(), item => item, centers)
      }
    }

    center = best_addition(dataset, reach, edit ceilings)
    prove every item in 0..dataset.size() {
      dataset.total(centers + [item])
        == dataset.total(centers) - saving(dataset, reach, item, reach.size)
    } by {
      saving_lowers_total(dataset, centers, reach, item, reach.size)
    }

    prove is_best_next(dataset, centers, center)
    spec before = reach
    centers.push(center)
    ceilings[center] = ruled_out
    shorten(edit reach, dataset.to[center])
    prove every item in 0..dataset.size() {
      saving(dataset, reach, item, reach.size) <= saving(dataset, before, item, reach.size)
    } by {
      saving_shrinks(dataset, before, reach, item, reach.size)
    }
  }

  centers
}

fn shorten(edit reach: [Int], distances: [Int]) {
  proved require reach.size == distances.size
  claim every item, length in reach { length == min((old reach)[item], distances[item]) }

  for item, distance in distances { reach[item] = min(reach[item], distance) }
}

fn most_central(dataset: Dataset) -> Int {
  proved require dataset.shortlist().size > 0
  claim dataset.is_listed(result) and is_best_next(dataset, [], result)

  shortlist = dataset.shortlist()
  var best = shortlist[0], lowest = Int.max_value()
  for at, center in shortlist {
    invariant dataset.is_listed(best)
    invariant if at == 0 {
      best == shortlist[0] and lowest == Int.max_value()
    } else {
      best <= shortlist[at - 1] and lowest == dataset.total([best])
    }

    invariant every done in shortlist[..at] { (lowest, best) <= (dataset.total([done]), done) }

    var total = 0
    for item, distance in dataset.to[center] {
      invariant 0 <= total <= total_bound(dataset.weights, item)
      invariant total == dataset.total_before(item, [center])

      proof stays_in_range(dataset.weights, item, distance)
      total += dataset.weights[item] * distance
    }

    if total < lowest { (best, lowest) = (center, total) }
  }

  best
}

// Returns the item that would gain most as another center. `reach` has each item's distance to the
// nearest of those so far.
fn best_addition(dataset: Dataset, reach: [Int], edit ceilings: [Int]) -> Int {
  proved require reach.size == dataset.size() and all_fit(reach, dataset.weights)
  proved require ceilings.size == dataset.size() and any ceiling in ceilings { ceiling > ruled_out }
  proved require are_ceilings(ceilings, dataset, reach)
  claim 0 <= result < dataset.size() and (old ceilings)[result] > ruled_out
  claim are_ceilings(ceilings, dataset, reach)
    and ceilings[result] == saving(dataset, reach, result, reach.size)
  claim every item, ceiling in ceilings {
    ceiling < ceilings[result] or (ceiling == ceilings[result] and item >= result)
  }

  claim every item, ceiling in old ceilings {
    ceilings[item] == ceiling or (ceiling > ruled_out and ceilings[item] > ruled_out)
  }

  claim never panics

  // Wherever it is in the list, an item isn't priced again if its ceiling shows that it can't win.
  claim every item, ceiling in old ceilings {
    is_behind = ceiling < ceilings[result] or (ceiling == ceilings[result] and item > result)
    if is_behind { ceilings[item] == ceiling }
  }

  // Only the item with the highest ceiling is priced. If it reaches that, no other can beat it.
  loop {
    decreases ceilings.sum(ceiling => max(ceiling, 0))

    // No item would gain more than its ceiling says, however long ago that was worked out.
    invariant are_ceilings(ceilings, dataset, reach)
    invariant every item, ceiling in old ceilings {
      ceilings[item] == ceiling
        or (ruled_out < ceilings[item] < ceiling
          and every other, now in ceilings { now < ceiling or (now == ceiling and other >= item) })
    }

    candidate = ceilings.find_max_by(ceiling => ceiling) else panic("there are items")
    saved = gain(dataset, reach, candidate)
    if saved >= ceilings[candidate] { return candidate }
    ceilings[candidate] = saved
  }
}

// How much the total would fall if `candidate` were a center too.
fn gain(dataset: Dataset, reach: [Int], candidate: Int) -> Int {
  proved require reach.size == dataset.size() and all_fit(reach, dataset.weights)
  proved require dataset.is_listed(candidate)
  claim result >= 0 and result == saving(dataset, reach, candidate, reach.size)
  claim never panics

  var saved = 0
  for item, distance in dataset.to[candidate] {
    proof stays_in_range(dataset.weights, item, max(reach[item] - distance, 0))
    saved += dataset.weights[item] * max(reach[item] - distance, 0)
  }

  saved
}

// Whether no shortlisted item would give a lower total as the next center, and no earlier one the
// same.
pub spec fn is_best_next(dataset: Dataset, centers: [Int], pick: Int) -> Bool {
  lowest = dataset.total(centers + [pick])
  every other in 0..dataset.weights.size {
    total = dataset.total(centers + [other])
    not dataset.is_listed(other)
      or centers.has(other)
      or lowest < total
      or (lowest == total and pick <= other)
  }
}
