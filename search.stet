// Improves a choice of centers by swapping one at a time. As in FasterPAM (Schubert and Rousseeuw,
// 2021), it goes round the shortlist, and takes each one that lowers the total as soon as it's
// found.

part proofs/search

import random
import ./assignment { Assignment }
import ./dataset { Dataset }

// One representative took another's place, which brought the total down to `total_distance`.
pub data Swap { removed: Int, added: Int, total_distance: Int }

pub data Outcome { assignment: Assignment, starting_total: Int, swaps: List<Swap>, converged: Bool }

// The candidate at position `at` in the queue should replace the center in `slot`.
type Proposal { slot: Int, at: Int }

// The first `fixed_count` centers are never replaced.
pub fn improve(dataset: Dataset, initial: [Int], fixed_count: Size, max_swaps: Int?) -> Outcome {
  proved require dataset.can_center_on(initial) and fixed_count <= initial.size
  proved require (max_swaps else 0) >= 0
  claim result.assignment.describes(dataset) and result.assignment.centers.size == initial.size
  claim every slot in 0..fixed_count { result.assignment.centers[slot] == initial[slot] }
  claim spares(result.swaps, initial[..fixed_count])
  claim is_descent(dataset, result.starting_total, result.swaps, result.assignment.centers)
  claim undone(result.swaps, result.assignment.centers) == initial
  claim result.assignment.total <= result.starting_total == dataset.total(initial)
  claim if dataset.is_settled(initial, fixed_count) { result.swaps.is_empty() }
  claim result.converged == dataset.is_settled(result.assignment.centers, fixed_count)
  claim result.converged or max_swaps == result.swaps.size
  claim if max_swaps is some(limit) { result.swaps.size <= limit }
  claim terminates
  claim never panics

  var assignment = Assignment(dataset, initial), swaps = List<Swap>()
  var queue = scrambled(dataset)
  starting_total = assignment.total
  loop {
    decreases assignment.total

    // The total that falls is the true one, since each swap leaves the nearest two up to date.
    invariant assignment.describes(dataset) and assignment.centers.size == initial.size

    // The fixed centers are in place after every swap, and not just at the end.
    invariant every slot in 0..fixed_count { assignment.centers[slot] == initial[slot] }
    invariant lists_all(queue, dataset)

    // Each swap keeps its slot, so the initial centers can always be recovered in their order.
    invariant undone(swaps, assignment.centers) == initial

    Proposal { slot, at } = find_swap(dataset, assignment, fixed_count, queue) else break

    // The limit is tested after the search, so that one which was just enough counts as converged.
    if max_swaps == swaps.size {
      return Outcome { assignment, starting_total, swaps, converged: false }
    }

    spec before = assignment.centers
    spec earlier = swaps
    removed = assignment.centers[slot]
    added = queue[at]
    assignment.swap(dataset, slot, added)
    swaps.push(Swap { removed, added, total_distance: assignment.total })
    proof descent_goes_on(dataset, starting_total, earlier, before, slot, swaps[swaps.size - 1])

    // Those that have just been turned down go to the back.
    proof rotation_lists_all(queue, dataset, at)
    queue = queue[at..] + queue[..at]
  }

  Outcome { assignment, starting_total, swaps, converged: true }
}

// Items often come sorted. Visited in that order, they'd have a center creep along through
// thousands of tiny swaps. The seed is fixed, so the same input always gives the same answer.
fn scrambled(dataset: Dataset) -> List<Int> {
  claim lists_all(result, dataset)

  var order = dataset.shortlist(), rng = random.new(0)
  rng.shuffle(edit order)
  order
}

// Returns the first of the candidates that's worth swapping in.
fn find_swap(
  dataset: Dataset,
  assignment: Assignment,
  fixed_count: Size,
  candidates: [Int],
) -> Proposal? {
  proved require assignment.describes(dataset)
  proved require every candidate in candidates { dataset.is_listed(candidate) }
  claim match result {
    some(found) => found.slot >= fixed_count
      and 0 <= found.at < candidates.size
      and dataset.is_improvement(assignment.centers, found.slot, candidates[found.at])
    none => every candidate in candidates {
      is_useless(dataset, assignment.centers, fixed_count, candidate)
    }
  }

  for at, candidate in candidates {
    if slot_for(dataset, assignment, fixed_count, candidate) is some(slot) {
      return Proposal { slot, at }
    }
  }

  none
}

// Returns the slot in which `candidate` would lower the total most, if it would in any.
fn slot_for(dataset: Dataset, assignment: Assignment, fixed_count: Size, candidate: Int) -> Int? {
  proved require assignment.describes(dataset) and dataset.is_listed(candidate)
  claim match result {
    some(slot) =>
      slot >= fixed_count and dataset.is_improvement(assignment.centers, slot, candidate)
    none => is_useless(dataset, assignment.centers, fixed_count, candidate)
  }

  if assignment.centers.has(candidate) { return none }
  totals = assignment.totals_with(dataset, candidate)
  var best: Int? = none, lowest = assignment.total
  for slot in fixed_count..totals.size {
    invariant match best {
      some(chosen) => fixed_count <= chosen < totals.size
        and lowest == totals[chosen]
        and lowest < assignment.total
      none => lowest == assignment.total
        and every done in fixed_count..slot { totals[done] >= lowest }
    }

    if totals[slot] < lowest { (best, lowest) = (slot, totals[slot]) }
  }

  best
}

// Whether no swap takes out one of the fixed items, or brings one in.
pub spec fn spares(swaps: [Swap], fixed: [Int]) -> Bool {
  every swap in swaps { not fixed.has(swap.removed) and not fixed.has(swap.added) }
}

// Whether undoing the swaps one by one, from `centers`, raises the total each time, and passes
// through just the totals that were reported. Each has to put back a shortlisted item that isn't a
// center.
pub spec fn is_descent(
  dataset: Dataset,
  starting_total: Int,
  swaps: [Swap],
  centers: [Int],
) -> Bool {
  last = swaps.last() else return starting_total == dataset.total(centers)
  slot = centers.find(last.added) else return false
  before = centers.with_item_at(slot, last.removed)
  dataset.is_listed(last.removed)
    and not centers.has(last.removed)
    and last.total_distance == dataset.total(centers)
    and dataset.total(centers) < dataset.total(before)
    and is_descent(dataset, starting_total, swaps[..swaps.size - 1], before)
}

// The centers as they were before the swaps. Each item that was removed gets back its place.
pub spec fn undone(swaps: [Swap], centers: [Int]) -> [Int] {
  claim result.size == centers.size

  last = swaps.last() else return centers
  slot = centers.find(last.added) else return centers
  undone(swaps[..swaps.size - 1], centers.with_item_at(slot, last.removed))
}
