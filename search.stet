// Improves a choice of centers by swapping one at a time. As in FasterPAM (Schubert and Rousseeuw,
// 2021), it goes round the items, and takes each one that lowers the total as soon as it's found.

import random
import ./assignment { Assignment }
import ./dataset { Dataset }

// One representative took another's place, which brought the total down to `total_distance`.
pub data Swap { removed: Int, added: Int, total_distance: Int }

pub data Outcome { assignment: Assignment, starting_total: Int, swaps: List<Swap>, converged: Bool }

// The candidate at position `at` in the queue should replace the center in `slot`.
type Proposal { slot: Int, at: Int }

// The first `fixed_count` centers are never replaced.
pub fn improve(dataset: Dataset, start: [Int], fixed_count: Size, max_swaps: Int?) -> Outcome {
  var assignment = Assignment(dataset, start), swaps = List<Swap>()
  var queue = scrambled(dataset.size())
  starting_total = assignment.total
  loop {
    Proposal { slot, at } = find_swap(dataset, assignment, fixed_count, queue) else break

    // The limit is tested after the search, so that one which was just enough counts as converged.
    if max_swaps == swaps.size {
      return Outcome { assignment, starting_total, swaps, converged: false }
    }

    removed = assignment.centers[slot]
    added = queue[at]
    assignment.swap(dataset, slot, added)
    swaps.push(Swap { removed, added, total_distance: assignment.total })

    // Those that have just been turned down go to the back.
    queue = queue[at..] + queue[..at]
  }

  Outcome { assignment, starting_total, swaps, converged: true }
}

// Items often come sorted. Visited in that order, they'd have a center creep along through
// thousands of tiny swaps. The seed is fixed, so the same input always gives the same answer.
fn scrambled(size: Size) -> List<Int> {
  var order = List.filled_by(size, item => item), rng = random.new(0)
  rng.shuffle(edit order)
  order
}

// Returns the first of the candidates that's worth swapping in.
fn find_swap(
  dataset: Dataset,
  assignment: Assignment,
  fixed_count: Size,
  candidates: [Int],
) -> Proposal? {
  for at, candidate in candidates {
    if slot_for(dataset, assignment, fixed_count, candidate) is some(slot) {
      return Proposal { slot, at }
    }
  }

  none
}

// Returns the slot in which `candidate` would lower the total most, if it would in any.
fn slot_for(dataset: Dataset, assignment: Assignment, fixed_count: Size, candidate: Int) -> Int? {
  if assignment.centers.has(candidate) { return none }
  totals = assignment.totals_with(dataset, candidate)
  var best: Int? = none, lowest = assignment.total
  for slot in fixed_count..totals.size {
    if totals[slot] < lowest { (best, lowest) = (slot, totals[slot]) }
  }

  best
}
