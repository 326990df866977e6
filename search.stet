// Improves a choice of centers by swapping one at a time. As in FasterPAM (Schubert and Rousseeuw,
// 2021), it goes round the items, and takes each one that lowers the total as soon as it's found.

import ./assignment { Assignment }
import ./dataset { Dataset }

// One representative took another's place, which brought the total down to `total_distance`.
pub data Swap { removed: Int, added: Int, total_distance: Int }

pub data Outcome { assignment: Assignment, starting_total: Int, swaps: List<Swap>, converged: Bool }

type Proposal { slot: Int, candidate: Int }

// The first `fixed_count` centers are never replaced.
pub fn improve(dataset: Dataset, start: [Int], fixed_count: Size, max_swaps: Int?) -> Outcome {
  var assignment = Assignment(dataset, start), swaps = List<Swap>(), resume_at = 0
  starting_total = assignment.total
  loop {
    Proposal { slot, candidate } = find_swap(dataset, assignment, fixed_count, resume_at) else break

    // The limit is tested after the search, so that one which was just enough counts as converged.
    if max_swaps == swaps.size {
      return Outcome { assignment, starting_total, swaps, converged: false }
    }

    removed = assignment.centers[slot]
    assignment.swap(dataset, slot, candidate)
    swaps.push(Swap { removed, added: candidate, total_distance: assignment.total })
    resume_at = candidate
  }

  Outcome { assignment, starting_total, swaps, converged: true }
}

// Goes once round the items, beginning at `start`, and stops at the first that's worth swapping in.
fn find_swap(dataset: Dataset, assignment: Assignment, fixed_count: Size, start: Int) -> Proposal? {
  find_among(dataset, assignment, fixed_count, start, dataset.size())
    else find_among(dataset, assignment, fixed_count, 0, start)
}

fn find_among(
  dataset: Dataset,
  assignment: Assignment,
  fixed_count: Size,
  from: Int,
  to: Int,
) -> Proposal? {
  for candidate in from..to {
    if slot_for(dataset, assignment, fixed_count, candidate) is some(slot) {
      return Proposal { slot, candidate }
    }
  }

  none
}

// Returns the slot in which `candidate` would lower the total most, if it would in any.
fn slot_for(dataset: Dataset, assignment: Assignment, fixed_count: Size, candidate: Int) -> Int? {
  if assignment.centers.has(candidate) { return none }
  totals = assignment.totals_with(dataset, candidate)
  var best: Int? = none, lowest = assignment.total
  for slot in fixed_count..totals.size {
    if totals[slot] < lowest { (best, lowest) = (slot, totals[slot]) }
  }

  best
}
