// A choice of centers, with each item's nearest and second-nearest one. Knowing both is what lets
// one pass over the items price a candidate against every center that it could replace.

part proofs/assignment

import ./blocks { Blocks }
import ./dataset { Dataset, longest, stays_in_range, total_bound }
import ./nearest { Nearest, all_of, are_right, nowhere, replace_link, restore }

pub type Assignment {
  pub readonly centers: List<Int>,
  pub readonly nearest: List<Nearest>,
  pub readonly total: Int,
  blocks: Blocks,
}

pub fn Assignment.new(dataset: Dataset, centers: [Int]) -> Assignment {
  proved require dataset.can_center_on(centers)
  claim result.centers == centers and result.describes(dataset)

  blocks = Blocks(dataset, centers)
  nearest = blocks.search(dataset, centers, List.filled_by(dataset.size(), item => item))
  Assignment { centers: copy centers, total: add_up(dataset, nearest), nearest, blocks }
}

// Puts `candidate` in the place of the center in `slot`.
pub fn Assignment.swap(edit self, dataset: Dataset, slot: Int, candidate: Int) {
  proved require @describes(dataset) and 0 <= slot < @centers.size
  proved require dataset.is_listed(candidate) and not @centers.has(candidate)
  claim @centers == (old @centers).with_item_at(slot, candidate) and @describes(dataset)

  @centers[slot] = candidate
  @blocks.update(dataset, @centers, slot, proof_only(old @centers))
  lost = replace_link(edit @nearest, slot, dataset.to[candidate])
  restore(edit @nearest, lost, @blocks.search(dataset, @centers, lost))
  @total = add_up(dataset, @nearest)
}

// Returns, for each slot, what the total would be if `candidate` replaced the center there.
pub fn Assignment.totals_with(self, dataset: Dataset, candidate: Int) -> List<Int> {
  proved require @describes(dataset) and dataset.is_listed(candidate)
  claim result.size == @centers.size
  claim every slot in 0..@centers.size {
    result[slot] == dataset.total(@centers.with_item_at(slot, candidate))
  }

  claim never panics

  // `shared` is the total if no center left. A slot's extra is what its items lose if that one
  // does.
  var shared = 0, extras = List.filled(@centers.size, 0)
  for item, distance in dataset.to[candidate] {
    invariant every slot in 0..@centers.size {
      shared + extras[slot] == dataset.total_before(item, @centers.with_item_at(slot, candidate))
    }

    invariant shared >= 0 and every extra in extras {
      extra >= 0 and shared + extra <= total_bound(dataset.weights, item)
    }

    nearest = @nearest[item]
    weight = dataset.weights[item]
    if_kept = min(distance, nearest.first.distance)
    if_removed = min(distance, nearest.second.distance)
    prove every slot in 0..@centers.size {
      dataset.reach(item, @centers.with_item_at(slot, candidate))
        == if slot == nearest.first.slot { if_removed } else { if_kept }
    } by {
      reach_after_swap(dataset, @centers, item, nearest, slot, candidate)
    }

    proof stays_in_range(dataset.weights, item, if_kept)
    proof stays_in_range(dataset.weights, item, if_removed)
    shared += weight * if_kept
    extras[nearest.first.slot] += weight * (if_removed - if_kept)
  }

  extras.map(extra => shared + extra)
}

fn add_up(dataset: Dataset, nearest: [Nearest]) -> Int {
  proved require nearest.size == dataset.size()
  proved require every one in nearest { 0 <= one.first.distance <= longest(dataset.weights) }
  claim never panics
  claim every centers: List<Int> {
    if centers.size > 0 and are_right(nearest, dataset, centers, all_of(centers)) {
      result == dataset.total(centers)
    }
  }

  var total = 0
  for item, weight in dataset.weights {
    invariant every centers: List<Int> {
      if centers.size > 0 and are_right(nearest, dataset, centers, all_of(centers)) {
        total == dataset.total_before(item, centers)
      }
    }

    invariant 0 <= total <= total_bound(dataset.weights, item)

    total += weight * nearest[item].first.distance
  }

  total
}

// Whether all that's kept here is true of these centers and this dataset.
pub spec fn Assignment.describes(self, dataset: Dataset) -> Bool {
  dataset.can_center_on(@centers)
    and are_right(@nearest, dataset, @centers, all_of(@centers))
    and @blocks.describe(dataset, @centers)
    and @total == dataset.total(@centers)
}
