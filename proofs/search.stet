// The terms and lemmas that only the proofs in search.stet use.

part of search

spec fn is_useless(dataset: Dataset, centers: [Int], fixed_count: Int, candidate: Int) -> Bool {
  every slot in fixed_count..centers.size { not dataset.is_improvement(centers, slot, candidate) }
}

spec fn lists_all(queue: [Int], dataset: Dataset) -> Bool {
  (every item in queue { dataset.is_listed(item) }) and every item in 0..dataset.weights.size {
    if dataset.is_listed(item) { queue.has(item) }
  }
}

proof fn rotation_lists_all(queue: [Int], dataset: Dataset, at: Int) {
  require lists_all(queue, dataset) and 0 <= at < queue.size
  claim lists_all(queue[at..] + queue[..at], dataset)
}

proof fn descent_goes_on(
  dataset: Dataset,
  starting_total: Int,
  swaps: [Swap],
  centers: [Int],
  slot: Int,
  swap: Swap,
) {
  require dataset.can_center_on(centers) and is_descent(dataset, starting_total, swaps, centers)
  require dataset.is_improvement(centers, slot, swap.added) and swap.removed == centers[slot]
  require swap.total_distance == dataset.total(centers.with_item_at(slot, swap.added))
  claim is_descent(dataset, starting_total, swaps + [swap], centers.with_item_at(slot, swap.added))
  claim undone(swaps + [swap], centers.with_item_at(slot, swap.added)) == undone(swaps, centers)

  after = centers.with_item_at(slot, swap.added)
  prove after[slot] == swap.added
  prove after.find(swap.added) == slot
  prove after.with_item_at(slot, swap.removed) == centers
  prove (swaps + [swap])[..swaps.size] == swaps
}
