// The terms and lemmas that only the proofs in assignment.stet use.

part of assignment

// After a swap, an item goes to the candidate or to the nearer of its two that's left.
proof fn reach_after_swap(
  dataset: Dataset,
  centers: [Int],
  item: Int,
  nearest: Nearest,
  slot: Int,
  candidate: Int,
) {
  require nearest.is_right(dataset, centers, all_of(centers), item) and 0 <= slot < centers.size
  require dataset.distance(item, candidate) <= nowhere.distance
  claim dataset.reach(item, centers.with_item_at(slot, candidate)) == min(
    dataset.distance(item, candidate),
    if slot == nearest.first.slot { nearest.second.distance } else { nearest.first.distance },
  )
}
