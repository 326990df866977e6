// A choice of centers, with each item's nearest and second-nearest one. Knowing both is what lets
// one pass over the items price a candidate against every center that it could replace.

import ./dataset { Dataset, are_rising_items, ceiling, longest, stays_in_range }

// A center, by its position in the list of centers, and an item's distance to it.
pub data Link { slot: Int, distance: Int }

// This stands in for a center that hasn't been found, such as the second nearest of just one.
const nowhere = Link { slot: Int.max_value(), distance: Int.max_value() }

pub data Nearest { first: Link, second: Link }

const unknown = Nearest { first: nowhere, second: nowhere }

// An item that loses one of its two has to look again, and a swap can do that to every item, as
// when all routes go through a hub. So its nearest two are also kept for each full block of this
// many slots, and only the block that changed is searched. That takes at most a sixteenth of the
// memory that the distances do.
const block_size = 64

// Reading from many more columns at once than this is several times slower.
const columns_at_once = 16

pub type Assignment {
  pub readonly centers: List<Int>,
  pub readonly nearest: List<Nearest>,
  pub readonly total: Int,
  // `blocks[block][item]` is the item's nearest two in that block.
  blocks: List<List<Nearest>>,
}

pub fn Assignment.new(dataset: Dataset, centers: [Int]) -> Assignment {
  proved require dataset.can_center_on(centers)
  claim result.centers == centers and result.describes(dataset)

  everyone = List.filled_by(dataset.size(), item => item)
  var blocks = List<List<Nearest>>()
  for block in 0..centers.size / block_size {
    var in_block = List.filled(dataset.size(), unknown)
    search_block(edit in_block, everyone, dataset, centers, block)
    blocks.push(in_block)
  }

  var nearest = List.filled(dataset.size(), unknown)
  search_all(edit nearest, everyone, dataset, centers, blocks)
  Assignment { centers: copy centers, total: add_up(dataset, nearest), nearest, blocks }
}

// Puts `candidate` in the place of the center in `slot`.
pub fn Assignment.swap(edit self, dataset: Dataset, slot: Int, candidate: Int) {
  proved require @describes(dataset) and 0 <= slot < @centers.size
  proved require dataset.is_listed(candidate) and not @centers.has(candidate)
  claim @centers == (old @centers).with_item_at(slot, candidate) and @describes(dataset)

  @centers[slot] = candidate
  block = slot / block_size
  if block < @blocks.size {
    lost = replace_link(edit @blocks[block], slot, dataset.to[candidate])
    search_block(edit @blocks[block], lost, dataset, @centers, block)
  }

  lost = replace_link(edit @nearest, slot, dataset.to[candidate])
  search_all(edit @nearest, lost, dataset, @centers, @blocks)
  @total = add_up(dataset, @nearest)
}

// Returns, for each slot, what the total would be if `candidate` replaced the center there.
pub fn Assignment.totals_with(self, dataset: Dataset, candidate: Int) -> List<Int> {
  proved require @describes(dataset) and dataset.is_listed(candidate)
  claim result.size == @centers.size
  claim every slot in 0..@centers.size {
    result[slot] == dataset.total(@centers.with_item_at(slot, candidate))
  }

  claim never panics

  // `shared` is the total if no center left. A slot's extra is what its items lose if that one
  // does.
  var shared = 0, extras = List.filled(@centers.size, 0)
  for item, distance in dataset.to[candidate] {
    invariant every slot in 0..@centers.size {
      shared + extras[slot] == dataset.total_before(item, @centers.with_item_at(slot, candidate))
    }

    invariant shared >= 0 and every extra in extras {
      extra >= 0 and shared + extra <= ceiling(dataset.weights, item)
    }

    nearest = @nearest[item]
    weight = dataset.weights[item]
    if_kept = min(distance, nearest.first.distance)
    if_removed = min(distance, nearest.second.distance)
    prove every slot in 0..@centers.size {
      dataset.reach(item, @centers.with_item_at(slot, candidate))
        == if slot == nearest.first.slot { if_removed } else { if_kept }
    } by {
      reach_after_swap(dataset, @centers, item, nearest, slot, candidate)
    }

    proof stays_in_range(dataset.weights, item, if_kept)
    proof stays_in_range(dataset.weights, item, if_removed)
    shared += weight * if_kept
    extras[nearest.first.slot] += weight * (if_removed - if_kept)
  }

  extras.map(extra => shared + extra)
}

// Offers each item the new center in `slot`, which is at these distances. Returns those that have
// lost one of their two instead, and so have to look again.
fn replace_link(edit nearest: [Nearest], slot: Int, distances: [Int]) -> List<Int> {
  proved require nearest.size == distances.size
  proved require every one in nearest { one.first.distance <= one.second.distance }
  claim are_rising_items(result, nearest.size)
  claim every item, before in old nearest {
    result.has(item) == before.has(slot)
      and nearest[item] == before.replaced(Link { slot, distance: distances[item] })
  }

  var lost = List<Int>()
  for item, distance in distances {
    before = nearest[item]
    if before.has(slot) {
      nearest[item] = unknown
      lost.push(item)
    } else if distance <= before.second.distance {
      nearest[item] = before.with_link(Link { slot, distance })
    }
  }

  lost
}

// Finds the nearest two in one block, for the items that have lost theirs.
fn search_block(
  edit nearest: [Nearest],
  lost: [Int],
  dataset: Dataset,
  centers: [Int],
  block: Int,
) {
  spec from = block * block_size
  proved require dataset.can_center_on(centers) and 0 <= block < centers.size / block_size
  proved require are_partway(nearest, lost, dataset, centers, from, from, from + block_size)
  claim are_right_in(nearest, dataset, centers, from, from + block_size)

  search_slots(edit nearest, lost, dataset, centers, block * block_size, (block + 1) * block_size)
}

// Finds the nearest two of all, for the items that have lost theirs.
fn search_all(
  edit nearest: [Nearest],
  lost: [Int],
  dataset: Dataset,
  centers: [Int],
  blocks: [List<Nearest>],
) {
  proved require dataset.can_center_on(centers) and are_right_blocks(blocks, dataset, centers)
  proved require are_partway(nearest, lost, dataset, centers, 0, 0, centers.size)
  claim are_right(nearest, dataset, centers)

  for at, item in lost {
    invariant every other, one in nearest {
      if lost[..at].has(other) {
        one.is_right(dataset, centers, other, 0, blocks.size * block_size)
      } else {
        one == (old nearest)[other]
      }
    }

    var found = unknown
    for block, in_block in blocks {
      invariant found.is_right(dataset, centers, item, 0, block * block_size)

      proof joining_keeps_right(found, in_block[item], dataset, centers, item, block * block_size)
      found = found.with_link(in_block[item].first).with_link(in_block[item].second)
    }

    nearest[item] = found
  }

  prove are_partway(nearest, lost, dataset, centers, 0, blocks.size * block_size, centers.size)
  search_slots(edit nearest, lost, dataset, centers, blocks.size * block_size, centers.size)
}

// Has the items that are looking again consider each slot from `from` up to `to`.
fn search_slots(
  edit nearest: [Nearest],
  lost: [Int],
  dataset: Dataset,
  centers: [Int],
  from: Int,
  to: Int,
) {
  proved require dataset.can_center_on(centers) and 0 <= from <= to <= centers.size
  proved require nearest.size == dataset.size() and are_rising_items(lost, nearest.size)
  claim every low in 0..=from {
    if are_partway(old nearest, lost, dataset, centers, low, from, to) {
      are_right_in(nearest, dataset, centers, low, to)
    }
  }

  var done = from
  while done < to {
    decreases to - done
    invariant every low in 0..=from {
      if are_partway(old nearest, lost, dataset, centers, low, from, to) {
        are_partway(nearest, lost, dataset, centers, low, done, to)
      }
    }

    end = min(done + columns_at_once, to)
    spec before = nearest
    for at, item in lost {
      invariant every other, one in nearest {
        if lost[..at].has(other) {
          every low in 0..=from {
            if before[other].is_right(dataset, centers, other, low, done) {
              one.is_right(dataset, centers, other, low, end)
            }
          }
        } else {
          one == before[other]
        }
      }

      nearest[item] = nearest[item].with_slots(dataset, centers, item, done, end)
    }

    done = end
  }
}

fn Nearest.with_slots(
  self,
  dataset: Dataset,
  centers: [Int],
  item: Int,
  from: Int,
  to: Int,
) -> Nearest {
  proved require dataset.can_center_on(centers)
    and 0 <= from <= to <= centers.size
    and 0 <= item < dataset.size()
  claim every low in 0..=from {
    if @is_right(dataset, centers, item, low, from) {
      result.is_right(dataset, centers, item, low, to)
    }
  }

  var nearest = self
  for slot in from..to {
    nearest = nearest.with_link(Link { slot, distance: dataset.to[centers[slot]][item] })
  }

  nearest
}

fn Nearest.has(self, slot: Int) -> Bool { @first.slot == slot or @second.slot == slot }

// Returns the nearest two, once another center has been considered. A tie for nearest goes to the
// earlier slot, so that an item's group doesn't depend on the swaps that led to these centers.
fn Nearest.with_link(self, link: Link) -> Nearest {
  if link.distance > @second.distance { return self }
  if (link.distance, link.slot) < (@first.distance, @first.slot) {
    return Nearest { first: link, second: @first }
  }

  if link.distance < @second.distance { return Nearest { first: @first, second: link } }
  self
}

fn add_up(dataset: Dataset, nearest: [Nearest]) -> Int {
  proved require nearest.size == dataset.size()
  proved require every one in nearest { 0 <= one.first.distance <= longest(dataset.weights) }
  claim never panics
  claim every centers: List<Int> {
    if are_right(nearest, dataset, centers) { result == dataset.total(centers) }
  }

  var total = 0
  for item, weight in dataset.weights {
    invariant every centers: List<Int> {
      if are_right(nearest, dataset, centers) { total == dataset.total_before(item, centers) }
    }

    invariant 0 <= total <= ceiling(dataset.weights, item)

    total += weight * nearest[item].first.distance
  }

  total
}

// Whether all that's kept here is true of these centers and this dataset.
pub spec fn Assignment.describes(self, dataset: Dataset) -> Bool {
  dataset.can_center_on(@centers)
    and are_right(@nearest, dataset, @centers)
    and are_right_blocks(@blocks, dataset, @centers)
    and @total == dataset.total(@centers)
}

spec fn are_right(nearest: [Nearest], dataset: Dataset, centers: [Int]) -> Bool {
  centers.size > 0 and are_right_in(nearest, dataset, centers, 0, centers.size)
}

spec fn are_right_blocks(blocks: [List<Nearest>], dataset: Dataset, centers: [Int]) -> Bool {
  blocks.size * block_size <= centers.size and every block, nearest in blocks {
    are_right_in(nearest, dataset, centers, block * block_size, (block + 1) * block_size)
  }
}

spec fn are_right_in(
  nearest: [Nearest],
  dataset: Dataset,
  centers: [Int],
  from: Int,
  to: Int,
) -> Bool {
  nearest.size == dataset.size()
    and every item in 0..nearest.size { nearest[item].is_right(dataset, centers, item, from, to) }
}

// The same, except that the items in `lost` have only looked at the slots before `done`.
spec fn are_partway(
  nearest: [Nearest],
  lost: [Int],
  dataset: Dataset,
  centers: [Int],
  from: Int,
  done: Int,
  to: Int,
) -> Bool {
  nearest.size == dataset.size()
    and are_rising_items(lost, nearest.size)
    and every item, one in nearest {
      one.is_right(dataset, centers, item, from, if lost.has(item) { done } else { to })
    }
}

// What's still known of the nearest two, once the link's slot has a new center.
spec fn Nearest.replaced(self, link: Link) -> Nearest {
  if @has(link.slot) { unknown } else { @with_link(link) }
}

// Whether these really are the item's nearest two in the slots from `from` up to `to`, and the
// first is the earliest on a tie.
spec fn Nearest.is_right(
  self,
  dataset: Dataset,
  centers: [Int],
  item: Int,
  from: Int,
  to: Int,
) -> Bool {
  if not 0 <= from <= to <= centers.size { return false }
  if from == to { return self == unknown }
  @first.is_real(dataset, centers, item, from, to)
    and (@second.is_real(dataset, centers, item, from, to) or @second == nowhere)
    and @first.slot != @second.slot
    and @first.distance <= @second.distance
    and (every slot in from..@first.slot {
      @first.distance < dataset.distance(item, centers[slot])
    })
    and every slot in from..to {
      slot == @first.slot or @second.distance <= dataset.distance(item, centers[slot])
    }
}

spec fn Link.is_real(
  self,
  dataset: Dataset,
  centers: [Int],
  item: Int,
  from: Int,
  to: Int,
) -> Bool {
  0 <= from <= @slot < to <= centers.size and @distance == dataset.distance(item, centers[@slot])
}

// The nearest two of all are among those of the earlier slots and those of the later.
proof fn joining_keeps_right(
  earlier: Nearest,
  later: Nearest,
  dataset: Dataset,
  centers: [Int],
  item: Int,
  middle: Int,
) {
  spec to = middle + block_size

  require centers.size < nowhere.slot
  require earlier.is_right(dataset, centers, item, 0, middle)
    and later.is_right(dataset, centers, item, middle, to)

  claim earlier
    .with_link(later.first)
    .with_link(later.second)
    .is_right(dataset, centers, item, 0, to)
}

// After a swap, an item goes to the candidate or to the nearer of its two that's left.
proof fn reach_after_swap(
  dataset: Dataset,
  centers: [Int],
  item: Int,
  nearest: Nearest,
  slot: Int,
  candidate: Int,
) {
  require nearest.is_right(dataset, centers, item, 0, centers.size) and 0 <= slot < centers.size
  require dataset.distance(item, candidate) <= nowhere.distance
  claim dataset.reach(item, centers.with_item_at(slot, candidate)) == min(
    dataset.distance(item, candidate),
    if slot == nearest.first.slot { nearest.second.distance } else { nearest.first.distance },
  )
}
