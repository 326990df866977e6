// An item that loses one of its nearest two has to look again, and a swap can do that to every
// item, as when all routes go through a hub. So its nearest two are also kept for each full block
// of slots, and only the block that changed is scanned.

part proofs/blocks

import ./dataset { Dataset }
import ./nearest { Nearest, Span, all_of, are_right, nowhere, replace_link, restore, scan, unknown }

// At this size, the blocks take at most a sixteenth of the memory that the distances do.
pub const block_size = 64

// `nearest[block][item]` is the item's nearest two in that block.
pub type Blocks { nearest: List<List<Nearest>> }

pub fn Blocks.new(dataset: Dataset, centers: [Int]) -> Blocks {
  proved require dataset.can_center_on(centers)
  claim result.describe(dataset, centers)

  everyone = List.filled_by(dataset.size(), item => item)
  var nearest = List<List<Nearest>>()
  for block in 0..centers.size / block_size {
    nearest.push(scan(dataset, centers, span_of(block), everyone))
  }

  Blocks { nearest }
}

// Takes account of the new center that's in `slot`. `before` has the centers as they were.
pub fn Blocks.update(
  edit self,
  dataset: Dataset,
  centers: [Int],
  slot: Int,
  before: ProofOnly<List<Int>>,
) {
  proved require dataset.can_center_on(centers) and 0 <= slot < centers.size
  proved require @describe(dataset, before) and before.size == centers.size
  proved require every other, center in centers { other == slot or center == before[other] }
  claim @describe(dataset, centers)

  block = slot / block_size
  if block >= @nearest.size { return }
  lost = replace_link(edit @nearest[block], slot, dataset.to[centers[slot]])
  restore(edit @nearest[block], lost, scan(dataset, centers, span_of(block), lost))
}

// Returns the nearest two of all the centers, for each of these items.
pub fn Blocks.search(self, dataset: Dataset, centers: [Int], items: [Int]) -> List<Nearest> {
  proved require dataset.can_center_on(centers) and @describe(dataset, centers)
  proved require every item in items { 0 <= item < dataset.size() }
  claim result.size == items.size
  claim every at, one in result { one.is_right(dataset, centers, all_of(centers), items[at]) }

  // The slots after the last full block have to be scanned. With few centers, that's all of them.
  rest = Span { from: @nearest.size * block_size, to: centers.size }
  var found = scan(dataset, centers, rest, items)
  if @nearest.is_empty() { return found }
  for at, item in items {
    // The items before this one have taken the blocks into account too.
    invariant found.size == items.size and every other, one in found {
      one.is_right(dataset, centers, if other < at { all_of(centers) } else { rest }, items[other])
    }

    var in_blocks = unknown
    for block, in_block in @nearest {
      invariant in_blocks.is_right(dataset, centers, Span { from: 0, to: block * block_size }, item)

      proof joining_keeps_right(in_blocks, in_block[item], dataset, centers, span_of(block), item)
      in_blocks = in_blocks.joined(in_block[item])
    }

    proof joining_keeps_right(in_blocks, found[at], dataset, centers, rest, item)
    found[at] = in_blocks.joined(found[at])
  }

  found
}

fn span_of(block: Int) -> Span {
  Span { from: block * block_size, to: (block + 1) * block_size }
}

// Whether each block has every item's nearest two among its own centers.
pub spec fn Blocks.describe(self, dataset: Dataset, centers: [Int]) -> Bool {
  @nearest.size * block_size <= centers.size
    and every block, in_block in @nearest { are_right(in_block, dataset, centers, span_of(block)) }
}
