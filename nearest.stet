// Finds an item's nearest and second-nearest center in a span of slots, and keeps them up to date.

import ./dataset { Dataset, are_rising_items }

// A center, by its slot in the list of centers, and an item's distance to it.
pub data Link { slot: Int, distance: Int }

// This stands in for a center that hasn't been found, such as the second nearest of just one. A
// real center can be just as far off, and a tie goes to the earlier slot. So this needs the largest
// slot, or it could be taken for an item's nearest.
pub const nowhere = Link { slot: Int.max_value(), distance: Int.max_value() }

pub data Nearest { first: Link, second: Link }

pub const unknown = Nearest { first: nowhere, second: nowhere }

// The slots that begin at `from`, and stop before `to`.
pub data Span { from: Int, to: Int }

// Reading from many more columns at once than this is several times slower.
const columns_at_once = 16

// Returns the nearest two in the span for each of these items, by reading the distances.
pub fn scan(dataset: Dataset, centers: [Int], span: Span, items: [Int]) -> List<Nearest> {
  proved require dataset.can_center_on(centers) and 0 <= span.from <= span.to <= centers.size
  proved require every item in items { 0 <= item < dataset.size() }
  claim result.size == items.size
  claim every at, one in result { one.is_right(dataset, centers, span, items[at]) }

  var found = List.filled(items.size, unknown), done = span.from
  while done < span.to {
    decreases span.to - done

    // Every item has looked at the slots before `done`.
    invariant every at, one in found { one.is_right(dataset, centers, span.until(done), items[at]) }

    end = min(done + columns_at_once, span.to)
    for at, item in items {
      invariant every other, one in found {
        one.is_right(
          dataset,
          centers,
          span.until(if other < at { end } else { done }),
          items[other],
        )
      }

      var nearest = found[at]
      for slot in done..end {
        invariant nearest.is_right(dataset, centers, span.until(slot), item)

        nearest = nearest.with_link(Link { slot, distance: dataset.to[centers[slot]][item] })
      }

      found[at] = nearest
    }

    done = end
  }

  found
}

// Offers each item the new center in `slot`, which is at these distances. Returns those that have
// lost one of their two instead, and so have to look again.
pub fn replace_link(edit nearest: [Nearest], slot: Int, distances: [Int]) -> List<Int> {
  proved require nearest.size == distances.size
  proved require every one in nearest { one.first.distance <= one.second.distance }
  claim are_rising_items(result, nearest.size)
  claim every item, before in old nearest {
    result.has(item) == before.has(slot)
      and nearest[item] == before.replaced(Link { slot, distance: distances[item] })
  }

  var lost = List<Int>()
  for item, distance in distances {
    before = nearest[item]
    if before.has(slot) {
      nearest[item] = unknown
      lost.push(item)
    } else if distance <= before.second.distance {
      nearest[item] = before.with_link(Link { slot, distance })
    }
  }

  lost
}

// Gives each lost item the nearest two that it found when it looked again.
pub fn restore(edit nearest: [Nearest], lost: [Int], found: [Nearest]) {
  proved require are_rising_items(lost, nearest.size) and found.size == lost.size
  claim every at, item in lost { nearest[item] == found[at] }
  claim every item, one in nearest { lost.has(item) or one == (old nearest)[item] }

  for at, item in lost { nearest[item] = found[at] }
}

fn Nearest.has(self, slot: Int) -> Bool { @first.slot == slot or @second.slot == slot }

// Returns the nearest two, once another center has been considered. A tie for nearest goes to the
// earlier slot, so that an item's group doesn't depend on the swaps that led to these centers.
fn Nearest.with_link(self, link: Link) -> Nearest {
  if link.distance > @second.distance { return self }
  if (link.distance, link.slot) < (@first.distance, @first.slot) {
    return Nearest { first: link, second: @first }
  }

  if link.distance < @second.distance { return Nearest { first: @first, second: link } }
  self
}

// Returns the nearest two in this span and the one that follows it.
pub fn Nearest.joined(self, later: Nearest) -> Nearest {
  @with_link(later.first).with_link(later.second)
}

// Whether these really are the item's nearest two in the span, and the first is the earliest on a
// tie.
pub spec fn Nearest.is_right(
  self,
  dataset: Dataset,
  centers: [Int],
  span: Span,
  item: Int,
) -> Bool {
  if not 0 <= span.from <= span.to <= centers.size { return false }
  if span.from == span.to { return self == unknown }
  @first.is_real(dataset, centers, span, item)
    and (@second.is_real(dataset, centers, span, item) or @second == nowhere)
    and @first.slot != @second.slot
    and @first.distance <= @second.distance
    and (every slot in span.from..@first.slot {
      @first.distance < dataset.distance(item, centers[slot])
    })
    and every slot in span.from..span.to {
      slot == @first.slot or @second.distance <= dataset.distance(item, centers[slot])
    }
}

// The same, for a list with an entry for every item.
pub spec fn are_right(nearest: [Nearest], dataset: Dataset, centers: [Int], span: Span) -> Bool {
  nearest.size == dataset.size()
    and every item in 0..nearest.size { nearest[item].is_right(dataset, centers, span, item) }
}

spec fn Link.is_real(self, dataset: Dataset, centers: [Int], span: Span, item: Int) -> Bool {
  0 <= span.from <= @slot < span.to <= centers.size
    and @distance == dataset.distance(item, centers[@slot])
}

spec fn Span.until(self, end: Int) -> Span { Span { from: @from, to: end } }

// What's still known of the nearest two, once the link's slot has a new center.
spec fn Nearest.replaced(self, link: Link) -> Nearest {
  if @has(link.slot) { unknown } else { @with_link(link) }
}

pub spec fn all_of(centers: [Int]) -> Span { Span { from: 0, to: centers.size } }
