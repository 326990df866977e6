// No distance to an item that's off the shortlist is known, so the scores use the distance to a
// shortlisted item that stands in for it.

import ./dataset { Dataset, are_rising_items }

// Returns each item's stand-in. `group_of` gives each item a number below `group_count`.
pub fn find_stand_ins(dataset: Dataset, group_of: [Int], group_count: Int) -> List<Int> {
  proved require can_stand_in(dataset, group_of)
  proved require every group in group_of { 0 <= group < group_count }
  claim are_stand_ins(result, dataset, group_of)
  claim never panics

  var listed = List.filled(group_count, List<Int>())
  for item, group in group_of {
    invariant every at, members in listed { are_listed_in(members, dataset, group_of, at, item) }

    if not dataset.to[item].is_empty() { listed[group].push(item) }
  }

  prove every group in group_of { listed[group].size > 0 }
  List.filled_by(dataset.size(), item => stand_in(dataset, item, listed[group_of[item]]))
}

// `listed` has the shortlisted members of the item's group, in rising order.
fn stand_in(dataset: Dataset, item: Int, listed: [Int]) -> Int {
  proved require 0 <= item < dataset.size() and are_rising_items(listed, dataset.size())
  proved require listed.size > 0 and every member in listed { dataset.is_listed(member) }
  claim if dataset.is_listed(item) {
    result == item
  } else {
    listed.has(result) and every other in listed {
      (dataset.distance(item, result), result) <= (dataset.distance(item, other), other)
    }
  }

  claim never panics

  if not dataset.to[item].is_empty() { return item }
  listed.min_by(member => dataset.to[member][item]) else panic("a representative is shortlisted")
}

// Whether these are the group's shortlisted members before `end`, in rising order.
spec fn are_listed_in(
  members: [Int],
  dataset: Dataset,
  group_of: [Int],
  group: Int,
  end: Int,
) -> Bool {
  are_rising_items(members, end)
    and (every member in members { dataset.is_listed(member) and group_of.get(member) == group })
    and every item in 0..end {
      if dataset.is_listed(item) and group_of.get(item) == group { members.has(item) }
    }
}

// Whether each item has a shortlisted one in its group.
pub spec fn can_stand_in(dataset: Dataset, group_of: [Int]) -> Bool {
  group_of.size == dataset.weights.size and every group in group_of {
    any member in 0..group_of.size { group_of[member] == group and dataset.is_listed(member) }
  }
}

pub spec fn are_stand_ins(found: [Int], dataset: Dataset, group_of: [Int]) -> Bool {
  found.size == group_of.size
    and every item, chosen in found { stands_in(chosen, item, dataset, group_of) }
}

// A shortlisted item stands in for itself. For any other, it's the nearest shortlisted item in its
// own group, and the earliest on a tie.
spec fn stands_in(chosen: Int, item: Int, dataset: Dataset, group_of: [Int]) -> Bool {
  if dataset.is_listed(item) { return chosen == item }
  dataset.is_listed(chosen)
    and group_of.get(chosen) == group_of.get(item)
    and every other in 0..group_of.size {
      if dataset.is_listed(other) and group_of.get(other) == group_of.get(item) {
        (dataset.distance(item, chosen), chosen) <= (dataset.distance(item, other), other)
      }
    }
}
