// A choice of centers, with each item's nearest and second-nearest one. Knowing both is what lets
// one pass over the items price a candidate against every center that it could replace.

import ./dataset { Dataset }

// A center, by its position in the list of centers, and an item's distance to it.
pub data Link { slot: Int, distance: Int }

// With a single center, this stands in for the second nearest.
const nowhere = Link { slot: -1, distance: Int.max_value() }

pub data Nearest { first: Link, second: Link }

pub type Assignment {
  pub readonly centers: List<Int>,
  pub readonly nearest: List<Nearest>,
  pub readonly total: Int,
}

pub fn Assignment.new(dataset: Dataset, centers: [Int]) -> Assignment {
  nearest = List.filled_by(dataset.size(), item => find_nearest(dataset, centers, item))
  Assignment { centers: copy centers, total: add_up(dataset, nearest), nearest }
}

// Puts `candidate` in the place of the center in `slot`.
pub fn Assignment.swap(edit self, dataset: Dataset, slot: Int, candidate: Int) {
  @centers[slot] = candidate
  for item, distance in dataset.to[candidate] {
    before = @nearest[item]

    // Only an item that has lost one of its two has to look at every center again.
    @nearest[item] = if before.first.slot == slot or before.second.slot == slot {
      find_nearest(dataset, @centers, item)
    } else {
      before.with_link(Link { slot, distance })
    }
  }

  @total = add_up(dataset, @nearest)
}

// Returns, for each slot, what the total would be if `candidate` replaced the center there.
pub fn Assignment.totals_with(self, dataset: Dataset, candidate: Int) -> List<Int> {
  // `shared` is the total if no center left. A slot's extra is what its items lose if that one
  // does.
  var shared = 0, extras = List.filled(@centers.size, 0)
  for item, distance in dataset.to[candidate] {
    nearest = @nearest[item]
    weight = dataset.weights[item]
    if_kept = min(distance, nearest.first.distance)
    if_removed = min(distance, nearest.second.distance)
    shared += weight * if_kept
    extras[nearest.first.slot] += weight * (if_removed - if_kept)
  }

  extras.map(extra => shared + extra)
}

fn find_nearest(dataset: Dataset, centers: [Int], item: Int) -> Nearest {
  first = Link { slot: 0, distance: dataset.to[centers[0]][item] }
  var nearest = Nearest { first, second: nowhere }
  for slot in 1..centers.size {
    nearest = nearest.with_link(Link { slot, distance: dataset.to[centers[slot]][item] })
  }

  nearest
}

// Returns the nearest two, once another center has been considered.
fn Nearest.with_link(self, link: Link) -> Nearest {
  if link.distance < @first.distance { return Nearest { first: link, second: @first } }
  if link.distance < @second.distance { return Nearest { first: @first, second: link } }
  self
}

fn add_up(dataset: Dataset, nearest: [Nearest]) -> Int {
  var total = 0
  for item, weight in dataset.weights { total += weight * nearest[item].first.distance }
  total
}
