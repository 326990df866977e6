// Groups items around representatives that are drawn from the items themselves (k-medoids).
//
// Every result names an item by its position in the list that the caller gave.

pub module

import ./assignment { Assignment }
import ./dataset { Dataset, measure }
import ./greedy
import ./problem
import ./search
import ./silhouette

pub type Problem = problem.Problem
pub type Swap = search.Swap

pub data Options {
  // How much each item counts. One of weight 3 counts as three copies of it, and one of weight 0 is
  // grouped, and may represent others, but pulls on nothing. With none, each item counts once.
  weights: List<Int>? = none,
}

// The members are in rising order, and include the representative.
pub data Group { representative: Int, members: List<Int> }

// The items, split into one number of groups.
pub data Clustering {
  groups: List<Group>,
  // For each item, the position of its group in `groups`.
  group_of: List<Int>,
  // The sum of each item's weight times its distance to its representative.
  total_distance: Int,
  // How much better each item fits its own group than the next best, from -1 to 1, and the mean of
  // those by weight.
  item_silhouettes: List<F64>,
  silhouette: F64,
  // The total before any swap, and the swaps that lowered it, in order.
  starting_total: Int,
  swaps: List<Swap>,
}

pub fn Clustering.representatives(self) -> List<Int> { @groups.map(group => group.representative) }

// Splits the items into `count` groups. `distance(item, representative)` can't be negative, and has
// to be 0 from an item to itself.
pub fn cluster<T, E>(
  items: [T],
  count: Int,
  distance: fn(T, T) -> Int fails E,
  options: Options = Options {},
) -> Clustering fails Problem | E {
  if items.is_empty() { fail Problem.no_items }
  if not 1 <= count <= items.size { fail Problem.impossible_count(count, 1, items.size) }
  weights = options.weights else List.filled(items.size, 1)
  measured = measure(items, weights, distance)
  clustering_from(measured, greedy.pick_centers(measured, count))
}

fn clustering_from(measured: Dataset, start: [Int]) -> Clustering {
  outcome = search.improve(measured, start)
  group_of = homes(outcome.assignment)
  groups = gather(outcome.assignment.centers, group_of)
  item_silhouettes = silhouette.scores(measured, group_of, groups.size)
  Clustering {
    groups,
    group_of,
    total_distance: outcome.assignment.total,
    silhouette: silhouette.overall(measured, item_silhouettes),
    item_silhouettes,
    starting_total: outcome.starting_total,
    swaps: outcome.swaps,
  }
}

// Returns the slot that each item belongs to.
fn homes(assigned: Assignment) -> List<Int> {
  var slots = assigned.nearest.map(nearest => nearest.first.slot)

  // Two centers may be no distance apart, and each still has to be in its own group.
  for slot, center in assigned.centers { slots[center] = slot }
  slots
}

fn gather(centers: [Int], group_of: [Int]) -> List<Group> {
  var groups = centers.map(center => Group { representative: center, members: [] })
  for item, slot in group_of { groups[slot].members.push(item) }
  groups
}
