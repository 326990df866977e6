// Groups items around representatives that are drawn from the items themselves (k-medoids).
//
// Every result names an item by its position in the list that the caller gave.

pub module

part checks, rules, proofs/medoids

import ./assignment { Assignment }
import ./dataset {
  Dataset, are_different_items, are_good_distances, are_good_weights, are_rising_items,
  holds_good_distances, stays_settled,
}
import ./greedy
import ./problem
import ./search
import ./shortlist { Plan }
import ./silhouette

pub type Problem = problem.Problem
pub type Swap = search.Swap

// A silhouette that's this close to the highest ties with it, since rounding may be all that parts
// them.
const tie_margin = 1e-12

pub data Options {
  // How much each item counts. Only the ratios affect the groups, and by default the scores. An
  // item of weight 0 is grouped, and may represent others, but pulls on nothing. With none, each
  // item counts once.
  weights: List<Int>? = none,
  // Items that have to be representatives. They count toward the number of groups, and their groups
  // come first, in this order.
  fixed: List<Int> = [],
  // The most swaps to make for each number of groups. With none, they go on until none helps.
  max_swaps: Int? = none,
  // Your promise that a distance is the same in both directions, so that two shortlisted items are
  // measured in just one. That halves the calls if every item is shortlisted. It isn't checked.
  is_symmetric: Bool = false,
  // Scores an item of weight w as one of w copies, which suits weights that count duplicates. It
  // changes only the silhouettes, and so which count is best.
  weights_are_copies: Bool = false,
  // The items that may represent, in any order. A fixed item always may. With none, every item may.
  candidates: List<Int>? = none,
  // The most items to shortlist, including the fixed ones. Time and memory grow as the items times
  // the shortlist. The items of `start` get their places before any pick does. With none, it has
  // every item that may represent.
  max_candidates: Int? = none,
  // Items to begin the search from, such as an earlier result's representatives. Each count takes
  // the fixed items, then as many of these as it needs, and then greedy picks. Its groups come in
  // that order. Those that it takes have to be fixed or candidates.
  start: List<Int> = [],
}

// The members are in rising order, and include the representative.
pub data Group { representative: Int, members: List<Int> }

// The items, split into one number of groups.
pub data Clustering {
  groups: List<Group>,
  // For each item, the position of its group in `groups`.
  group_of: List<Int>,
  // The sum of each item's weight times its distance to its representative.
  total_distance: Int,
  // How much better each item fits its own group than the next best, from -1 to 1, and the mean of
  // those by weight. They're estimates if the shortlist leaves items out.
  item_silhouettes: List<F64>,
  silhouette: F64,
  // The total before any swap, and the swaps that lowered it, in order.
  starting_total: Int,
  swaps: List<Swap>,
  // Whether no single swap for a shortlisted item would lower the total. Only `max_swaps` can make
  // this false.
  converged: Bool,
}

pub fn Clustering.representatives(self) -> List<Int> {
  claim result.size == @groups.size
  claim every at, group in @groups { result[at] == group.representative }

  @groups.map(group => group.representative)
}

pub data Survey {
  // The one with the fewest groups whose silhouette is at most 1e-12 below the highest.
  best: Clustering,
  // One for each count, from the fewest groups to the most.
  tried: List<Clustering>,
  // The items that the representatives were chosen from, in rising order. No distance was measured
  // to any other.
  shortlist: List<Int>,
}

// Splits the items into each number of groups from `fewest` to `most`, including both.
// `distance(item, representative)` can't be negative, and has to be 0 from an item to itself.
pub fn cluster<T, E>(
  items: [T],
  fewest: Int,
  most: Int,
  distance: fn(T, T) -> Int fails E,
  options: Options = Options {},
) -> Survey fails Problem | E {
  claim terminates
  claim if is_good_input(items, fewest, most, distance, options) { succeeds }
  claim if succeeds { options.are_good(items.size, fewest, most) }

  // A refusal never asks the impossible: the counts that it offers are just those that would do.
  claim if fails Problem.impossible_count(_, least, greatest) {
    least <= greatest
      and least == max(options.fixed.size, 1)
      and greatest == options.shortlist_size(items.size)
  }

  // Otherwise a bad distance may be to an item that isn't picked, and so go unmeasured.
  claim if succeeds and options.takes_all(items.size) {
    is_good_input(items, fewest, most, distance, options)
  }

  claim if succeeds and not options.is_symmetric {
    are_good_distances(items, distance, false, options.total_weight(items.size), result.shortlist)
  }

  claim if succeeds { options.allow_shortlist(result.shortlist, items.size) }
  claim if succeeds {
    any measured: Dataset {
      measured.has_distances(items, distance, options.is_symmetric)
        and (if options.takes_all(items.size) { measured.is_measured_downward(items, distance) })
        and options.gives_weights(measured.weights)
        and result.keeps_rules(measured, fewest, most, options)
    }
  }

  plan = check_call(items.size, fewest, most, options)
  weights = options.weights else List.filled(items.size, 1)
  measured = shortlist.build(plan, items, weights, distance, options.is_symmetric)
  prove measured.weights.sum() == options.total_weight(items.size)
  proof plan_keeps_options(plan, measured, options)
  proof holds_good_distances(measured, items, distance)
  survey(measured, plan.opening, fewest, most, options)
}

fn survey(measured: Dataset, opening: [Int], fewest: Int, most: Int, options: Options) -> Survey {
  proved require opening == options.opening() and are_different_items(opening, measured.size())
  proved require every at, item in opening { at >= most or measured.is_listed(item) }
  proved require max(options.fixed.size, 1) <= fewest <= most <= measured.shortlist().size
  proved require (options.max_swaps else 0) >= 0
  claim result.keeps_rules(measured, fewest, most, options)
  claim result.shortlist.size == measured.listed_count()
  claim never panics

  picks = greedy.pick_centers(measured, opening.first_items(most), most)
  var tried = List<Clustering>()
  for count in fewest..most + 1 {
    invariant tried.size == count - fewest

    tried.push(clustering_from(measured, picks[..count], options))
  }

  Survey { best: tried[find_best(tried)], tried, shortlist: measured.shortlist() }
}

fn find_best(tried: [Clustering]) -> Int {
  proved require tried.size > 0 and every one in tried { -1.0 <= one.silhouette <= 1.0 }
  claim 0 <= result < tried.size
  claim tried[result].ties_for_highest(tried)
  claim every earlier in 0..result { not tried[earlier].ties_for_highest(tried) }

  var highest = 0
  for at, clustering in tried {
    invariant every done in 0..at { tried[done].silhouette <= tried[highest].silhouette }

    if clustering.silhouette > tried[highest].silhouette { highest = at }
  }

  for at in 0..highest {
    if tried[highest].silhouette - tried[at].silhouette <= tie_margin {
      prove every other in tried { other.silhouette - tried[at].silhouette <= tie_margin } by {
        keeps_order(other.silhouette, tried[highest].silhouette, tried[at].silhouette)
      }

      return at
    }
  }

  highest
}

fn clustering_from(measured: Dataset, initial: [Int], options: Options) -> Clustering {
  proved require measured.can_center_on(initial) and options.fixed.size <= initial.size
  proved require every slot, item in options.fixed { initial[slot] == item }
  proved require options.begin_with(initial, measured)
  proved require (options.max_swaps else 0) >= 0
  claim result.keeps_rules(measured, initial.size, options)

  outcome = search.improve(measured, initial, options.fixed.size, options.max_swaps)
  centers = outcome.assignment.centers
  group_of = homes(outcome.assignment)

  groups = gather(centers, group_of)
  item_silhouettes = silhouette.scores(measured, group_of, groups.size, options.weights_are_copies)
  Clustering {
    groups,
    group_of,
    total_distance: outcome.assignment.total,
    silhouette: silhouette.overall(measured, item_silhouettes),
    item_silhouettes,
    starting_total: outcome.starting_total,
    swaps: outcome.swaps,
    converged: outcome.converged,
  }
}

// Returns the slot that each item belongs to.
fn homes(assigned: Assignment) -> List<Int> {
  proved require are_different_items(assigned.centers, assigned.nearest.size)
  claim result.size == assigned.nearest.size
  claim every slot, center in assigned.centers { result[center] == slot }
  claim every item, slot in result {
    slot == assigned.nearest[item].first.slot or assigned.centers.get(slot) == item
  }

  var slots = assigned.nearest.map(nearest => nearest.first.slot)

  // Two centers may be no distance apart, and each still has to be in its own group.
  for slot, center in assigned.centers { slots[center] = slot }

  slots
}

fn gather(centers: [Int], group_of: [Int]) -> List<Group> {
  proved require every slot in group_of { 0 <= slot < centers.size }
  claim result.size == centers.size
  claim every slot, group in result {
    group.representative == centers[slot] and group.holds_just(group_of, slot, group_of.size)
  }

  var groups = centers.map(center => Group { representative: center, members: [] })
  for item, slot in group_of {
    invariant every at, group in groups {
      group.representative == centers[at] and group.holds_just(group_of, at, item)
    }

    groups[slot].members.push(item)
  }

  groups
}
