// Groups items around representatives that are drawn from the items themselves (k-medoids).
//
// Every result names an item by its position in the list that the caller gave.

pub module

part rules

import ./assignment { Assignment }
import ./dataset {
  Dataset, are_different_items, are_good_distances, are_good_weights, are_rising_items,
  stays_settled,
}
import ./greedy
import ./problem
import ./search
import ./shortlist { Plan }
import ./silhouette

pub type Problem = problem.Problem
pub type Swap = search.Swap

// A silhouette that's this close to the highest ties with it, since rounding may be all that parts
// them.
const tie_margin = 1e-12

pub data Options {
  // How much each item counts. Only the ratios affect the groups, and by default the scores. An
  // item of weight 0 is grouped, and may represent others, but pulls on nothing. With none, each
  // item counts once.
  weights: List<Int>? = none,
  // Items that have to be representatives. They count toward the number of groups, and their groups
  // come first, in this order.
  fixed: List<Int> = [],
  // The most swaps to make for each number of groups. With none, they go on until none helps.
  max_swaps: Int? = none,
  // Your promise that a distance is the same in both directions, which halves the calls of it. It
  // isn't checked.
  is_symmetric: Bool = false,
  // Scores an item of weight w as one of w copies, which suits weights that count duplicates. It
  // changes only the silhouettes, and so which count is best.
  weights_are_copies: Bool = false,
  // The items that may represent, in any order. A fixed item always may. With none, every item may.
  candidates: List<Int>? = none,
  // The most items to shortlist, including the fixed ones. Time and memory grow as the items times
  // the shortlist. The items of `start` get their places before any pick does. With none, it has
  // every item that may represent.
  max_candidates: Int? = none,
  // Items to begin the search from, such as an earlier result's representatives. Each count takes
  // the fixed items, then as many of these as it needs, and then greedy picks. Its groups come in
  // that order. Those that it takes have to be fixed or candidates.
  start: List<Int> = [],
}

// The members are in rising order, and include the representative.
pub data Group { representative: Int, members: List<Int> }

// The items, split into one number of groups.
pub data Clustering {
  groups: List<Group>,
  // For each item, the position of its group in `groups`.
  group_of: List<Int>,
  // The sum of each item's weight times its distance to its representative.
  total_distance: Int,
  // How much better each item fits its own group than the next best, from -1 to 1, and the mean of
  // those by weight. They're estimates if the shortlist leaves items out.
  item_silhouettes: List<F64>,
  silhouette: F64,
  // The total before any swap, and the swaps that lowered it, in order.
  starting_total: Int,
  swaps: List<Swap>,
  // Whether no single swap for a shortlisted item would lower the total. Only `max_swaps` can make
  // this false.
  converged: Bool,
}

pub fn Clustering.representatives(self) -> List<Int> {
  claim result.size == @groups.size
  claim every at, group in @groups { result[at] == group.representative }

  @groups.map(group => group.representative)
}

pub data Survey {
  // The one with the fewest groups whose silhouette is at most 1e-12 below the highest.
  best: Clustering,
  // One for each count, from the fewest groups to the most.
  tried: List<Clustering>,
  // The items that the representatives were chosen from, in rising order. No distance was measured
  // to any other.
  shortlist: List<Int>,
}

// Splits the items into each number of groups from `fewest` to `most`, including both.
// `distance(item, representative)` can't be negative, and has to be 0 from an item to itself.
pub fn cluster<T, E>(
  items: [T],
  fewest: Int,
  most: Int,
  distance: fn(T, T) -> Int fails E,
  options: Options = Options {},
) -> Survey fails Problem | E {
  claim terminates
  claim if is_good_input(items, fewest, most, distance, options) { succeeds }
  claim if succeeds { options.are_good(items.size, fewest, most) }

  // A refusal never asks the impossible: the counts that it offers are just those that would do.
  claim if fails Problem.impossible_count(_, least, greatest) {
    least <= greatest
      and least == max(options.fixed.size, 1)
      and greatest == options.shortlist_size(items.size)
  }

  // Otherwise a bad distance may be to an item that isn't picked, and so go unmeasured.
  claim if succeeds and options.takes_all(items.size) {
    is_good_input(items, fewest, most, distance, options)
  }

  claim if succeeds and not options.is_symmetric {
    are_good_distances(items, distance, false, options.total_weight(items.size), result.shortlist)
  }

  claim if succeeds { options.allow_shortlist(result.shortlist, items.size) }
  claim if succeeds {
    any measured: Dataset {
      measured.has_distances(items, distance, options.is_symmetric)
        and (if options.takes_all(items.size) { measured.is_measured_downward(items, distance) })
        and options.gives_weights(measured.weights)
        and result.keeps_rules(measured, fewest, most, options)
    }
  }

  if items.is_empty() { fail Problem.no_items }
  check_items(options.fixed, items.size, item => :no_such_item(item), item => :fixed_twice(item))
  check_items(options.start, items.size, item => :no_such_start(item), item => :start_twice(item))
  if options.candidates is some(given) {
    check_items(given, items.size, item => :no_such_candidate(item), item => :candidate_twice(item))
  }

  eligible = eligible_items(options, items.size)
  check_limit(options.max_candidates, options.fixed.size)
  size = min(eligible.size, max(options.max_candidates else eligible.size, 0))
  proof pigeonhole_in_range(options.fixed, item => item, 0, items.size)
  check_counts(fewest, most, max(options.fixed.size, 1), size, items.size)
  if options.max_swaps is some(limit) and limit < 0 { fail Problem.negative_max_swaps }
  opening = opening_items(options, items.size)
  check_opening(opening, most, eligible)
  weights = options.weights else List.filled(items.size, 1)
  plan = Plan { fixed: options.fixed, opening, eligible, size }
  measured = shortlist.build(plan, items, weights, distance, options.is_symmetric)
  survey(measured, opening, fewest, most, options)
}

// Refuses the first entry that isn't an item, or that repeats an earlier one.
fn check_items(
  listed: [Int],
  item_count: Size,
  missing: fn(Int) -> Problem,
  repeated: fn(Int) -> Problem,
) fails Problem {
  claim succeeds == are_different_items(listed, item_count)

  var is_seen = List.filled(item_count, false)
  for at, item in listed {
    invariant is_seen.size == item_count and are_different_items(listed[..at], item_count)
    invariant every one, is_marked in is_seen { is_marked == listed[..at].has(one) }

    if not 0 <= item < item_count { fail missing(item) }
    if is_seen[item] { fail repeated(item) }
    is_seen[item] = true
  }
}

// Returns the items that may represent, in rising order.
fn eligible_items(options: Options, item_count: Size) -> List<Int> {
  proved require are_different_items(options.fixed, item_count)
  proved require if options.candidates is some(given) { are_different_items(given, item_count) }
  claim result == options.eligible(item_count) and are_rising_items(result, item_count)
  claim every item in 0..item_count { result.has(item) == options.may_represent(item) }

  everyone = List.filled_by(item_count, item => item)
  candidates = options.candidates else return everyone
  var is_eligible = List.filled(item_count, false)
  for item in candidates { is_eligible[item] = true }
  for item in options.fixed { is_eligible[item] = true }

  proof filter_same(
    everyone,
    item => is_eligible.get(item) == true,
    item => options.may_represent(item),
  )
  everyone.filter(item => is_eligible[item])
}

// Returns the items that a search takes before any greedy pick, in order.
fn opening_items(options: Options, item_count: Size) -> List<Int> {
  proved require are_different_items(options.fixed, item_count)
  proved require are_different_items(options.start, item_count)
  claim result == options.opening() and are_different_items(result, item_count)
  claim options.fixed.size <= result.size <= options.fixed.size + options.start.size
  claim every slot, item in options.fixed { result[slot] == item }

  options.fixed + options.start.filter(item => not options.fixed.has(item))
}

// A search can't begin from an item that may not represent. One that no count reaches does no harm.
fn check_opening(opening: [Int], most: Size, eligible: [Int]) fails Problem {
  claim succeeds == every at, item in opening { at >= most or eligible.has(item) }

  for item in opening.first_items(most) {
    if not eligible.has(item) { fail :start_not_candidate(item) }
  }
}

// With no fixed items, a limit below 1 is refused for the counts that it rules out.
fn check_limit(max_candidates: Int?, fixed_count: Size) fails Problem {
  if max_candidates is some(limit) and fixed_count > 0 and limit < fixed_count {
    fail :limit_below_fixed(limit, fixed_count)
  }
}

// `greatest` is the size of the shortlist.
fn check_counts(fewest: Int, most: Int, least: Int, greatest: Int, item_count: Size) fails Problem {
  if fewest > most { fail :empty_range(fewest, most) }
  if max(most, least) > greatest and greatest < item_count {
    fail :shortlist_too_short(most, greatest)
  }

  if fewest < least { fail :impossible_count(fewest, least, greatest) }
  if most > greatest { fail :impossible_count(most, least, greatest) }
}

fn survey(measured: Dataset, opening: [Int], fewest: Int, most: Int, options: Options) -> Survey {
  proved require opening == options.opening() and are_different_items(opening, measured.size())
  proved require every at, item in opening { at >= most or measured.is_listed(item) }
  proved require max(options.fixed.size, 1) <= fewest <= most <= measured.shortlist().size
  proved require (options.max_swaps else 0) >= 0
  claim result.keeps_rules(measured, fewest, most, options)
  claim result.shortlist.size == measured.listed_count()
  claim never panics

  picks = greedy.pick_centers(measured, opening.first_items(most), most)
  var tried = List<Clustering>()
  for count in fewest..most + 1 {
    invariant tried.size == count - fewest

    tried.push(clustering_from(measured, picks[..count], options))
  }

  Survey { best: tried[find_best(tried)], tried, shortlist: measured.shortlist() }
}

fn find_best(tried: [Clustering]) -> Int {
  proved require tried.size > 0 and every one in tried { -1.0 <= one.silhouette <= 1.0 }
  claim 0 <= result < tried.size
  claim tried[result].ties_for_highest(tried)
  claim every earlier in 0..result { not tried[earlier].ties_for_highest(tried) }

  var highest = 0
  for at, clustering in tried {
    invariant every done in 0..at { tried[done].silhouette <= tried[highest].silhouette }

    if clustering.silhouette > tried[highest].silhouette { highest = at }
  }

  for at in 0..highest {
    if tried[highest].silhouette - tried[at].silhouette <= tie_margin {
      prove every other in tried { other.silhouette - tried[at].silhouette <= tie_margin } by {
        keeps_order(other.silhouette, tried[highest].silhouette, tried[at].silhouette)
      }

      return at
    }
  }

  highest
}

// Taking the same score from two others leaves them in order, however it rounds.
proof fn keeps_order(low: F64, high: F64, taken: F64) {
  require -1.0 <= low <= high <= 1.0 and -1.0 <= taken <= 1.0
  claim low - taken <= high - taken
}

fn clustering_from(measured: Dataset, start: [Int], options: Options) -> Clustering {
  proved require measured.can_center_on(start) and options.fixed.size <= start.size
  proved require every slot, item in options.fixed { start[slot] == item }
  proved require options.begin_with(start, measured)
  proved require (options.max_swaps else 0) >= 0
  claim result.keeps_rules(measured, start.size, options)

  outcome = search.improve(measured, start, options.fixed.size, options.max_swaps)
  centers = outcome.assignment.centers
  group_of = homes(outcome.assignment)

  groups = gather(centers, group_of)
  item_silhouettes = silhouette.scores(measured, group_of, groups.size, options.weights_are_copies)
  Clustering {
    groups,
    group_of,
    total_distance: outcome.assignment.total,
    silhouette: silhouette.overall(measured, item_silhouettes),
    item_silhouettes,
    starting_total: outcome.starting_total,
    swaps: outcome.swaps,
    converged: outcome.converged,
  }
}

// Returns the slot that each item belongs to.
fn homes(assigned: Assignment) -> List<Int> {
  proved require are_different_items(assigned.centers, assigned.nearest.size)
  claim result.size == assigned.nearest.size
  claim every slot, center in assigned.centers { result[center] == slot }
  claim every item, slot in result {
    slot == assigned.nearest[item].first.slot or assigned.centers.get(slot) == item
  }

  var slots = assigned.nearest.map(nearest => nearest.first.slot)

  // Two centers may be no distance apart, and each still has to be in its own group.
  for slot, center in assigned.centers { slots[center] = slot }

  slots
}

fn gather(centers: [Int], group_of: [Int]) -> List<Group> {
  proved require every slot in group_of { 0 <= slot < centers.size }
  claim result.size == centers.size
  claim every slot, group in result {
    group.representative == centers[slot] and group.holds_just(group_of, slot, group_of.size)
  }

  var groups = centers.map(center => Group { representative: center, members: [] })
  for item, slot in group_of {
    invariant every at, group in groups {
      group.representative == centers[at] and group.holds_just(group_of, at, item)
    }

    groups[slot].members.push(item)
  }

  groups
}
