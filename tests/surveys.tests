// What the tests of `cluster` share: ways to call it, and checks against the slow model.

import sim
import /medoids { Clustering, Options, Problem, Survey, cluster }
import /model { World, is_close }
import /test/support { gap }

pub const numbers: List<Int> = [0, 2, 3, 4, 20, 21, 26]

pub data NoRoute {}

pub fn centers_of(found: Survey) -> List<List<Int>> {
  found.tried.map(one => one.representatives())
}

pub fn totals_of(found: Survey) -> List<Int> { found.tried.map(one => one.total_distance) }
pub fn scores_of(found: Survey) -> List<F64> { found.tried.map(one => one.silhouette) }

pub fn members_of(found: Clustering) -> List<List<Int>> {
  found.groups.map(group => group.members).sorted()
}

pub fn as_copies(options: Options) -> Options { Options { ..options, weights_are_copies: true } }

pub fn survey_of(given: World, fewest: Int, most: Int, options: Options) -> Survey {
  weighted = Options { ..options, weights: given.weights }
  cluster(given.items(), fewest, most, (from, to) => given.rows[from][to], weighted)
}

// Draws some fixed items, perhaps some candidates, and a limit that leaves room for the former.
pub fn limited(given: World, seed: u32) -> Options {
  fixed = given.pick(Sim.below(3), seed)
  var options = Options { fixed, max_candidates: max(fixed.size, 1) + Sim.below(6) }
  if Sim.below(2) == 1 {
    options.candidates = given.narrowed(seed).pick(given.rows.size, seed)
  }

  options
}

// Draws any options that leave room for a group, with a start of any length that may all represent.
pub fn started(given: World, seed: u32) -> Options {
  var options = limited(given, seed)
  if Sim.below(3) == 0 { options.max_candidates = none }
  allowed = given.with_shortlist((options.candidates else given.items()) + options.fixed)
  options.start = allowed.pick(Sim.below(given.rows.size + 1), seed +% 1)
  options
}

pub fn expect_sound(given: World, found: Clustering) {
  centers = found.representatives()
  expect found.groups.flat_map(group => group.members).sorted() == given.items()
  for slot, group in found.groups {
    expect group.members.has(group.representative) and group.members.is_sorted()
    for item in group.members {
      expect found.group_of[item] == slot
      expect given.rows[item][group.representative] == given.distances(item, centers)[0]
    }
  }

  expect found.group_of == given.group_of(centers)
  expect found.total_distance == given.total(centers)
  totals = [found.starting_total] + found.swaps.map(swap => swap.total_distance)
  expect totals.last() == found.total_distance
  for at in 1..totals.size { expect totals[at] < totals[at - 1] }

  expect is_close(found.silhouette, given.mean_silhouette(found.group_of))
  for item in given.items() {
    expect is_close(found.item_silhouettes[item], given.silhouette(item, found.group_of))
  }
}

pub fn expect_best(found: Survey) {
  highest = scores_of(found).max() else panic("a count was tried")
  expect found.tried.first_where(one => highest - one.silhouette <= 1e-12) == found.best
}

// Checks each count against the slow model, which is given the shortlist that the result names.
pub fn expect_sound_for_shortlist(whole: World, found: Survey, fixed: [Int]) {
  given = whole.with_shortlist(found.shortlist)
  expect found.shortlist == given.shortlist()
  for clustering in found.tried {
    expect_sound(given, clustering)
    centers = clustering.representatives()
    expect centers[..fixed.size] == fixed and centers.all(center => found.shortlist.has(center))
    expect clustering.converged and not given.can_improve(centers, fixed)
  }

  expect_best(found)
}

// Calls `cluster`, and adds each pair that it measures to `pairs`, in order.
pub fn cluster_recording<E>(
  edit pairs: List<(Int, Int)>,
  items: [Int],
  fewest: Int,
  most: Int,
  distance: fn(Int, Int) -> Int fails E,
  options: Options = Options {},
) -> Survey fails Problem | E {
  cluster(items, fewest, most, (from, to) => {
    pairs.push((from, to))
    distance(from, to)
  }, options)
}

// Checks that the numbers are refused for this reason, and that nothing was measured.
pub fn expect_refused_unmeasured(fewest: Int, most: Int, options: Options, reason: Problem) {
  var pairs = List<(Int, Int)>()
  expect cluster_recording(edit pairs, numbers, fewest, most, gap, options) fails found
    and found == reason
  expect pairs == []
}
