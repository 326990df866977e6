// Generated problems, and slow, plain answers to them. The answers are written from the spec's
// words, and call none of the package's code.

import random

// `rows[from][to]` is a distance. It needn't be symmetric, or obey the triangle inequality.
// The items in `unlisted` are off the shortlist.
pub data World { rows: List<List<Int>>, weights: List<Int>, unlisted: List<Int> = [] }

// Makes up to 12 items. Distances are often drawn from just a few values, so that many of them tie.
pub fn world(seed: u32) -> World {
  var rng = random.new(seed)
  size = 1 + rng.below(12)
  spread = [2, 4, 20, 1000][rng.below(4)]
  rows = List.filled_by(size, from => {
    List.filled_by(size, to => if from == to { 0 } else { rng.below(spread) })
  })

  var weights = List.filled_by(size, _ => rng.below(4))
  weights[rng.below(size)] += 1
  World { rows, weights }
}

pub fn World.items(self) -> List<Int> { List.filled_by(@rows.size, item => item) }

pub fn World.shortlist(self) -> List<Int> { @items().filter(item => not @unlisted.has(item)) }

pub fn World.with_shortlist(self, shortlist: [Int]) -> World {
  World { ..self, unlisted: @items().filter(item => not shortlist.has(item)) }
}

// Leaves some of the items on the shortlist, and at least one.
pub fn World.narrowed(self, seed: u32) -> World {
  var rng = random.stream(seed, 2)
  count = 1 + rng.below(@rows.size)
  @with_shortlist(rng.sample(@items(), count))
}

// Makes every distance the same both ways.
pub fn World.mirrored(self) -> World {
  rows = @items().map(from => @items().map(to => @rows[min(from, to)][max(from, to)]))
  World { ..self, rows }
}

// Lists each item as often as its weight.
pub fn World.copies(self) -> List<Int> {
  @items().flat_map(item => List.filled(@weights[item], item))
}

// The same, but an item of weight 0 is listed once, since it may stand in for others.
pub fn World.originals(self) -> List<Int> {
  @items().flat_map(item => List.filled(max(@weights[item], 1), item))
}

// Makes each of those an item of its own, which is shortlisted if its original is.
pub fn World.written_out(self) -> World {
  originals = @originals()
  World {
    rows: originals.map(from => originals.map(to => @rows[from][to])),
    weights: originals.map(item => min(@weights[item], 1)),
    unlisted: List.filled_by(originals.size, at => at).filter(at => @unlisted.has(originals[at])),
  }
}

// Picks `count` different items from the shortlist, or all of it if it has fewer.
pub fn World.pick(self, count: Size, seed: u32) -> List<Int> {
  var rng = random.stream(seed, 1)
  rng.sample(@shortlist(), count)
}

// An item's distances to the centers, shortest first.
pub fn World.distances(self, item: Int, centers: [Int]) -> List<Int> {
  centers.map(center => @rows[item][center]).sorted()
}

pub fn World.total(self, centers: [Int]) -> Int {
  @items().sum(item => @weights[item] * @distances(item, centers)[0])
}

// A center is in its own group, and any other item in the earliest whose center is nearest.
pub fn World.group_of(self, centers: [Int]) -> List<Int> {
  @items().map(item => {
    shortest = @distances(item, centers)[0]
    earliest = centers.find_where(center => @rows[item][center] == shortest)
    centers.find(item) else earliest else panic("one is nearest")
  })
}

// The earliest shortlisted item that gives the lowest total as one more center.
pub fn World.best_next(self, centers: List<Int>) -> Int {
  left = @shortlist().filter(item => not centers.has(item))
  left.min_by(item => (@total(centers + [item]), item)) else panic("an item is left")
}

// The representatives that the search for `count` groups begins from.
pub fn World.beginning(self, fixed: [Int], start: [Int], count: Int) -> List<Int> {
  var centers = copy fixed
  for item in start {
    if centers.size < count and not fixed.has(item) { centers.push(item) }
  }

  while centers.size < count { centers.push(@best_next(centers)) }
  centers
}

pub fn replaced(centers: [Int], removed: Int, added: Int) -> List<Int> {
  centers.map(center => if center == removed { added } else { center })
}

// Tries every swap of a center that isn't fixed for a shortlisted item that isn't a center.
pub fn World.can_improve(self, centers: [Int], fixed: [Int]) -> Bool {
  total = @total(centers)
  outsiders = @shortlist().filter(item => not centers.has(item))
  movable = centers.filter(center => not fixed.has(center))
  movable.any(removed => outsiders.any(added => @total(replaced(centers, removed, added)) < total))
}

// The item itself if it's shortlisted, or else the earliest of the nearest in its group that are.
fn World.stand_in(self, item: Int, group_of: [Int]) -> Int {
  if not @unlisted.has(item) { return item }
  listed = @shortlist().filter(other => group_of[other] == group_of[item])
  listed.min_by(other => (@rows[item][other], other)) else panic("its group has one")
}

// Scores an item by the textbook's formula, after writing out each other item as often as its
// weight.
pub fn World.silhouette(self, item: Int, group_of: [Int]) -> F64 {
  others =
    @items().flat_map(other => List.filled(if other == item { 0 } else { @weights[other] }, other))

  var home = List<F64>(), away = List<F64>()
  for group, members in others.group_by(other => group_of[other]) {
    mean = F64(members.sum(member => @rows[item][@stand_in(member, group_of)])) / F64(members.size)
    if group == group_of[item] { home.push(mean) } else { away.push(mean) }
  }

  a = home.first() else return 0.0
  b = away.min() else return 0.0
  if a < b { 1.0 - a / b } else if a > b { b / a - 1.0 } else { 0.0 }
}

pub fn World.mean_silhouette(self, group_of: [Int]) -> F64 {
  copies = @copies()
  copies.sum(item => @silhouette(item, group_of)) / F64(copies.size)
}

// Two ways of working out a score may round differently.
pub fn is_close(a: F64, b: F64) -> Bool { (a - b).abs() < 1e-12 }

pub fn are_close(found: [F64], exact: [F64]) -> Bool {
  found.size == exact.size and every at in 0..found.size { is_close(found[at], exact[at]) }
}
