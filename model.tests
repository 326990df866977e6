// Generated problems, and slow, plain answers to them. The answers are written from the spec's
// words, and call none of the package's code.

import random

// `rows[from][to]` is a distance. It needn't be symmetric, or obey the triangle inequality.
pub data World { rows: List<List<Int>>, weights: List<Int> }

// Makes up to 12 items. Distances are often drawn from just a few values, so that many of them tie.
pub fn world(seed: u32) -> World {
  var rng = random.new(seed)
  size = 1 + rng.below(12)
  spread = [2, 4, 20, 1000][rng.below(4)]
  rows = List.filled_by(size, from => {
    List.filled_by(size, to => if from == to { 0 } else { rng.below(spread) })
  })

  var weights = List.filled_by(size, _ => rng.below(4))
  weights[rng.below(size)] += 1
  World { rows, weights }
}

pub fn World.items(self) -> List<Int> { List.filled_by(@rows.size, item => item) }

// Picks `count` different items.
pub fn World.pick(self, count: Size, seed: u32) -> List<Int> {
  var rng = random.stream(seed, 1)
  rng.sample(@items(), count)
}

// An item's distances to the centers, shortest first.
pub fn World.distances(self, item: Int, centers: [Int]) -> List<Int> {
  centers.map(center => @rows[item][center]).sorted()
}

pub fn World.total(self, centers: [Int]) -> Int {
  @items().sum(item => @weights[item] * @distances(item, centers)[0])
}

pub fn replaced(centers: [Int], removed: Int, added: Int) -> List<Int> {
  centers.map(center => if center == removed { added } else { center })
}

// Tries every swap of a center for an item that isn't one.
pub fn World.can_improve(self, centers: [Int]) -> Bool {
  total = @total(centers)
  outsiders = @items().filter(item => not centers.has(item))
  centers.any(removed => outsiders.any(added => @total(replaced(centers, removed, added)) < total))
}
