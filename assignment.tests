import random
import ./blocks { block_size }
import ./dataset { dataset_of, line }
import ./model { World, replaced, world }
import ./nearest { Link }

test "an item knows its two nearest centers" {
  points = line([0, 4, 10, 30], [1, 2, 1, 1])
  assignment = Assignment(points, [3, 2, 0])
  expect assignment.nearest[1].first == Link { slot: 2, distance: 4 }
  expect assignment.nearest[1].second == Link { slot: 1, distance: 6 }
  expect assignment.total == 8
  expect assignment.totals_with(points, 1) == [20, 6, 4]
}

test "the nearest two and the prices stay right through any swaps" (
  seed: u32,
  count: u8,
  swaps: List<(u8, u8)>,
) {
  given = world(seed)
  size = given.rows.size
  measured = dataset_of(given)
  var assignment = Assignment(measured, given.pick(1 + Int(count) % size, seed))
  for (slot, item) in swaps {
    candidate = Int(item) % size
    if assignment.centers.has(candidate) { continue }
    expect assignment.totals_with(measured, candidate) == assignment.centers.map(
      center => given.total(replaced(assignment.centers, center, candidate))
    )

    assignment.swap(measured, Int(slot) % assignment.centers.size, candidate)
    centers = assignment.centers
    expect assignment.total == given.total(centers)
    for at, nearest in assignment.nearest {
      links = [nearest.first, nearest.second].first_items(centers.size)
      expect links.map(link => link.distance) == given.distances(at, centers).first_items(2)
      expect links.all(link => link.distance == given.rows[at][centers[link.slot]])
      expect nearest.first.slot != nearest.second.slot
    }
  }
}

// Returns enough items to fill a few blocks. Either they tie often, or all routes go through a hub,
// or the one item that has weight is as far from many as an Int allows.
fn crowd(size: Size, edit rng: random.Rng) -> World {
  shape = rng.below(3)
  spread = [2, 30, 1000][rng.below(3)]
  spokes = List.filled_by(size, _ => rng.below(spread))
  rows = List.filled_by(size, from => List.filled_by(size, to => {
    if from == to { return 0 }
    match shape {
      0 => rng.below(spread)
      1 => spokes[from] + spokes[to]
      else => if spokes[to] == 0 { 1 } else { Int.max_value() }
    }
  }))

  World { rows, weights: List.filled_by(size, item => if shape < 2 or item == 0 { 1 } else { 0 }) }
}

test "with blocks of centers, the nearest two stay right as the nearest are swapped out" {
  count = each(block_size - 1, block_size, block_size + 1, 2 * block_size, 2 * block_size + 21)
  var rng = random.stream(each(0..8), count)
  given = crowd(count + 10, edit rng)
  measured = dataset_of(given)
  var assignment = Assignment(measured, rng.sample(given.items(), count))
  for _ in 0..12 {
    left = given.items().filter(item => not assignment.centers.has(item))
    victim = assignment.nearest[rng.below(given.rows.size)]
    slots = [victim.first.slot, victim.second.slot, rng.below(count)].filter(slot => slot < count)
    assignment.swap(measured, slots[rng.below(slots.size)], left[rng.below(left.size)])
    centers = assignment.centers
    for item, nearest in assignment.nearest {
      lengths = centers.map(center => given.rows[item][center])
      expect [nearest.first.distance, nearest.second.distance] == lengths.sorted()[..2]
      expect lengths.find(nearest.first.distance) == nearest.first.slot
    }
  }

  expect assignment.total == given.total(assignment.centers)
}
