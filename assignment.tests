import ./dataset { measure }
import ./model { World, replaced, world }

fn dataset_of(given: World) -> Dataset {
  measure(given.items(), given.weights, (from, to) => given.rows[from][to])
}

test "an item knows its two nearest centers" {
  line = measure([0, 4, 10, 30], [1, 2, 1, 1], (a, b) => (a - b).abs())
  assignment = Assignment(line, [3, 2, 0])
  expect assignment.nearest[1].first == Link { slot: 2, distance: 4 }
  expect assignment.nearest[1].second == Link { slot: 1, distance: 6 }
  expect assignment.total == 8
  expect assignment.totals_with(line, 1) == [20, 6, 4]
}

test "the nearest two and the prices stay right through any swaps" (
  seed: u32,
  count: u8,
  swaps: List<(u8, u8)>,
) {
  given = world(seed)
  size = given.rows.size
  measured = dataset_of(given)
  var assignment = Assignment(measured, given.pick(1 + Int(count) % size, seed))
  for (slot, item) in swaps {
    candidate = Int(item) % size
    if assignment.centers.has(candidate) { continue }
    expect assignment.totals_with(measured, candidate) == assignment.centers.map(
      center => given.total(replaced(assignment.centers, center, candidate))
    )

    assignment.swap(measured, Int(slot) % assignment.centers.size, candidate)
    centers = assignment.centers
    expect assignment.total == given.total(centers)
    for at, nearest in assignment.nearest {
      links = [nearest.first, nearest.second].first_items(centers.size)
      expect links.map(link => link.distance) == given.distances(at, centers).first_items(2)
      expect links.all(link => link.distance == given.rows[at][centers[link.slot]])
      expect nearest.first.slot != nearest.second.slot
    }
  }
}
