import ./model { World, is_close, world }

fn gap(a: Int, b: Int) -> Int { (a - b).abs() }

test "two clumps are grouped around their middles" {
  found = cluster([50, 0, 51, 1, 52, 2], 2, gap)
  expect found.groups.sorted_by(group => group.representative) == [
    Group { representative: 2, members: [0, 2, 4] },
    Group { representative: 3, members: [1, 3, 5] },
  ]

  expect found.total_distance == 4
}

test "a heavy item draws the representative to itself" {
  expect cluster([0, 1, 10], 1, gap).representatives() == [1]
  heavy = cluster([0, 1, 10], 1, gap, Options { weights: [1, 1, 3] })
  expect heavy.representatives() == [2] and heavy.total_distance == 19
}

test "an item with no weight can represent others" {
  found = cluster([0, 5, 10], 1, (a, b) => (a - b) * (a - b), Options { weights: [1, 0, 1] })
  expect found.representatives() == [1] and found.total_distance == 50
}

test "identical items leave no group empty" {
  found = cluster(["a", "a", "a"], 3, (_, _) => 0)
  expect found.groups.map(group => group.members) == [[0], [1], [2]]
}

test "an impossible count is refused" {
  expect cluster(List<Int>(), 1, gap) fails Problem.no_items
  expect cluster([1, 2], 0, gap) fails Problem.impossible_count(0, 1, 2)
  expect cluster([1, 2], 3, gap) fails Problem.impossible_count(3, 1, 2)
}

fn expect_sound(given: World, found: Clustering) {
  centers = found.representatives()
  expect found.groups.flat_map(group => group.members).sorted() == given.items()
  for slot, group in found.groups {
    expect group.members.has(group.representative) and group.members.is_sorted()
    for item in group.members {
      expect found.group_of[item] == slot
      expect given.rows[item][group.representative] == given.distances(item, centers)[0]
    }
  }

  expect found.total_distance == given.total(centers)
  totals = [found.starting_total] + found.swaps.map(swap => swap.total_distance)
  expect totals.last() == found.total_distance
  for at in 1..totals.size { expect totals[at] < totals[at - 1] }

  expect is_close(found.silhouette, given.mean_silhouette(found.group_of))
  for item in given.items() {
    expect is_close(found.item_silhouettes[item], given.silhouette(item, found.group_of))
  }
}

test "any problem gets a sound clustering that no swap improves" (seed: u32, pick: u8) {
  given = world(seed)
  count = 1 + Int(pick) % given.rows.size
  options = Options { weights: given.weights }
  found = cluster(given.items(), count, (from, to) => given.rows[from][to], options)
  expect found.groups.size == count
  expect_sound(given, found)
  expect not given.can_improve(found.representatives())
}
