import sim
import ./dataset { measure }
import ./model { is_close, world }

fn line(points: [Int], weights: [Int]) -> Dataset {
  measure(points, weights, (a, b) => (a - b).abs())
}

test "scores that were worked out by hand" {
  // The point 0 is 2 from its partner, and a mean of 10 from the other group.
  points = line([0, 2, 8, 12], [1, 1, 1, 1])
  found = scores(points, [0, 0, 1, 1], 2)
  expect found == [8.0 / 10.0, 6.0 / 8.0, 3.0 / 7.0, 7.0 / 11.0]
  expect is_close(overall(points, found), 0.653733766233766)
}

test "an item in the wrong group scores below 0" {
  expect scores(line([0, 9, 10], [1, 1, 1]), [0, 0, 1], 2)[1] == -8.0 / 9.0
}

test "an item scores 0 when it's alone, has no other group, or is no distance from anything" {
  expect scores(line([0, 9], [1, 1]), [0, 1], 2) == [0.0, 0.0]
  expect scores(line([0, 9], [1, 1]), [0, 0], 1) == [0.0, 0.0]
  expect scores(line([4, 4, 4], [1, 1, 1]), [0, 0, 1], 2) == [0.0, 0.0, 0.0]
}

test "a weight of 2 scores as two copies do" {
  weighted = line([0, 2, 9], [2, 1, 2])
  copied = line([0, 0, 2, 9, 9], [1, 1, 1, 1, 1])
  of_weighted = scores(weighted, [0, 0, 1], 2)
  of_copied = scores(copied, [0, 0, 0, 1, 1], 2)
  expect of_weighted == [of_copied[0], of_copied[2], of_copied[3]]
  expect is_close(overall(weighted, of_weighted), overall(copied, of_copied))
}

test "any split scores as the textbook says" (seed: u32) {
  given = world(seed)
  measured = measure(given.items(), given.weights, (from, to) => given.rows[from][to])
  group_of = given.items().map(_ => Sim.below(3))
  found = scores(measured, group_of, 3)
  for item in given.items() {
    expect is_close(found[item], given.silhouette(item, group_of)) and -1.0 <= found[item] <= 1.0
  }

  expect is_close(overall(measured, found), given.mean_silhouette(group_of))
}
