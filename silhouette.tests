import sim
import ./dataset { dataset_of, line }
import ./model { is_close, world }

test "scores that were worked out by hand" {
  // The point 0 is 2 from its partner, and a mean of 10 from the other group.
  points = line([0, 2, 8, 12])
  found = scores(points, [0, 0, 1, 1], 2)
  expect found == [8.0 / 10.0, 6.0 / 8.0, 3.0 / 7.0, 7.0 / 11.0]
  expect is_close(overall(points, found), 0.653733766233766)
}

test "an item in the wrong group scores below 0" {
  expect scores(line([0, 9, 10]), [0, 0, 1], 2)[1] == -8.0 / 9.0
}

test "an item scores 0 when it's alone, has no other group, or is no distance from anything" {
  expect scores(line([0, 9]), [0, 1], 2) == [0.0, 0.0]
  expect scores(line([0, 9]), [0, 0], 1) == [0.0, 0.0]
  expect scores(line([4, 4, 4]), [0, 0, 1], 2) == [0.0, 0.0, 0.0]
}

test "means are by weight, and a heavy item that's alone still scores 0" {
  // The point 0 is a mean of (3 * 1 + 1 * 5) / 4 from the rest of its group.
  weighted = line([0, 1, 5, 10], [2, 3, 1, 50])
  found = scores(weighted, [0, 0, 0, 1], 2)
  expect found[0] == 0.8 and found[3] == 0.0
  expect is_close(overall(weighted, found), (2.0 * found[0] + 3.0 * found[1] + found[2]) / 56.0)
}

test "any split scores as the textbook says" (seed: u32) {
  given = world(seed)
  measured = dataset_of(given)
  group_of = given.items().map(_ => Sim.below(3))
  found = scores(measured, group_of, 3)
  for item in given.items() {
    expect is_close(found[item], given.silhouette(item, group_of)) and -1.0 <= found[item] <= 1.0
  }

  expect is_close(overall(measured, found), given.mean_silhouette(group_of))
}

test "with a shortlist, any split scores as the textbook says of the stand-ins" (seed: u32) {
  given = world(seed).narrowed(seed)
  shortlist = given.shortlist()
  measured = dataset_of(given)
  var group_of = given.items().map(_ => Sim.below(3))
  for item in given.unlisted { group_of[item] = group_of[sim.one_of(shortlist)] }
  found = scores(measured, group_of, 3)
  for item in given.items() {
    expect is_close(found[item], given.silhouette(item, group_of))
  }
}
