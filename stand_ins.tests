import ./dataset { line }

test "an item's stand-in is the nearest shortlisted one" {
  points = line([0, 2, 3, 4, 20, 21, 26], shortlist: [0, 3, 6])

  // The number 2 is as near to 0 as to 4, and takes the earlier.
  expect find_stand_ins(points, [0, 0, 0, 0, 1, 1, 1], 2) == [0, 0, 3, 3, 6, 6, 6]
}

test "a stand-in is from the item's own group, even if another group's is nearer" {
  expect find_stand_ins(line([0, 9, 10], shortlist: [0, 2]), [0, 0, 1], 2) == [0, 0, 2]
}

test "a shortlisted item stands in for itself, even if it's the same as an earlier one" {
  expect find_stand_ins(line([7, 7, 7], shortlist: [0, 1]), [0, 0, 0], 1) == [0, 1, 0]
}
