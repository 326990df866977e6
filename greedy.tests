import ./dataset { dataset_of, line }
import ./model { world }

test "the first pick is the most central item, and the next serves the far clump" {
  expect pick_centers(line([0, 1, 2, 3, 50, 51, 52]), [], 2) == [3, 5]
}

test "identical items are still picked only once" {
  expect pick_centers(line([7, 7, 7]), [], 3) == [0, 1, 2]
}

test "each pick is the earliest item that gives the lowest total" (seed: u32, fixed_count: u8) {
  given = world(seed)
  measured = dataset_of(given)
  fixed = given.pick(Int(fixed_count) % (given.rows.size + 1), seed)
  picks = pick_centers(measured, fixed, given.rows.size)
  expect picks.size == given.rows.size and picks[..fixed.size] == fixed
  for at in fixed.size..picks.size { expect picks[at] == given.best_next(picks[..at]) }
}

test "with a shortlist, each pick is the best of those on it" (seed: u32, fixed_count: u8) {
  given = world(seed).narrowed(seed)
  shortlist = given.shortlist()
  measured = dataset_of(given)
  fixed = given.pick(Int(fixed_count) % (shortlist.size + 1), seed)
  picks = pick_centers(measured, fixed, shortlist.size)
  expect picks.sorted() == shortlist and picks[..fixed.size] == fixed
  for at in fixed.size..picks.size { expect picks[at] == given.best_next(picks[..at]) }
}
