import ./dataset { measure }
import ./model { world }

test "the first pick is the most central item, and the next serves the far clump" {
  line = measure([0, 1, 2, 3, 50, 51, 52], [1, 1, 1, 1, 1, 1, 1], (a, b) => (a - b).abs())
  expect pick_centers(line, [], 2) == [3, 5]
}

test "identical items are still picked only once" {
  same = measure([7, 7, 7], [1, 1, 1], (a, b) => (a - b).abs())
  expect pick_centers(same, [], 3) == [0, 1, 2]
}

test "each pick is the earliest item that gives the lowest total" (seed: u32, fixed_count: u8) {
  given = world(seed)
  measured = measure(given.items(), given.weights, (from, to) => given.rows[from][to])
  fixed = given.pick(Int(fixed_count) % (given.rows.size + 1), seed)
  picks = pick_centers(measured, fixed, given.rows.size)
  expect picks.size == given.rows.size and picks[..fixed.size] == fixed
  for at in fixed.size..picks.size { expect picks[at] == given.best_next(picks[..at]) }
}

test "with a shortlist, each pick is the best of those on it" (seed: u32, fixed_count: u8) {
  given = world(seed).narrowed(seed)
  shortlist = given.shortlist()
  measured =
    measure(given.items(), given.weights, (from, to) => given.rows[from][to], shortlist: shortlist)
  fixed = given.pick(Int(fixed_count) % (shortlist.size + 1), seed)
  picks = pick_centers(measured, fixed, shortlist.size)
  expect picks.sorted() == shortlist and picks[..fixed.size] == fixed
  for at in fixed.size..picks.size { expect picks[at] == given.best_next(picks[..at]) }
}
