import ./dataset { dataset_of, line }
import ./model { replaced, world }

test "two centers that begin in one clump end up in the middle of both" {
  outcome = improve(line([0, 1, 2, 50, 51, 52]), [0, 1], 0, none)
  expect outcome.assignment.centers.sorted() == [1, 4]
  expect outcome.starting_total == 151 and outcome.assignment.total == 4
}

test "a swap that only ties isn't made" { expect improve(line([0, 9]), [1], 0, none).swaps == [] }

test "from any initial centers, each swap lowers the total until none can" (
  seed: u32,
  count: u8,
  fixed_count: u8,
) {
  given = world(seed)
  measured = dataset_of(given)
  var centers = given.pick(1 + Int(count) % given.rows.size, seed)
  fixed = copy centers[..Int(fixed_count) % (centers.size + 1)]
  outcome = improve(measured, centers, fixed.size, none)
  expect outcome.starting_total == given.total(centers)
  for swap in outcome.swaps {
    expect centers.has(swap.removed) and not fixed.has(swap.removed) and not centers.has(swap.added)
    expect swap.total_distance < given.total(centers)
    centers = replaced(centers, swap.removed, swap.added)
    expect swap.total_distance == given.total(centers)
  }

  expect outcome.assignment.centers == centers
  expect outcome.converged and not given.can_improve(centers, fixed)
}

test "a limit cuts the swaps short, and it has converged just if none is left" (
  seed: u32,
  count: u8,
) {
  given = world(seed)
  measured = dataset_of(given)
  initial = given.pick(1 + Int(count) % given.rows.size, seed)
  all_swaps = improve(measured, initial, 0, none).swaps
  for limit in 0..=all_swaps.size + 1 {
    outcome = improve(measured, initial, 0, limit)
    expect outcome.swaps == all_swaps.first_items(limit)
    expect outcome.converged == not given.can_improve(outcome.assignment.centers, [])
  }
}

test "with a shortlist, only those on it are swapped in" (seed: u32, count: u8) {
  given = world(seed).narrowed(seed)
  shortlist = given.shortlist()
  measured = dataset_of(given)
  outcome = improve(measured, given.pick(1 + Int(count) % shortlist.size, seed), 0, none)
  expect outcome.swaps.all(swap => shortlist.has(swap.added))
  expect outcome.assignment.total == given.total(outcome.assignment.centers)
  expect outcome.converged and not given.can_improve(outcome.assignment.centers, [])
}
