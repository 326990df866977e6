// The terms and lemmas that only the proofs in shortlist.stet use.

part of shortlist

spec fn points_to_items(reach: [Reach]) -> Bool {
  every nearest in reach { 0 <= nearest.pick < reach.size }
}

// Whether the shortlist has lost no item, and gained only eligible ones.
spec fn grows_within(before: Dataset, after: Dataset, eligible: [Int]) -> Bool {
  every item in 0..before.weights.size {
    if before.is_listed(item) {
      after.is_listed(item)
    } else {
      eligible.has(item) or not after.is_listed(item)
    }
  }
}

proof fn one_is_left(dataset: Dataset, eligible: [Int]) {
  require are_rising_items(eligible, dataset.weights.size)
    and dataset.listed_count() < eligible.size
  claim any item in eligible { not dataset.is_listed(item) }

  if every item in eligible { dataset.is_listed(item) } {
    pigeonhole(eligible, item => item, dataset.shortlist())
  }
}
