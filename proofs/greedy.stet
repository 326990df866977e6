// The terms and lemmas that only the proofs in greedy.stet use.

part of greedy

spec fn marks_ruled_out(ceilings: [Int], dataset: Dataset, centers: [Int]) -> Bool {
  every item, ceiling in ceilings {
    if centers.has(item) or not dataset.is_listed(item) {
      ceiling == ruled_out
    } else {
      ceiling > ruled_out
    }
  }
}

spec fn is_reach(reach: [Int], dataset: Dataset, centers: [Int]) -> Bool {
  reach.size == dataset.weights.size
    and every item, length in reach { length == dataset.reach(item, centers) }
}

spec fn are_ceilings(ceilings: [Int], dataset: Dataset, reach: [Int]) -> Bool {
  every item, ceiling in ceilings {
    ceiling == ruled_out
      or (dataset.is_listed(item) and saving(dataset, reach, item, reach.size) <= ceiling)
  }
}

// The part of a candidate's gain that's due to the items before `end`.
spec fn saving(dataset: Dataset, reach: [Int], candidate: Int, end: Int) -> Int {
  if end <= 0 { return 0 }
  nearer_by = (reach.get(end - 1) else 0) - dataset.distance(end - 1, candidate)
  saving(dataset, reach, candidate, end - 1) + dataset.weight(end - 1) * max(nearer_by, 0)
}

proof fn saving_fits(dataset: Dataset, reach: [Int], candidate: Int, end: Int) {
  require reach.size == dataset.weights.size
    and all_fit(reach, dataset.weights)
    and 0 <= end <= reach.size
  claim saving(dataset, reach, candidate, end)
    <= total_bound(dataset.weights, end)
    <= Int.max_value()

  if end > 0 {
    saving_fits(dataset, reach, candidate, end - 1)
    stays_in_range(
      dataset.weights,
      end - 1,
      max(reach[end - 1] - dataset.distance(end - 1, candidate), 0),
    )
  }
}

proof fn saving_lowers_total(
  dataset: Dataset,
  centers: [Int],
  reach: [Int],
  candidate: Int,
  end: Int,
) {
  require centers.size > 0 and is_reach(reach, dataset, centers) and 0 <= end <= reach.size
  claim dataset.total_before(end, centers + [candidate])
    == dataset.total_before(end, centers) - saving(dataset, reach, candidate, end)

  if end > 0 {
    saving_lowers_total(dataset, centers, reach, candidate, end - 1)
  }
}

proof fn saving_shrinks(dataset: Dataset, before: [Int], after: [Int], candidate: Int, end: Int) {
  require before.size == after.size and every item, length in after { length <= before[item] }
  require 0 <= end <= after.size
  claim saving(dataset, after, candidate, end) <= saving(dataset, before, candidate, end)

  if end > 0 { saving_shrinks(dataset, before, after, candidate, end - 1) }
}
