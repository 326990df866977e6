// The lemmas that only the proofs in medoids.stet and rules.stet use.

part of medoids

// Taking the same score from two others leaves them in order, however it rounds.
proof fn keeps_order(low: F64, high: F64, score: F64) {
  require -1.0 <= low <= high <= 1.0 and -1.0 <= score <= 1.0
  claim low - score <= high - score
}

// The representatives alone decide the groups.
proof fn same_groups(
  first: Clustering,
  again: Clustering,
  before: Dataset,
  after: Dataset,
  centers: [Int],
) {
  require after.is_part_of(before) and after.can_center_on(centers)
  require first.groups.map(group => group.representative) == centers
  require again.groups.map(group => group.representative) == centers
  require first.is_partition(before.size()) and first.keeps_items_near(before, centers)
  require again.is_partition(after.size()) and again.keeps_items_near(after, centers)
  claim again.group_of == first.group_of and again.groups == first.groups
}
