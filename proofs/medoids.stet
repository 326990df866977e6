// The terms and lemmas that only the proofs in medoids.stet and its parts use.

part of medoids

// Whether this is the plan that the options ask for.
spec fn Options.call_for(self, plan: Plan, item_count: Int) -> Bool {
  plan.fixed == @fixed
    and plan.opening == @opening()
    and plan.eligible == @eligible(item_count)
    and plan.size == @shortlist_size(item_count)
    and every item in 0..item_count { plan.eligible.has(item) == @may_represent(item) }
}

// A shortlist that follows that plan is one that the options allow.
proof fn plan_keeps_options(plan: Plan, measured: Dataset, options: Options) {
  spec item_count = measured.weights.size

  require plan.is_feasible(item_count) and options.call_for(plan, item_count)
  require plan.is_followed_by(measured)

  claim every listed: List<Int> {
    if are_rising_items(listed, item_count)
        and measured.lists_just(listed)
        and listed.size == plan.size {
      options.allow_shortlist(listed, item_count)
    }
  }
}

// Taking the same score from two others leaves them in order, however it rounds.
proof fn keeps_order(low: F64, high: F64, score: F64) {
  require -1.0 <= low <= high <= 1.0 and -1.0 <= score <= 1.0
  claim low - score <= high - score
}

// The representatives alone decide the groups.
proof fn same_groups(
  first: Clustering,
  again: Clustering,
  before: Dataset,
  after: Dataset,
  centers: [Int],
) {
  require after.is_part_of(before) and after.can_center_on(centers)
  require first.groups.map(group => group.representative) == centers
  require again.groups.map(group => group.representative) == centers
  require first.is_partition(before.size()) and first.keeps_items_near(before, centers)
  require again.is_partition(after.size()) and again.keeps_items_near(after, centers)
  claim again.group_of == first.group_of and again.groups == first.groups
}
