// The rules that `cluster` is proved to keep. These definitions are never compiled.

part of medoids

// What `cluster` accepts. It refuses everything else, except a bad distance that it never measures.
spec fn is_good_input<T: Exact, E>(
  items: [T],
  fewest: Int,
  most: Int,
  distance: fn(T, T) -> Int fails E,
  options: Options,
) -> Bool {
  total_weight = options.total_weight(items.size)
  eligible = options.eligible(items.size)

  // A symmetric distance is only measured from the later of two shortlisted items to the earlier.
  // But picking may measure it in either direction.
  is_only_downward = options.is_symmetric and options.takes_all(items.size)
  options.are_good(items.size, fewest, most)
    and are_good_distances(items, distance, is_only_downward, total_weight, eligible)
}

spec fn Options.are_good(self, item_count: Int, fewest: Int, most: Int) -> Bool {
  1 <= fewest <= most <= @shortlist_size(item_count)
    and (if @candidates is some(given) { are_different_items(given, item_count) })
    and are_different_items(@fixed, item_count)
    and @fixed.size <= fewest
    and are_different_items(@start, item_count)
    and (every at, item in @opening() { at >= most or @may_represent(item) })
    and (@max_swaps else 0) >= 0
    and (if @weights is some(given) { are_good_weights(given, item_count) })
}

// The fixed items, and then the others of `start`.
spec fn Options.opening(self) -> [Int] { @fixed + @start.filter(item => not @fixed.has(item)) }

// Those of them that may represent. They have the first places on the shortlist.
spec fn Options.usable_opening(self) -> [Int] { @opening().filter(item => @may_represent(item)) }

spec fn Options.allow_shortlist(self, listed: [Int], item_count: Int) -> Bool {
  size = @shortlist_size(item_count)
  listed.size == size
    and (every item in listed { @may_represent(item) })
    and (every item in @fixed { listed.has(item) })
    and (every at, item in @usable_opening() { at >= size or listed.has(item) })
    and if @takes_all(item_count) {
      every item in 0..item_count { listed.has(item) == @may_represent(item) }
    }
}

spec fn Options.shortlist_size(self, item_count: Int) -> Int {
  count = @eligible(item_count).size
  if @max_candidates is some(limit) and limit < count { limit } else { count }
}

// Whether every item that may represent fits on the shortlist.
spec fn Options.takes_all(self, item_count: Int) -> Bool {
  @shortlist_size(item_count) == @eligible(item_count).size
}

// The items that may represent, in rising order.
spec fn Options.eligible(self, item_count: Int) -> List<Int> {
  claim if @candidates is some(given) and are_different_items(given, item_count) {
    given.size <= result.size
  }

  allowed = range_list(0, item_count).filter(item => @may_represent(item))
  if @candidates is some(given) and are_different_items(given, item_count) {
    prove every item in given {
      range_list(0, item_count)[item] == item and @may_represent(item)
    }

    prove every item in given { allowed.has(item) }
    pigeonhole(given, item => item, allowed)
  }

  allowed
}

spec fn Options.may_represent(self, item: Int) -> Bool {
  if @candidates is some(given) { given.has(item) or @fixed.has(item) } else { true }
}

spec fn Options.total_weight(self, item_count: Int) -> Int {
  if @weights is some(given) { given.sum() } else { item_count }
}

spec fn Options.gives_weights(self, weights: [Int]) -> Bool {
  if @weights is some(given) {
    weights == given
  } else {
    every weight in weights { weight == 1 }
  }
}

// There's a sound clustering for each count, and the best is the first that ties for highest.
spec fn Survey.keeps_rules(
  self,
  measured: Dataset,
  fewest: Int,
  most: Int,
  options: Options,
) -> Bool {
  @tried.size == most - fewest + 1
    and are_rising_items(@shortlist, measured.size())
    and measured.lists_just(@shortlist)
    and (every at, one in @tried { one.keeps_rules(measured, fewest + at, options) })
    and (any one in @tried { identical(one, @best) })
    and @best.ties_for_highest(@tried)
    and every one in @tried {
      if one.groups.size < @best.groups.size { not one.ties_for_highest(@tried) }
    }
}

spec fn Clustering.ties_for_highest(self, tried: [Clustering]) -> Bool {
  every other in tried { other.silhouette - @silhouette <= 1e-12 }
}

spec fn Clustering.keeps_rules(self, measured: Dataset, count: Int, options: Options) -> Bool {
  centers = @groups.map(group => group.representative)
  @groups.size == count
    and measured.can_center_on(centers)
    and (every slot, item in options.fixed { centers.get(slot) == item })
    and @is_partition(measured.size())
    and @keeps_items_near(measured, centers)
    and @total_distance == measured.total(centers)
    and search.is_descent(measured, @starting_total, @swaps, centers)
    and options.begin_with(search.undone(@swaps, centers), measured)
    and @total_distance <= @starting_total == measured.total(search.undone(@swaps, centers))
    and (@swaps.is_empty()
      or not measured.is_settled(search.undone(@swaps, centers), options.fixed.size))
    and search.spares(@swaps, options.fixed)
    and @swaps.size <= (options.max_swaps else @swaps.size)
    and @converged == measured.is_settled(centers, options.fixed.size)
    and (@converged or options.max_swaps == @swaps.size)
    and @item_silhouettes.size == measured.size()
    and (every score in @item_silhouettes { -1.0 <= score <= 1.0 })
    and silhouette.are_silhouettes(
      @item_silhouettes, measured, @group_of, count, options.weights_are_copies,
    )
    and silhouette.is_weighted_mean(@silhouette, @item_silhouettes, measured.weights)
    and -1.0 <= @silhouette <= 1.0
}

// Whether each item is with a nearest center, and with the earliest of those unless it's one
// itself.
spec fn Clustering.keeps_items_near(self, measured: Dataset, centers: [Int]) -> Bool {
  every item, slot in @group_of {
    0 <= slot < centers.size
      and measured.distance(item, centers[slot]) == measured.reach(item, centers)
      and (item == centers[slot] or every earlier in 0..slot {
        measured.distance(item, centers[earlier]) > measured.distance(item, centers[slot])
      })
  }
}

// Whether these are the centers that a search should begin from: as much of the opening as fits,
// and then greedy picks.
spec fn Options.begin_with(self, centers: [Int], measured: Dataset) -> Bool {
  opening = @opening()
  measured.can_center_on(centers) and every slot, center in centers {
    if slot < opening.size {
      center == opening[slot]
    } else {
      greedy.is_best_next(measured, centers[..slot], center)
    }
  }
}

// Each item is in one group, which `group_of` names, and each representative is in its own.
spec fn Clustering.is_partition(self, item_count: Int) -> Bool {
  @group_of.size == item_count
    and (every slot in @group_of { 0 <= slot < @groups.size })
    and every slot, group in @groups {
      @group_of.get(group.representative) == slot and group.holds_just(@group_of, slot, item_count)
    }
}

// Whether the members are the items before `end` that belong to `slot`, in order and once each.
spec fn Group.holds_just(self, group_of: [Int], slot: Int, end: Int) -> Bool {
  @members == range_list(0, end).filter(item => group_of.get(item) == slot)
}

// A converged clustering that's given back as `start` stays as it is, so long as the second call's
// shortlist has nothing new.
internal proof fn stays_when_given_back(
  first: Clustering,
  again: Clustering,
  before: Dataset,
  after: Dataset,
  count: Int,
  options: Options,
) {
  require after.is_part_of(before) and first.keeps_rules(before, count, options) and first.converged
  require again.keeps_rules(after, count, Options { ..options, start: first.representatives() })
  claim again.representatives() == first.representatives()
  claim again.group_of == first.group_of and again.groups == first.groups
  claim again.total_distance == first.total_distance and again.swaps.is_empty()

  centers = first.groups.map(group => group.representative)
  fixed = options.fixed
  prove first.representatives() == centers

  // The fixed items are the first of the centers, so the opening is just those centers again.
  filter_none(centers[..fixed.size], item => not fixed.has(item))
  filter_all(centers[fixed.size..], item => not fixed.has(item))
  filter_join(centers[..fixed.size], centers[fixed.size..], item => not fixed.has(item))
  ended = again.groups.map(group => group.representative)
  prove search.undone(again.swaps, ended) == centers
  stays_settled(after, before, centers, fixed.size)
  same_groups(first, again, before, after, centers)
}
