// Checks a call's counts and options, and works out what they ask of the shortlist.

part of medoids

// The order of the checks decides which reason a call with several faults is given. The weights and
// then the distances come last, as the dataset is measured.
fn check_call(item_count: Size, fewest: Int, most: Int, options: Options) -> Plan fails Problem {
  spec has_good_weights = if options.weights is some(given) { are_good_weights(given, item_count) }
  claim (succeeds and has_good_weights) == options.are_good(item_count, fewest, most)
  claim if fails :impossible_count(_, least, greatest) {
    least <= greatest
      and least == max(options.fixed.size, 1)
      and greatest == options.shortlist_size(item_count)
  }

  claim if succeeds {
    result.is_feasible(item_count) and options.call_for(result, item_count)
  }

  if item_count == 0 { fail :no_items }
  check_items(options.fixed, item_count, item => :no_such_item(item), item => :fixed_twice(item))
  check_items(options.start, item_count, item => :no_such_start(item), item => :start_twice(item))
  if options.candidates is some(given) {
    check_items(given, item_count, item => :no_such_candidate(item), item => :candidate_twice(item))
  }

  eligible = eligible_items(options, item_count)
  check_limit(options.max_candidates, options.fixed.size)
  size = min(eligible.size, max(options.max_candidates else eligible.size, 0))
  prove options.fixed.size <= size by { pigeonhole(options.fixed, item => item, eligible) }
  check_counts(fewest, most, max(options.fixed.size, 1), size, item_count)
  if options.max_swaps is some(limit) and limit < 0 { fail :negative_max_swaps }
  opening = opening_items(options, item_count)
  check_opening(opening, most, eligible)
  Plan { fixed: options.fixed, opening, eligible, size }
}

// Refuses the first entry that isn't an item, or that repeats an earlier one.
fn check_items(
  listed: [Int],
  item_count: Size,
  missing: fn(Int) -> Problem,
  repeated: fn(Int) -> Problem,
) fails Problem {
  claim succeeds == are_different_items(listed, item_count)

  var is_seen = List.filled(item_count, false)
  for item in listed {
    if not 0 <= item < item_count { fail missing(item) }
    if is_seen[item] { fail repeated(item) }
    is_seen[item] = true
  }
}

// Returns the items that may represent, in rising order.
fn eligible_items(options: Options, item_count: Size) -> List<Int> {
  proved require are_different_items(options.fixed, item_count)
  proved require if options.candidates is some(given) { are_different_items(given, item_count) }
  claim result == options.eligible(item_count) and are_rising_items(result, item_count)
  claim every item in 0..item_count { result.has(item) == options.may_represent(item) }

  everyone = List.filled_by(item_count, item => item)
  candidates = options.candidates else return everyone
  var is_eligible = List.filled(item_count, false)
  for item in candidates { is_eligible[item] = true }
  for item in options.fixed { is_eligible[item] = true }

  proof filter_same(
    everyone,
    item => is_eligible.get(item) == true,
    item => options.may_represent(item),
  )
  everyone.filter(item => is_eligible[item])
}

// With no fixed items, a limit below 1 is refused for the counts that it rules out.
fn check_limit(max_candidates: Int?, fixed_count: Size) fails Problem {
  if max_candidates is some(limit) and fixed_count > 0 and limit < fixed_count {
    fail :limit_below_fixed(limit, fixed_count)
  }
}

// A count has to be from `least` to `size`, which is the shortlist's.
fn check_counts(fewest: Int, most: Int, least: Int, size: Int, item_count: Size) fails Problem {
  if fewest > most { fail :empty_range(fewest, most) }

  // No count suits an empty shortlist, so there's no range to offer.
  if size == 0 { fail :shortlist_too_short(most, size) }

  // If the shortlist leaves items out, the caller may rather lengthen it than lower the count.
  if most > size and size < item_count { fail :shortlist_too_short(most, size) }
  if fewest < least { fail :impossible_count(fewest, least, size) }
  if most > size { fail :impossible_count(most, least, size) }
}

// Returns the items that a search takes before any greedy pick, in order.
fn opening_items(options: Options, item_count: Size) -> List<Int> {
  proved require are_different_items(options.fixed, item_count)
  proved require are_different_items(options.start, item_count)
  claim result == options.opening() and are_different_items(result, item_count)
  claim options.fixed.size <= result.size <= options.fixed.size + options.start.size
  claim every slot, item in options.fixed { result[slot] == item }

  options.fixed + options.start.filter(item => not options.fixed.has(item))
}

// A search can't begin from an item that may not represent. One that no count reaches does no harm.
fn check_opening(opening: [Int], most: Size, eligible: [Int]) fails Problem {
  claim succeeds == every at, item in opening { at >= most or eligible.has(item) }

  for item in opening.first_items(most) {
    if not eligible.has(item) { fail :start_not_candidate(item) }
  }
}
