// Why a call was refused. An item is named by its position in the caller's list.
pub type Problem =
  | no_items
  | no_such_item(item: Int)
  | fixed_twice(item: Int)
  | no_such_candidate(item: Int)
  | candidate_twice(item: Int)
  | no_such_start(item: Int)
  | start_twice(item: Int)
  | start_not_candidate(item: Int)
  | limit_below_fixed(limit: Int, fixed_count: Int)
  | empty_range(fewest: Int, most: Int)
  | impossible_count(count: Int, least: Int, greatest: Int)
  | shortlist_too_short(count: Int, size: Int)
  | negative_max_swaps
  | wrong_weight_count(given: Int, needed: Int)
  | negative_weight(item: Int)
  | no_weight
  | weights_too_large
  | negative_distance(from: Int, to: Int)
  | distance_to_itself(item: Int)
  | distance_too_long(from: Int, to: Int, limit: Int)

Problem is Shown {
  fn text(self) -> Text {
    match self {
      :no_items => "there are no items to group"
      :no_such_item(item) => "item {item} can't be fixed, since there's no such item"
      :fixed_twice(item) => "item {item} is fixed twice"
      :no_such_candidate(item) => "item {item} can't be a candidate, since there's no such item"
      :candidate_twice(item) => "item {item} is listed twice as a candidate"
      :no_such_start(item) => "item {item} can't be in start, since there's no such item"
      :start_twice(item) => "item {item} is listed twice in start"
      :start_not_candidate(item) =>
        "the search can't begin from item {item}, since it isn't a candidate"
      :limit_below_fixed(limit, fixed_count) =>
        "max_candidates is {limit}, and can't be below the number of fixed items, {fixed_count}"
      :empty_range(fewest, most) => "there's no number of groups from {fewest} to {most}"
      :impossible_count(count, least, greatest) =>
        "the number of groups can't be {count}, and must be from {least} to {greatest}"
      :shortlist_too_short(count, size) =>
        "the number of groups can't be {count}, since the shortlist's size would be {size}"
      :negative_max_swaps => "max_swaps is negative"
      :wrong_weight_count(given, needed) => "the number of weights is {given}, and must be {needed}"
      :negative_weight(item) => "item {item} has a negative weight"
      :no_weight => "every weight is 0"
      :weights_too_large => "the weights add up to more than an Int can hold"
      :negative_distance(from, to) => "the distance from item {from} to item {to} is negative"
      :distance_to_itself(item) => "the distance from item {item} to itself isn't 0"
      :distance_too_long(from, to, limit) =>
        "the distance from item {from} to item {to} is over {limit}, so a total could overflow"
    }
  }
}
