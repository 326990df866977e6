fn message(problem: Problem) -> Text { "{problem}" }

test message {
  :no_items                   => "there are no items to group"
  :no_such_item(9)            => "item 9 can't be fixed, since there's no such item"
  :fixed_twice(1)             => "item 1 is fixed twice"
  :no_such_candidate(7)       => "item 7 can't be a candidate, since there's no such item"
  :candidate_twice(3)         => "item 3 is listed twice as a candidate"
  :no_such_start(-1)          => "item -1 can't be in start, since there's no such item"
  :start_twice(2)             => "item 2 is listed twice in start"
  :start_not_candidate(5)     => "the search can't begin from item 5, since it isn't a candidate"
  :limit_below_fixed(2, 3)    => "max_candidates is 2, and can't be below the number of fixed items, 3"
  :empty_range(3, 2)          => "there's no number of groups from 3 to 2"
  :impossible_count(8, 2, 5)  => "the number of groups can't be 8, and must be from 2 to 5"
  :shortlist_too_short(4, 3)  => "the number of groups can't be 4, since the shortlist's size would be 3"
  :negative_max_swaps         => "max_swaps is negative"
  :wrong_weight_count(1, 2)   => "the number of weights is 1, and must be 2"
  :negative_weight(4)         => "item 4 has a negative weight"
  :no_weight                  => "every weight is 0"
  :weights_too_large          => "the weights add up to more than an Int can hold"
  :negative_distance(1, 0)    => "the distance from item 1 to item 0 is negative"
  :distance_to_itself(3)      => "the distance from item 3 to itself isn't 0"
  :distance_too_long(1, 0, 7) => "the distance from item 1 to item 0 is over 7, so a total could overflow"
}
