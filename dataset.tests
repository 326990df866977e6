import ./model { World }
import ./test/support { gap }

// The other modules' tests make their datasets with these two.
pub fn dataset_of(given: World) -> Dataset {
  items = given.items()
  measure(items, given.weights, (from, to) => given.rows[from][to], false, given.shortlist())
}

// By default, each point weighs 1 and is on the shortlist.
pub fn line(points: [Int], weights: List<Int>? = none, shortlist: List<Int>? = none) -> Dataset {
  listed = shortlist else List.filled_by(points.size, item => item)
  measure(points, weights else points.map(_ => 1), gap, false, listed)
}

// Going up costs twice as much as coming down.
fn climb(from: Int, to: Int) -> Int {
  if to > from { 2 * (to - from) } else { from - to }
}

fn measure_all<E>(
  items: [Int],
  weights: [Int],
  distance: fn(Int, Int) -> Int fails E,
  is_symmetric: Bool = false,
) -> Dataset fails Problem | E {
  measure(items, weights, distance, is_symmetric, List.filled_by(items.size, item => item))
}

test "a column holds the distances to one center" {
  dataset = measure_all([0, 1, 5], [1, 0, 3], climb)
  expect dataset.to == [[0, 1, 5], [2, 0, 4], [10, 8, 0]]
  expect dataset.weights == [1, 0, 3] and dataset.size() == 3
}

test "only the shortlisted items have columns" {
  dataset = measure([0, 1, 5], [1, 0, 3], climb, false, [0, 2])
  expect dataset.to == [[0, 1, 5], [], [10, 8, 0]]
  expect dataset.shortlist() == [0, 2] and dataset.size() == 3
}

test "bad weights are refused" {
  expect measure_all(List<Int>(), [], gap) fails Problem.no_weight
  expect measure_all([1, 2], [1], gap) fails Problem.wrong_weight_count(1, 2)
  expect measure_all([1, 2], [1, 1, 1], gap) fails Problem.wrong_weight_count(3, 2)
  expect measure_all([1, 2], [5, -1], gap) fails Problem.negative_weight(1)
  expect measure_all([1, 2], [0, 0], gap) fails Problem.no_weight
  expect measure_all([1, 2], [Int.max_value(), 1], gap) fails Problem.weights_too_large
}

test "bad distances are refused" {
  expect measure_all([1, 2], [1, 1], (a, b) => b - a) fails Problem.negative_distance(1, 0)
  expect measure_all([0, 2], [1, 1], (a, b) => a + b) fails Problem.distance_to_itself(1)
}

test "a distance is refused just when the total weight times it would overflow" {
  limit = Int.max_value() / 5
  expect measure_all([0, limit], [2, 3], gap) succeeds
  expect measure_all([0, limit + 1], [2, 3], gap) fails Problem.distance_too_long(1, 0, limit)
}

data NoRoute {}

test "the caller's own failure is passed on" {
  expect measure_all([1, 2], [1, 1], (a, b) => if a == b {
    0
  } else {
    fail NoRoute {}
  }) fails NoRoute {}
}

// The table grows as the square of this.
type Points = List<u8> where it.size <= 200

test "a symmetric distance gives the same table from half the calls" (points: Points) {
  items = [0] + points.map(point => Int(point))
  weights = items.map(_ => 1)
  var calls = 0
  halved = measure_all(items, weights, (a, b) => {
    calls += 1
    gap(a, b)
  }, is_symmetric: true)

  expect halved.to == measure_all(items, weights, gap).to
  expect calls == items.size * (items.size + 1) / 2
}
