import ./dataset { line }
import ./test/support { gap }

fn picks(points: [Int], weights: [Int], eligible: [Int], size: Int) -> List<Int> {
  var measured = line(points, weights, shortlist: [])
  extend(edit measured, [], eligible, size, points, gap, false)
  measured.shortlist()
}

test "a heavy item and a far-off one are caught, wherever they are" {
  (heavy, far) = each((0, 499), (499, 0), (250, 251), (77, 400))
  everyone = List.filled_by(500, at => at)
  points = everyone.map(at => if at == far { 5000 } else { at })
  weights = everyone.map(at => if at == heavy { 100 } else { 1 })
  found = picks(points, weights, everyone, 3)
  expect found.has(heavy) and found.has(far)
}

test "outliers don't crowd out the ordinary items" {
  points = List.filled_by(5020, at => if at < 20 { at * 1000 } else { 30_000 + at % 500 })
  found = picks(points, points.map(_ => 1), List.filled_by(5020, at => at), 12)
  expect found.count(item => item >= 20) >= 4
}

test "sites with no weight are picked near the customers" {
  customer = each(3, 377, 990)
  sites = List.filled_by(1000, at => at)
  found = picks(sites + [customer], sites.map(_ => 0) + [5], sites, 40)
  expect found.has(customer)
}

test "identical items still fill the shortlist" {
  expect picks([7, 7, 7, 7], [0, 0, 1, 0], [0, 1, 2, 3], 3) == [0, 1, 2]
}

test "each draw is in proportion to pull, whoever won the last" {
  // A row has the second draws that followed one result of the first.
  var wins = List.filled(3, List.filled(4, 0))
  for seed in 0..20_000 {
    var laps = draw_laps(4, seed), left: List<Int> = [0, 1, 2, 3]
    first = left.remove(race(edit laps, left, [1.0, 3.0, 4.0, 0.0]) else panic("some pull"))
    second = left[race(edit laps, left, [5.0, 2.0, 1.0]) else panic("they all pull")]
    wins[first][second] += 1
  }

  // The chances are in 64ths, of which 1 is about 312 wins.
  chances = [[0, 5, 2, 1], [15, 0, 6, 3], [20, 8, 0, 4]]
  for first, row in wins {
    for second, count in row {
      expect gap(count, chances[first][second] * 20_000 / 64) < 150
    }
  }
}
