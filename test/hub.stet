// Regroups 10,000 items in 2,000 groups through the built package, when every route goes through a
// hub.

import medoids { Clustering, Options }
import ./support { Wrong, insist }

data Spoke { id: Int, length: Int }

fn via_hub(a: Spoke, b: Spoke) -> Int {
  if a.id == b.id { 0 } else { a.length + b.length }
}

fn timed(items: [Spoke], options: Options) -> (Clustering, Duration) {
  began = Clock.monotonic()
  found = medoids.cluster(items, 2000, 2000, via_hub, options).best
  (found, Clock.monotonic() - began)
}

fn main() {
  items = List.filled_by(10_000, id => Spoke { id, length: 1 + 7919 * id % 100_003 })
  (before, _) = timed(items[..5000], Options {})
  options = Options { start: before.representatives() }

  // Other work on the machine can only add time, so one run of three has to be quick enough.
  var times = List<(Duration, Duration)>()
  for _ in 0..3 {
    (_, afresh) = timed(items, Options {})
    (found, regrouping) = timed(items, options)
    insist(found.converged and found.total_distance == 320_047_772, "the total")
    insist(found.swaps.size == 1371, "the number of swaps")

    if regrouping <= afresh * 10 { return }
    times.push((regrouping, afresh))
  }

  fail Wrong { what: "regrouping and starting afresh took {times}" }
}
