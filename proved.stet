// This file is only here for its proofs, and the package's users can't import it.
//
// A function that takes a closure is proved for the closures that it's given. Any distance between
// a list's items can be written out as a table, so this gives `cluster` an arbitrary table.

import ./dataset { Dataset }
import ./medoids { Options, Survey, cluster }

// `rows[from][to]` is a distance. These claims say what mustn't happen to a caller in terms of that
// table alone, and use none of the definitions that the package's own claims do.
pub fn cluster_table(rows: [List<Int>], fewest: Int, most: Int, options: Options) -> Survey {
  require every row in rows { row.size == rows.size }
  require not options.is_symmetric or every from in 0..rows.size {
    every to in 0..rows.size { rows[from][to] == rows[to][from] }
  }

  // No count is left out, or gets the wrong number of representatives.
  claim if succeeds {
    result.tried.size == most - fewest + 1
      and every at, one in result.tried { one.representatives().size == fewest + at }
  }

  // No item is left out, or would be nearer to another group's representative.
  claim if succeeds {
    every one in result.tried {
      one.group_of.size == rows.size and every item, home in one.group_of {
        every other in one.groups {
          rows[item][one.groups[home].representative] <= rows[item][other.representative]
        }
      }
    }
  }

  // No item but a representative is in a later group than it could be.
  claim if succeeds {
    every one in result.tried {
      every item, home in one.group_of {
        item == one.groups[home].representative or every earlier in 0..home {
          rows[item][one.groups[home].representative]
            < rows[item][one.groups[earlier].representative]
        }
      }
    }
  }

  // Nothing represents that's off the shortlist, or that the caller didn't approve.
  claim if succeeds {
    every one in result.tried {
      every group in one.groups { result.shortlist.has(group.representative) }
    }
  }

  claim if succeeds and options.candidates is some(approved) {
    every item in result.shortlist { approved.has(item) or options.fixed.has(item) }
  }

  // A caller who asks for no shortlist has no item passed over.
  claim if succeeds and options.candidates is none and options.max_candidates is none {
    every item in 0..rows.size { result.shortlist.has(item) }
  }

  // No fixed item loses its group.
  claim if succeeds {
    every one in result.tried {
      every slot, item in options.fixed {
        one.groups[slot].representative == item and one.group_of[item] == slot
      }
    }
  }

  // No fixed item is swapped out, even for a while.
  claim if succeeds {
    every one in result.tried {
      every swap in one.swaps { not options.fixed.has(swap.removed) }
    }
  }

  // A limit is never passed, whether or not the search converged.
  claim if succeeds and options.max_swaps is some(limit) {
    every one in result.tried { one.swaps.size <= limit }
  }

  claim if succeeds and options.max_candidates is some(limit) { result.shortlist.size <= limit }

  // No search ends worse than it began.
  claim if succeeds {
    every one in result.tried { one.total_distance <= one.starting_total }
  }

  // No representative that the caller gave is lost or moved without a swap.
  claim if succeeds and options.fixed.is_empty() {
    every one in result.tried {
      if one.swaps.is_empty() {
        every slot, group in one.groups {
          slot >= options.start.size or group.representative == options.start[slot]
        }
      }
    }
  }

  // A caller who sets no limit never gets an unfinished search.
  claim if succeeds and options.max_swaps is none {
    every one in result.tried { one.converged }
  }

  prove if options.fixed.is_empty() {
    options.fixed + options.start.filter(item => not options.fixed.has(item)) == options.start
  }

  items = List.filled_by(rows.size, item => item)
  found = cluster(items, fewest, most, (from, to) => rows[from][to], options)
  prove every measured: Dataset {
    if measured.has_distances(items, (from, to) => rows[from][to], options.is_symmetric) {
      every to in 0..rows.size {
        if measured.is_listed(to) {
          every from in 0..rows.size { measured.distance(from, to) == rows[from][to] }
        }
      }
    }
  }

  found
}

data NoRoute {}

spec fn are_items(listed: [Int], size: Int) -> Bool {
  listed.all_distinct(item => item) and every item in listed { 0 <= item < size }
}

// Whether the sites are different items, and every item has an everyday distance to each of them.
spec fn are_reachable(sites: [Int], rows: [List<Int?>]) -> Bool {
  sites.all_distinct(site => site) and every site in sites {
    0 <= site < rows.size and every from, row in rows {
      site < row.size
        and row[site] is some(length)
        and 0 <= length <= 1_000_000_000_000
        and (from != site or length == 0)
    }
  }
}

// Here a distance fails where the table has none, and a promise of symmetry may be false.
pub fn cluster_with_gaps(rows: [List<Int?>], fewest: Int, most: Int, options: Options) -> Survey {
  require every row in rows { row.size == rows.size }

  // No input makes it crash. This can't be claimed of `cluster`, since a caller's `distance` might.
  claim never panics

  // No answer rests on a distance that failed, or that makes no sense.
  claim if succeeds and not options.is_symmetric {
    every from, row in rows {
      every to in result.shortlist {
        row[to] is some(length) and length >= 0 and (from != to or length == 0)
      }
    }
  }

  // No score is a NaN or out of range, and none clearly beats the recommended count's.
  claim if succeeds {
    every one in result.tried {
      -1.0 <= one.silhouette <= 1.0
        and -1.0 <= result.best.silhouette <= 1.0
        and one.silhouette - result.best.silhouette <= 1e-12
        and every item in 0..rows.size { -1.0 <= one.item_silhouettes[item] <= 1.0 }
    }
  }

  // Rounding alone never gets a caller more groups: each smaller count is clearly beaten.
  claim if succeeds {
    every fewer in result.tried {
      if fewer.groups.size < result.best.groups.size {
        any other in result.tried { other.silhouette - fewer.silhouette > 1e-12 }
      }
    }
  }

  // An everyday call is never refused. It may have a start of any different items, and a limit on
  // the shortlist that leaves room for its groups.
  spec is_everyday = 1 <= fewest <= most <= rows.size <= 1_000_000 and every from, row in rows {
    every to, entry in row {
      entry is some(length) and 0 <= length <= 1_000_000_000_000 and (from != to or length == 0)
    }
  }

  claim if is_everyday
      and most <= (options.max_candidates else most)
      and are_items(options.start, rows.size) {
    if options == (Options { start: options.start, max_candidates: options.max_candidates }) {
      succeeds
    }
  }

  // A caller who lists sites needs no distance to anything else.
  claim if options.candidates is some(sites) and options == (Options { candidates: sites }) {
    if 1 <= fewest <= most <= sites.size and rows.size <= 1_000_000 and are_reachable(sites, rows) {
      succeeds
    }
  }

  items = List.filled_by(rows.size, item => item)
  cluster(items, fewest, most, (from, to) => {
    if not (0 <= from < rows.size and 0 <= to < rows[from].size) { fail NoRoute {} }
    rows[from][to] else fail NoRoute {}
  }, options)
}
