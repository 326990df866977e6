# medoids
Groups any items around representatives that are drawn from the items themselves (k-medoids). It's for things that have no meaningful average, such as sentences, routes and configurations. You give it the items, a whole-number distance and a range of group counts. It returns the groups for each count, and recommends one count by its silhouette score.

Add this folder to your program with `stet add DIR local/medoids`, and then:

```stet
import local/medoids

fn main() {
  minutes = [12, 58, 15, 240, 61, 14, 55, 251, 236]
  survey = medoids.cluster(minutes, 2, 5, (a, b) => (a - b).abs())  // Try 2 to 5 groups.
  for group in survey.best.groups {
    members = group.members.map(member => minutes[member])
    Console.print("{minutes[group.representative]} stands for {members}")
  }
}
```
```text
58 stands for [58, 61, 55]
240 stands for [240, 251, 236]
14 stands for [12, 15, 14]
```

demo/main.stet is a longer example, which sorts sentences into topics, with weights and a fixed representative.

## The call
`cluster(items, fewest, most, distance, options)` tries each count from `fewest` to `most`, including both. Options and results name an item by its position in `items`. The same input always gives the same answer.

`distance(item, representative)` can't be negative, and has to be 0 from an item to itself. It needn't be symmetric, or obey the triangle inequality. It's called once from each item to each item on the shortlist, which by default has them all, however many counts are tried. If it fails, `cluster` passes its failure on.

The options can be left out, or given as in `medoids.Options { fixed: [0], max_swaps: 100 }`.

| Option | What it does |
|-|-|
| `weights` | Says how much each item counts, as a whole number. The default is 1 each. An item of weight 0 is still grouped, and may represent others. |
| `fixed` | Lists items that have to be representatives. They count toward the number of groups, and their groups come first, in this order. |
| `max_swaps` | Limits the swaps for each count. By default they go on until none helps. |
| `is_symmetric` | Promises that a distance is the same both ways, so two shortlisted items are measured in just one direction. With every item shortlisted, that halves the calls of `distance`. The promise isn't checked. |
| `weights_are_copies` | Scores an item of weight w as one of w copies, as described below. It's false by default. |
| `candidates` | Lists the items that may represent, in any order. A fixed item always may. By default every item may. |
| `max_candidates` | Limits the shortlist, including the fixed items. If more than that may represent, it has exactly that many: the fixed items, then those of `start`, and then the package's own picks. By default it takes them all. |
| `start` | Lists items to begin the search from, such as an earlier result's representatives. It's empty by default. |

The result's `tried` has a `Clustering` for each count, in rising order. Its `best` is the one with the fewest groups whose `silhouette` is at most 1e-12 below the highest, so that rounding alone doesn't get you more groups. Its `shortlist` lists the items that the representatives were chosen from, in rising order.

| In a `Clustering` | What it is |
|-|-|
| `groups` | Each group's `representative` and `members`. `representatives()` lists just the former. |
| `group_of` | For each item, the position of its group. One that's equally near to several representatives is in the earliest of their groups, unless it's a representative itself. |
| `total_distance` | The sum of each item's weight times its distance to its representative. |
| `item_silhouettes`, `silhouette` | Each item's score, and their mean by weight. |
| `starting_total`, `swaps` | The total before any swap, and each swap's `removed`, `added` and new `total_distance`. |
| `converged` | Whether no single permitted swap would lower the total. A swap can only bring in a shortlisted item. Several at once still might, so this needn't be the best of all groupings. |

An item's silhouette is `(away - home) / max(away, home)`. `home` is its mean distance to the other items of its group, and `away` is its lowest mean distance to another group, both by weight. It's near 1 for an item that fits well, and below 0 for one that's closer on average to another group. It's 0 if no other group has weight, so a count of 1 always scores 0. By default it's also 0 if nothing else in its own group has weight.

Bad input fails with a `medoids.Problem`, which says what's wrong and where (problem.stet lists them). A range is refused if it goes below 1 or the number of fixed items, or above the shortlist's size. So is a `max_candidates` that's too low for the fixed items, an entry of `candidates` or `start` that isn't an item or is listed twice, and a measured distance that would overflow an Int when multiplied by the total weight, so give an unreachable pair a large number, and not `Int.max_value()`.

## Regrouping a collection that has grown
A fresh search may choose quite different representatives after a few items are added. Give the earlier ones as `start`, and one is replaced only if that lowers the total.

```stet
import local/medoids

fn gap(a: Int, b: Int) -> Int { (a - b).abs() }

fn main() {
  var minutes: List<Int> = [12, 58, 15, 240, 61, 14, 55, 251, 236]
  before = medoids.cluster(minutes, 3, 3, gap).best
  Console.print("before: {before.representatives().map(item => minutes[item])}")

  // New items go at the end, so that the old ones keep their positions.
  minutes.extend([13, 60, 255, 258, 262])
  options = medoids.Options { start: before.representatives() }
  after = medoids.cluster(minutes, 3, 3, gap, options).best
  Console.print("after: {after.representatives().map(item => minutes[item])}")
  Console.print("total: from {after.starting_total} to {after.total_distance}")
}
```
```text
before: [58, 240, 14]
after: [58, 255, 14]
total: from 82 to 60
```

Without `start`, it would also have replaced 58 with 60, which is no better. Over 200 trials of adding 6 points to 300 scattered ones, 1.5 of the 10 representatives changed on average with `start`, and 5.1 without. The totals were 0.02% apart.

Each count's search begins from these, until there are enough:
1. The fixed items.
2. The items of `start` that aren't fixed, in the order given.
3. Greedy picks, given those already taken.

So `start` may be shorter or longer than a count. The groups come in that order, and an item that's swapped in takes the place of the one that it replaces. `starting_total` is the total for those that it began from, and it never ends higher. If you give a converged clustering's representatives back, with the same items, count and other options, you get them again in the same order, with the same members, total and scores, and no swaps, apart from the exception below.

- **With `candidates`,** the call is refused if a search would begin from an item that's neither a candidate nor fixed. Take that item out of `start`, or add it to `candidates`.
- **With `max_candidates`,** the shortlist takes the fixed items, then the other items of `start` that may represent, in the order given, and then the picks that would be made without `start`, in the order made, until it's full. So a long `start` crowds out picks, and one that's as long as the limit leaves room for none.
- **New items and `max_candidates`.** Without `candidates`, items at the end change no pick unless they're picked themselves. Adding 1 point to 2,000 scattered ones, with a limit of 200, changed 0.1 of the 10 representatives on average, and adding 20 changed 0.6. With no limit it was 0.2 and 1.5. A new item that's picked early shifts later picks, so one that was far off changed 1.1, and one that was the heaviest changed 2.3.
- **The exception.** A result that's given back may change if the earlier call's `start` changed its shortlist, and has an item that isn't given back. That frees a place for another pick, which may be swapped in, or shift the scores.

## Large collections
Distances are only measured to the shortlist, so time and memory grow as the items times its size. Set `max_candidates` to make a large collection fit, or `candidates` if only some items may represent, such as approved replies or depot sites. They also work together.

```stet
import local/medoids

fn main() {
  // Five clumps of 40,000 numbers, and a far-off one of 20.
  var numbers = List.filled_by(200_000, at => at % 5 * 10_000_000 + at / 5)
  for at in 0..20 { numbers.push(10_000_000_000 + at) }

  options = medoids.Options { max_candidates: 200 }
  survey = medoids.cluster(numbers, 2, 8, (a, b) => (a - b).abs(), options)
  Console.print("sizes: {survey.best.groups.map(group => group.members.size)}")
  Console.print("total: {survey.best.total_distance.with_commas()}")
}
```
```text
sizes: [40000, 40000, 40000, 40000, 40000, 20]
total: 2,000,444,632
```

That took 4 s and 380 MB, where measuring every pair would need 320 GB. The total is 0.02% above the lowest possible.

**How it's picked.** The fixed items come first, and the rest are added one at a time. A candidate's pull is its weight times its distance to the nearest item picked so far. The picks take turns: one is the candidate that pulls hardest, which catches heavy items and far-off groups, and the next is drawn in proportion to pull, so that outliers don't crowd out ordinary items. An item that can't be picked lends its weight to the candidates that have the same nearest pick. The draws have a fixed seed, and each item's luck in them depends only on its position, so items that are added at the end disturb few of the others. Picking uses only the distances that the search needs anyway. One shortlist serves every count.

**What's lost.** Every item is still with a nearest representative, and the totals are the true ones over all your items. But:
- **Totals may be higher,** since the best representative may be off the shortlist, even when the search has converged.
- **Scores are estimates,** so `best` may be another count. In `home` and `away`, the distance to an item is taken as that to its stand-in. A shortlisted item stands in for itself. For any other, it's the nearest shortlisted item in its own group, and the earliest on a tie.

**How to choose its size.** Start with 20 times the most groups that you'll try, and double it until the total and `best` stop changing by enough to matter. Each shortlisted item costs one call of `distance` and 8 bytes for every item. Allow more if you have many outliers or heavy items, since they take up places. These are for 20,000 scattered points in 10 groups:

| Shortlist | Rise in the total | Silhouette | Time | Memory |
|-:|-:|-:|-:|-:|
| 10 | 33% | 0.362 | 0.01 s | 14 MB |
| 50 | 4.0% | 0.350 | 0.06 s | 14 MB |
| 200 | 1.5% | 0.345 | 0.15 s | 36 MB |
| 1,000 | 0.5% | 0.350 | 0.8 s | 160 MB |
| All | | 0.350 | 10 s | 3.2 GB |

## When weights count copies
With `weights_are_copies`, an item of weight w is scored as one of w copies, which are all in its group. They're 0 apart if it's shortlisted, and otherwise as far apart as it is from its stand-in. So `home` is a copy's weighted sum of distances to the rest of its group, divided by the group's whole weight less 1. If that whole weight is 1, the item scores 0. An item of weight 0 scores the same either way. The option changes only the scores and which count is `best`.

- **Turn it on if your weights count merged duplicates, and a much repeated item may be a topic by itself.** By default such an item scores 0 when it's alone, so `best` tends to lump it in with another topic. The numbers 0, 100 and 200, each of weight 50, are recommended 3 groups with the option, and 2 without.
- **Leave it off if your weights are long-tailed, or only say how much each item matters.** With it, any item that weighs 2 or more can score 1 just for being alone, so a few heavy ones can get you too many groups. The weights' sizes matter too, so multiplying them all may change the scores and `best`. Without it, only their ratios do.

## Time and memory
It picks greedily any starting representatives that you don't give, and then swaps them as FasterPAM does. Each item's nearest and second-nearest representative are tracked, so one pass over the items prices a candidate against every representative. With 64 groups or more, the nearest two in each 64 are tracked too, so a swap is cheap even if it takes away one of every item's two. That adds at most a sixteenth to the memory for distances.

Each item's distance to each shortlisted item is kept in memory, at 8 bytes, so 100,000 items would need 80 GB if all were shortlisted. No call is refused for its size, and the program ends if memory runs out. bench/main.stet measured these on one core, with scattered points and a cheap distance:

| Items | Shortlist | Counts | Time | Memory |
|-:|-:|-|-:|-:|
| 1,000 | All | 2 to 10 | 0.1 s | 13 MB |
| 5,000 | All | 2 to 10 | 2 s | 200 MB |
| 5,000 | All | 100 | 0.8 s | 200 MB |
| 20,000 | All | 2 to 10 | 43 s | 3.2 GB |
| 20,000 | 200 | 2 to 10 | 0.6 s | 40 MB |
| 100,000 | 200 | 2 to 10 | 3 s | 200 MB |
| 100,000 | 1,000 | 2 to 10 | 13 s | 840 MB |
| 1,000,000 | 200 | 2 to 10 | 36 s | 2 GB |

Other data can take several times as long, such as points on a line with rising weights. Regrouping costs a little for each swap, so it can take longer than starting afresh. When all routes go through a hub, and 5,000 items grow to 10,000 in 2,000 groups, it takes 4 s against 1.2 s. Each count has a search of its own, so a wide range is slow: 1,500 items take 39 s for every count from 1 to 1,500.

## What's proved
`cluster` accepts good input: counts, options and weights as described above, and a good distance to every item that may represent. It refuses bad counts, options or weights, and if a reason says what range the count must be in, that's the true range and isn't empty. It never returns a result if a distance to its shortlist is bad or fails. With `is_symmetric`, two shortlisted items are checked in just one direction. No input makes the package's own code overflow or panic, and the call always ends if your `distance` does.

The shortlist has every fixed item, and only items that may represent. It has all of those if they fit. Otherwise it has exactly `max_candidates` items, and the items of `start` that may represent get their places next, in order.

A result has one clustering for each count, and in each of them:
- Every item is in exactly one group, and no other representative is nearer to it than its own. If it isn't a representative, none of an earlier group is as near.
- The representatives are different items of the shortlist, and each is in its own group.
- Every fixed item is a representative, their groups come first, and no swap removed one.
- The search began from the fixed items, then the others of `start`, and then greedy picks. Each pick is the shortlisted item that gave the lowest total, and the earliest on a tie. The groups keep that order.
- `starting_total` is the total that it began from, and `total_distance` is no higher.
- The totals are the true ones for your distances and weights, over all the items.
- Each swap lowered the total, by putting another shortlisted item in the place of a representative that isn't fixed.
- There are at most `max_swaps` swaps, whether or not it converged.
- `converged` is true exactly when no single swap of that kind would lower the total. Only `max_swaps` can make it false.
- Each item's silhouette is the formula above, by the stand-ins above, with or without `weights_are_copies`, and `silhouette` is their mean by weight. All of them are numbers from -1 to 1, and never NaN.

`best` is one of those tried. Its `silhouette` is at most 1e-12 below the highest, and each with fewer groups is further below than that. `representatives()` lists the groups' representatives, in their order.

If you give a converged clustering back as `start`, with the same items, count and other options, you get the same representatives in the same order, the same members and total, and no swaps. With `max_candidates`, that depends on the second shortlist having no item that the first lacked, which is only tested, and can fail in the exception above. That the scores are the same is only tested too. The rule is for that one count: if you try a range, the other counts may come out differently, and `best` may become one of them.

The rules are in rules.stet and silhouette_rules.stet. Their proofs stop here:
- They don't say how well the shortlist is picked, how near a total is to the lowest possible, or how long a call takes.
- They're proved for any table of distances (proved.stet), so they take it that your `distance` gives the same answer each time for the same pair.
- They trust `is_symmetric`. If that promise is false, they hold only as if each distance that was measured were the same both ways. So the groups and totals can be wrong, and a result that's given back can change.
- They don't cover a panic in your `distance`, or running out of memory.
- The silhouettes' formulas are worked out in F64. How far rounding takes them from the exact values isn't proved. A score within about 1e-16 of 0 can have the wrong sign.

## What's only tested
- `distance` is called once from each item to each shortlisted one, and never to any other, so a bad distance to a candidate that wasn't picked causes no refusal. With `is_symmetric`, two shortlisted items are measured in just one direction. It isn't called if the counts, options or weights are bad, or again after it has failed.
- Picking catches a heavy item and a small, far-off group, in lists of up to 200,020 items. If a heavy item isn't a candidate, picking can miss the candidate that's nearest to it. The shortlist doesn't depend on the counts, the order of `candidates` or `fixed`, `max_swaps`, `weights_are_copies` or the scale of the weights.
- A shortlist that holds every item gives the same result as asking for none.
- Without `candidates`, items at the end that aren't picked change none of the picks. Adding 1 or 20 scattered points to 2,000 replaces at most 1 or 2 of 10 representatives on average, with a limit of 200.
- The places that `start` leaves go to the picks that would be made without it, in the order made.
- A refusal has the right `Problem`, or your `distance`'s own failure.
- The silhouettes are within 1e-12 of the textbook's. They're compared with a slow, plain version, on generated problems of up to 12 items with ties, small and zero weights, and one-way distances.
- With `weights_are_copies`, an item that has weight scores within 1e-12 of what its copies do when they're written out with the same groups and stand-ins.
- That option changes no count's groups, totals, swaps or `converged`, and no score of an item of weight 0.
- Without that option, multiplying every weight by the same number changes no score or recommendation, unless the totals get too large and the call is refused.
- A count's clustering doesn't depend on the other counts, and `max_swaps` only cuts the same swaps short.
- Items take about as long whether they come in rising, falling or shuffled order.
- Swaps from a poor `start` are cheap for five shapes of data, and regrouping those routes through a hub takes at most ten times as long as starting afresh.

Many sums and indexes still have a check at run time, though it's proved that none can fail. Because of them, a file that says `must not panic` can't call `cluster`. Write `claim never panics` on the function that calls it instead.
