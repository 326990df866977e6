# medoids
This package groups any items around representatives that are drawn from the items themselves, a method known as k-medoids. It's for things that have no meaningful average, such as sentences, routes and configurations. You give it the items, a whole-number distance and a range of group counts. It returns the groups for each count, and recommends one count.

To try it, run `stet add DIR local/medoids` in your own project, where DIR is this folder. Then put this in src/main.stet, and run `stet run src/main.stet`.

```stet
import local/medoids

fn main() {
  minutes = [12, 58, 15, 240, 61, 14, 55, 251, 236]
  survey = medoids.cluster(minutes, 2, 5, (a, b) => (a - b).abs())  // Try 2 to 5 groups.
  for group in survey.best.groups {
    members = group.members.map(member => minutes[member])
    Console.print("{minutes[group.representative]} stands for {members}")
  }
}
```
```text
58 stands for [58, 61, 55]
240 stands for [240, 251, 236]
14 stands for [12, 15, 14]
```

For a longer example, run `stet run demo/main.stet` in this folder. It sorts sentences into topics, with weights and a fixed representative.

## The call
`cluster(items, fewest, most, distance, options)` tries each count from `fewest` to `most`, including both. Options and results name an item by its position in `items`. The same input always gives the same answer.

`distance(item, representative)` can't be negative, and has to be 0 from an item to itself. It needn't be symmetric, or obey the triangle inequality.

The representatives are chosen from a *shortlist*, which by default has every item. The search for each count begins from the fixed items, then the other items of `start` in the order given, and then greedy picks, until it has enough. It then makes *swaps* for as long as one lowers the total distance. A swap puts another shortlisted item in the place of a representative that isn't fixed. The groups come in the order that the search began with, and an item that's swapped in takes the position of the one that it replaces.

The options can be left out, or given as in `medoids.Options { fixed: [0], max_swaps: 100 }`.

| Option | What it does |
|-|-|
| `weights` | Says how much each item counts, as a whole number that isn't negative. The default is 1 each. An item of weight 0 is still grouped, and may represent others. |
| `weights_are_copies` | Scores an item of weight w as one of w copies. It's false by default. |
| `fixed` | Lists items that have to be representatives. They count toward the number of groups. |
| `start` | Lists items to begin the search from. It may be shorter or longer than a count, and is empty by default. |
| `max_swaps` | Limits the swaps for each count. By default there's no limit. |
| `candidates` | Lists the items that may represent, in any order. A fixed item always may. By default every item may. |
| `max_candidates` | Limits the size of the shortlist, including the fixed items. By default it has every item that may represent. |
| `is_symmetric` | Promises that a distance is the same both ways, so that two shortlisted items are measured in just one direction. With every item shortlisted, that halves the calls of `distance`. The promise isn't checked. |

The result's `tried` has a `Clustering` for each count, in rising order, and its `best` is the one that's recommended. Its `shortlist` lists the shortlisted items, in rising order.

| In a `Clustering` | What it is |
|-|-|
| `groups` | Each group's `representative`, and its `members` in rising order. `representatives()` lists just the former. |
| `group_of` | For each item, the position of its group. |
| `total_distance` | The sum of each item's weight times its distance to its representative. |
| `item_silhouettes`, `silhouette` | Each item's score, and their mean by weight. |
| `starting_total`, `swaps` | The total before any swap, and each swap's `removed`, `added` and new `total_distance`. |
| `converged` | Whether no single swap would lower the total. Several at once still might, so this needn't be the best of all groupings. |

If your `distance` fails, `cluster` passes its failure on. Bad input fails with a `medoids.Problem`, which says what's wrong and where. problem.stet lists them all, and these are the ones that you might not expect:
- A range of counts is refused if any part of it is below 1 or the number of fixed items, or above the shortlist's size.
- An item can't be listed twice in `fixed`, `start` or `candidates`.
- A search can't begin from an item that's neither a candidate nor fixed. Take that item out of `start`, or add it to `candidates`.
- A distance is refused if it would overflow an Int when multiplied by the total weight. So give an unreachable pair a large number, and not `Int.max_value()`.

## The scores
An item's score is its silhouette, `(away - home) / max(away, home)`. `home` is its mean distance to the other items of its group, and `away` is its lowest mean distance to another group, both by weight. The score is near 1 for an item that fits well, and below 0 for one that's closer on average to another group. It's 0 if no other group has weight, so a count of 1 always scores 0. By default it's also 0 if nothing else in its own group has weight.

`best` is the clustering with the fewest groups whose `silhouette` is at most 1e-12 below the highest, so that rounding alone doesn't get you more groups.

If the shortlist leaves items out, the scores are estimates, and `best` may be another count than it would have been. The distance to an item is then taken as that to its *stand-in*. A shortlisted item stands in for itself. For any other, it's the nearest shortlisted item in its own group, and the earliest on a tie.

With `weights_are_copies`, an item's copies are all in its group, and as far apart as it is from its stand-in. So `home` is a copy's weighted sum of distances to the rest of its group, divided by the group's whole weight less 1. If that whole weight is 1, the item scores 0.
- **Turn it on if your weights count merged duplicates, and a much repeated item may be a topic by itself.** By default such an item scores 0 when it's alone, so `best` tends to lump it in with another topic. The numbers 0, 100 and 200, each of weight 50, are recommended 3 groups with the option, and 2 without.
- **Leave it off if your weights are long-tailed, or only say how much each item matters.** With it, any item that weighs 2 or more can score 1 just for being alone, so a few heavy ones can get you too many groups. Multiplying all the weights may then change the scores and `best` too.

## Regrouping a collection that has grown
A fresh search may choose quite different representatives after a few items are added. To keep most of the earlier ones, give them as `start`.

```stet
import local/medoids

fn gap(a: Int, b: Int) -> Int { (a - b).abs() }

fn main() {
  var minutes: List<Int> = [12, 58, 15, 240, 61, 14, 55, 251, 236]
  before = medoids.cluster(minutes, 3, 3, gap).best
  Console.print("before: {before.representatives().map(item => minutes[item])}")

  // New items go at the end, so that the old ones keep their positions.
  minutes.extend([13, 60, 255, 258, 262])
  options = medoids.Options { start: before.representatives() }
  after = medoids.cluster(minutes, 3, 3, gap, options).best
  Console.print("after: {after.representatives().map(item => minutes[item])}")
  Console.print("total: from {after.starting_total} to {after.total_distance}")
}
```
```text
before: [58, 240, 14]
after: [58, 255, 14]
total: from 82 to 60
```

Without `start`, it would also have replaced 58 with 60, which is no better. Over 200 trials of adding 6 points to 300 scattered ones, 1.5 of the 10 representatives changed on average with `start`, and 5.1 without. The totals were 0.02% apart. It works with a limit too: adding 1 point to 2,000, with a `max_candidates` of 200, changed 0.1 of the 10, and adding 20 changed 0.6.

## Large collections
Distances are only measured to the shortlist, so time and memory grow as the items times its size. Set `max_candidates` to make a large collection fit, or `candidates` if only some items may represent, such as approved replies or depot sites. They also work together.

```stet
import local/medoids

fn main() {
  // Five clumps of 40,000 numbers, and a far-off one of 20.
  var numbers = List.filled_by(200_000, at => at % 5 * 10_000_000 + at / 5)
  for at in 0..20 { numbers.push(10_000_000_000 + at) }

  options = medoids.Options { max_candidates: 200 }
  survey = medoids.cluster(numbers, 2, 8, (a, b) => (a - b).abs(), options)
  Console.print("sizes: {survey.best.groups.map(group => group.members.size)}")
  Console.print("total: {survey.best.total_distance.with_commas()}")
}
```
```text
sizes: [40000, 40000, 40000, 40000, 40000, 20]
total: 2,000,444,632
```

That took 4 s and 380 MB, where measuring every pair would need 320 GB. The total is 0.02% above the lowest possible.

**How the shortlist is filled.** If more items may represent than fit, it takes the fixed items, and then the other items of `start` that may represent, in the order given. The places that are left go to the package's own picks, in the order that they'd be made without `start`. So a long `start` crowds out picks. One shortlist serves every count.

A candidate's *pull* is its weight times its distance to the nearest item picked so far. The picks take turns. One is the candidate that pulls hardest, which catches heavy items and far-off groups, and the next is drawn in proportion to pull, so that outliers don't crowd out ordinary items. An item that can't be picked lends its weight to the candidates that have the same nearest pick.

**How to choose its size.** A shorter shortlist may give a higher total, since the best representative may be off it. Begin with 20 times the most groups that you'll try, and double that until the total and `best` stop changing by enough to matter, but see the first of the limits below. Allow more if you have many outliers or heavy items, since they take up places. These figures are for 20,000 scattered points in 10 groups:

| Shortlist | Rise in the total | Silhouette | Time | Memory |
|-:|-:|-:|-:|-:|
| 10 | 33% | 0.362 | 0.01 s | 14 MB |
| 50 | 4.0% | 0.350 | 0.06 s | 14 MB |
| 200 | 1.5% | 0.345 | 0.15 s | 36 MB |
| 1,000 | 0.5% | 0.350 | 0.8 s | 160 MB |
| All | | 0.350 | 10 s | 3.2 GB |

## Time and memory
Each item's distance to each shortlisted item is kept in memory, at 8 bytes. With 64 groups or more, the search needs up to a sixteenth as much again. bench/main.stet measured these on one core, with scattered points and a cheap distance:

| Items | Shortlist | Counts | Time | Memory |
|-:|-:|-|-:|-:|
| 1,000 | All | 2 to 10 | 0.1 s | 13 MB |
| 5,000 | All | 2 to 10 | 2 s | 200 MB |
| 5,000 | All | 100 | 0.8 s | 200 MB |
| 20,000 | All | 2 to 10 | 43 s | 3.2 GB |
| 20,000 | 200 | 2 to 10 | 0.6 s | 40 MB |
| 100,000 | 200 | 2 to 10 | 3 s | 200 MB |
| 100,000 | 1,000 | 2 to 10 | 13 s | 840 MB |
| 1,000,000 | 200 | 2 to 10 | 36 s | 2 GB |

Each count has a search of its own, so a wide range is slow: 1,500 items take 39 s for every count from 1 to 1,500. Regrouping costs a little for each swap, so it can take longer than starting afresh. When all routes go through a hub, and 5,000 items grow to 10,000 in 2,000 groups, it takes 4 s against 1.2 s.

## Limits
- **Doubling `max_candidates` can hide a large loss.** Picking may miss a template among its variants, or the best site for a heavy item that isn't a candidate. Those two cases have given totals of 2 and 8.8 times the totals with no limit, at every limit from 100 to 800. Putting that site in `start` mended the second.
- **Picking uses the distances from items of weight 0,** so those have to be real, though no total counts them. In one case with 200 sites, giving every distance from a site as 0 shortlisted just the first 40, and the total was 1,159,500 where 12,700 was possible.
- **An item can score 1 just for being the only shortlisted one in a larger group,** since it stands in for all the others. So heavy ones can give `best` too many groups.
- **Regrouping may replace a representative for no gain.** Each swap lowers the total, but several can end with a representative replaced by one that's only as good. If you group 13, 13 and 14 in two, add 24 and 6, and regroup, one 13 gives way to the other.
- **With `max_candidates`, a new item that's far off or heavy changes more representatives,** since it's picked early, and shifts the later picks. One far-off point among 2,000 changed 1.1 of 10, against 0.03 with no limit, and one that was the heaviest changed 2.3, against 0.4.
- **A result that's given back as `start` can change if that frees a place on the shortlist.** That happens when the earlier call's `start` changed its shortlist, and has an item that you don't give back. The pick that takes the place may be swapped in, or shift the scores.
- **Giving `best` back with a range of counts may recommend another count,** since the other counts then begin elsewhere.
- **Some data is slow.** Smooth data in many groups has taken 16 times as long as scattered points. One-way chains, such as versions that are each stored against an earlier one, are slow too.
- **Each count's result needs about 28 bytes an item,** on top of the distances, which adds up over a wide range.
- **No call is refused for its size,** and the program ends if memory runs out.

## What's proved
`cluster` accepts good counts, options and weights, if there's a good distance to every item that may represent. It refuses bad counts, options or weights, and if a reason says what range the count must be in, that's the true range and isn't empty. It never returns a result if a distance to its shortlist is bad or fails, though with `is_symmetric`, two shortlisted items are checked in just one direction. No input makes the package's own code overflow or panic, and the call always ends if your `distance` does.

The shortlist has every fixed item, and only items that may represent. It has all of those if they fit. Otherwise it has exactly `max_candidates` items, and `start` gets its places as described above.

A result has one clustering for each count, and in each of them:
- Every item is in exactly one group, and no other representative is nearer to it than its own. If it isn't a representative, none of an earlier group is as near.
- The representatives are different items of the shortlist, and each is in its own group.
- Every fixed item is a representative, and no swap removed one.
- The search began as described above, and the groups keep that order. Each greedy pick is the shortlisted item that gave the lowest total, and the earliest on a tie.
- The totals are the true ones for your distances and weights, over all the items, whether or not they're shortlisted.
- Each swap lowered the total, so `total_distance` is no higher than `starting_total`.
- There are at most `max_swaps` swaps, and only that limit can stop a search before it has converged.
- `converged` is true exactly when no single swap would lower the total.
- The scores follow the formulas above, with or without `weights_are_copies`. All of them are numbers from -1 to 1, and never NaN.

`best` is chosen from them by the rule above, and `representatives()` lists the groups' representatives in their order.

If you give a converged clustering back as `start`, with the same items, count and other options, you get the same representatives in the same order, the same members and total, and no swaps. With `max_candidates`, that's proved only if the second shortlist has no item that the first lacked.

The rules are in rules.stet, dataset_rules.stet and silhouette_rules.stet. Their proofs stop here:
- They don't say how well the shortlist is picked, how near a total is to the lowest possible, or how long a call takes.
- They're proved for any table of distances (proved.stet), so they take it that your `distance` gives the same answer each time for the same pair.
- They trust `is_symmetric`. If that promise is false, they hold only as if each distance that was measured were the same both ways. So the groups and totals can be wrong, and a result that's given back can change.
- They don't cover a panic in your `distance`, or running out of memory.
- The scores are worked out in F64, and how far rounding takes them from the exact values isn't proved. A score within about 1e-16 of 0 can have the wrong sign.

Many sums and indexes still have a check at run time, though it's proved that none can fail. Because of them, a file that says `must not panic` can't call `cluster`. Write `claim never panics` on the function that calls it instead.

## What's only tested
- `distance` is called once from each item to each shortlisted one, or just one way between two of those with `is_symmetric`, however many counts are tried. It's never called to any other item, so a bad distance to one causes no refusal. It isn't called if the counts, options or weights are bad, or again after it has failed.
- A refusal has the right `Problem`, or your `distance`'s own failure.
- A count's clustering doesn't depend on the other counts, and `max_swaps` only cuts the same swaps short.
- Picking catches a heavy item and a small, far-off group, in lists of up to 200,020 items, and fills the places that `start` leaves in the order described above.
- The shortlist doesn't depend on the counts, the order of `candidates` or `fixed`, `max_swaps`, `weights_are_copies` or the scale of the weights. One that holds every item gives the same result as asking for none.
- Without `candidates`, items at the end that aren't picked change none of the picks. Adding 1 or 20 scattered points to 2,000 replaces at most 1 or 2 of 10 representatives on average, with a limit of 200.
- A converged clustering that's given back gets the same shortlist and scores, unless that frees a place.
- The scores are within 1e-12 of the textbook's. They're compared with a slow, plain version, on generated problems of up to 12 items with ties, small and zero weights, and one-way distances.
- With `weights_are_copies`, an item that has weight scores within 1e-12 of what its copies do when they're written out with the same groups and stand-ins. The option changes no count's groups, totals, swaps or `converged`, and no score of an item of weight 0.
- Without that option, multiplying every weight by the same number changes no score or recommendation, unless the totals get too large and the call is refused.
- Items take about as long whether they come in rising, falling or shuffled order.
- Swaps from a poor `start` are cheap for five shapes of data, and regrouping routes through a hub takes at most ten times as long as starting afresh.

## Working on the package
`cluster` is in medoids.stet. It checks the call (checks.stet), measures a shortlist (shortlist.stet and dataset.stet), and picks the first representatives (greedy.stet). For each count it then swaps them as FasterPAM does (search.stet), and scores the groups (silhouette.stet and stand_ins.stet). To price swaps quickly, it tracks each item's two nearest representatives (assignment.stet, nearest.stet and blocks.stet). The lemmas are in proofs/.

A module's tests are beside it, and tests/ has more of `cluster`'s, by topic. model.tests is the slow version that they compare with, and test/ has scripts that run large inputs through the built package. To check a change, run `stet prove --thorough` and then `stet test --thorough --scripts`.
