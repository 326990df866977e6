# Reviews

## 2027-01-07, at 097962a
One bug, which is about time. No wrong group, total or score was found.

**Tried,** from a separate program that added the package with `stet add`:
- 30,000 generated calls against an independent model in exact fractions, with every option mixed, many ties, zero weights, one-way distances and distances at the overflow limit. Refusals, calls of `distance`, starts, swaps, totals, `converged` and scores all agreed. 43,828 converged clusterings were given back as `start`, and none changed.
- Known answers at several sizes of shortlist: sentences in topics, clumps with long-tailed weights or outliers, and customers among sites.
- Times for 13 shapes of data, in up to 4,000 groups, with `start` and without.
- README.md's three examples, its advice on `claim never panics`, and a release of a caller whose `distance` logs and can fail. All work.
- Not tried: running out of memory.

### Bug: regrouping with `start` can take 90 times as long as starting afresh
**Input.** Every route goes through a hub, as in test/order.stet's `star`. A collection of 5,000 grows to 10,000, and is regrouped as README.md shows.

```stet
fn via_hub(a: (Int, Int), b: (Int, Int)) -> Int { if a.0 == b.0 { 0 } else { a.1 + b.1 } }

items = List.filled_by(10_000, at => (at, 1 + at * 7919 % 100_003))
start = medoids.cluster(items[..5000], 2000, 2000, via_hub).best.representatives()
afresh = medoids.cluster(items, 2000, 2000, via_hub)
regrouped = medoids.cluster(items, 2000, 2000, via_hub, medoids.Options { start })
```

**Right answer.** A total of 320,047,772, in seconds. `afresh` reaches it in 1.1 s, and the 1,371 swaps aren't many: 10,000 scattered points in 1,000 groups take 5 s with 1,199 swaps. README.md allows other data "several times as long", and gives no cost for `start`.

**What it did.** `regrouped` has that total, but took 95 s.

| Items | Groups | Afresh | With `start` | Swaps |
|-|-:|-:|-:|-:|
| 2,000 grown to 4,000 | 500 | 0.16 s | 2.3 s | 355 |
| 4,000 grown to 8,000 | 1,000 | 0.64 s | 21 s | 702 |
| 9,000 grown to 10,000 | 2,000 | 1.1 s | 15 s | 209 |
| 5,000 grown to 10,000 | 2,000 | 1.1 s | 95 s | 1,371 |

### For the owner to decide
These follow the documented rules, or fall in a gap that's named, but could hurt a user. The worst is first.
1. **Should picking find the best site for a heavy customer?** With both `candidates` and `max_candidates` it often doesn't, and README.md's way of choosing a size doesn't show it. Item i of 6,000 is the point (7,919 i² mod 100,003, 104,729 i³ mod 100,019), and the distance is |Δx| + |Δy|. The first 3,000 are customers of weight 1, except that item 21 weighs 1,000,000. The rest are the `candidates`, of weight 0. In 5 groups the total is 1,714,925,373 with no limit. With a limit of 100 it's 3,123,316,871, which is 82% higher, and doubling that twice moves it by under 0.02%, so the user stops there. With each of the first 100 customers as the heavy one in turn, the total was over 20% too high for 23 of them at a limit of 100, and for 7 even at 1,600.
2. **Should picking depend on distances from sites of weight 0?** They count in no total, so a caller may leave them as 0. The shortlist is then just the earliest sites, with no warning. For 200 sites 100 apart on a line, 100 customers between 15,000 and 16,000, 2 groups and a limit of 40, the total was 1,159,483. With the real distances between sites it was 11,305.
3. **Should giving `best` back with the same range recommend the same count?** It needn't, since the other counts then begin elsewhere. The numbers 0, 7, 14, 15, 27 in 2 to 3 groups give a `best` of [3, 0]. With that as `start`, `best` is [3, 0, 4]. For 300 scattered points in 2 to 12 groups, the count changed in 25 of 200 trials, as from 3 to 12, with no item added. The ticket's rule is for one count and holds, but its aim is to spare relabeling.
4. **Is 20 times as long acceptable for smooth data in many groups?** README.md says "several times". In 1,000 groups, with no options, the squares of 0 to 9,999 took 104 s and 48,219 swaps, where 10,000 scattered points took 5 s. The numbers 0 to 9,999 with weights 1 to 10,000 took 57 s.
5. **NOTES.md's two open questions** behave as it says. For the ticket's numbers in 2 groups, `start` [5, 2] is refused with `candidates` [0, 3, 6], though the ticket says "any item will do". With `max_candidates` 2 in their place, the shortlist has 3 items.
6. **A false promise of symmetry also breaks rule 14** if the shortlist is picked. With 6 items, random one-way distances, a limit of 3 and a first call that had a `start`, 1,605 of 20,000 results changed when they were given back.
