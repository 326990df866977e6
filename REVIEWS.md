# Reviews

## 2027-01-07, at 097962a
One bug, which is about time. No wrong group, total or score was found.

**Tried,** from a separate program that added the package with `stet add`:
- 30,000 generated calls against an independent model in exact fractions, with every option mixed, many ties, zero weights, one-way distances and distances at the overflow limit. Refusals, calls of `distance`, starts, swaps, totals, `converged` and scores all agreed. 43,828 converged clusterings were given back as `start`, and none changed.
- Known answers at several sizes of shortlist: sentences in topics, clumps with long-tailed weights or outliers, and customers among sites.
- Times for 13 shapes of data, in up to 4,000 groups, with `start` and without.
- README.md's three examples, its advice on `claim never panics`, and a release of a caller whose `distance` logs and can fail. All work.
- Not tried: running out of memory.

### Bug: regrouping with `start` can take 90 times as long as starting afresh
**Input.** Every route goes through a hub, as in test/order.stet's `star`. A collection of 5,000 grows to 10,000, and is regrouped as README.md shows.

```stet
fn via_hub(a: (Int, Int), b: (Int, Int)) -> Int { if a.0 == b.0 { 0 } else { a.1 + b.1 } }

items = List.filled_by(10_000, at => (at, 1 + at * 7919 % 100_003))
start = medoids.cluster(items[..5000], 2000, 2000, via_hub).best.representatives()
afresh = medoids.cluster(items, 2000, 2000, via_hub)
regrouped = medoids.cluster(items, 2000, 2000, via_hub, medoids.Options { start })
```

**Right answer.** A total of 320,047,772, in seconds. `afresh` reaches it in 1.1 s, and the 1,371 swaps aren't many: 10,000 scattered points in 1,000 groups take 5 s with 1,199 swaps. README.md allows other data "several times as long", and gives no cost for `start`.

**What it did.** `regrouped` has that total, but took 95 s.

| Items | Groups | Afresh | With `start` | Swaps |
|-|-:|-:|-:|-:|
| 2,000 grown to 4,000 | 500 | 0.16 s | 2.3 s | 355 |
| 4,000 grown to 8,000 | 1,000 | 0.64 s | 21 s | 702 |
| 9,000 grown to 10,000 | 2,000 | 1.1 s | 15 s | 209 |
| 5,000 grown to 10,000 | 2,000 | 1.1 s | 95 s | 1,371 |

### For the owner to decide
These follow the documented rules, or fall in a gap that's named, but could hurt a user. The worst is first.
1. **Should picking find the best site for a heavy customer?** With both `candidates` and `max_candidates` it often doesn't, and README.md's way of choosing a size doesn't show it. Item i of 6,000 is the point (7,919 i² mod 100,003, 104,729 i³ mod 100,019), and the distance is |Δx| + |Δy|. The first 3,000 are customers of weight 1, except that item 21 weighs 1,000,000. The rest are the `candidates`, of weight 0. In 5 groups the total is 1,714,925,373 with no limit. With a limit of 100 it's 3,123,316,871, which is 82% higher, and doubling that twice moves it by under 0.02%, so the user stops there. With each of the first 100 customers as the heavy one in turn, the total was over 20% too high for 23 of them at a limit of 100, and for 7 even at 1,600.
2. **Should picking depend on distances from sites of weight 0?** They count in no total, so a caller may leave them as 0. The shortlist is then just the earliest sites, with no warning. For 200 sites 100 apart on a line, 100 customers between 15,000 and 16,000, 2 groups and a limit of 40, the total was 1,159,483. With the real distances between sites it was 11,305.
3. **Should giving `best` back with the same range recommend the same count?** It needn't, since the other counts then begin elsewhere. The numbers 0, 7, 14, 15, 27 in 2 to 3 groups give a `best` of [3, 0]. With that as `start`, `best` is [3, 0, 4]. For 300 scattered points in 2 to 12 groups, the count changed in 25 of 200 trials, as from 3 to 12, with no item added. The ticket's rule is for one count and holds, but its aim is to spare relabeling.
4. **Is 20 times as long acceptable for smooth data in many groups?** README.md says "several times". In 1,000 groups, with no options, the squares of 0 to 9,999 took 104 s and 48,219 swaps, where 10,000 scattered points took 5 s. The numbers 0 to 9,999 with weights 1 to 10,000 took 57 s.
5. **NOTES.md's two open questions** behave as it says. For the ticket's numbers in 2 groups, `start` [5, 2] is refused with `candidates` [0, 3, 6], though the ticket says "any item will do". With `max_candidates` 2 in their place, the shortlist has 3 items.
6. **A false promise of symmetry also breaks rule 14** if the shortlist is picked. With 6 items, random one-way distances, a limit of 3 and a first call that had a `start`, 1,605 of 20,000 results changed when they were given back.

## 2027-01-07, at e594c64
No new bug. The code hasn't changed since the review above, so its bug and its points are still open.

**Tried,** from a separate program, where that review didn't look:
- A caller built as native code, JavaScript and Wasm. 5,000 generated calls, with every option and with weights and distances up to the overflow limit, gave the same results and refusals on all three, to the last bit of each score.
- A `distance` that calls `cluster` itself, edits a variable or waits; borrowed text as items; and eight calls in tasks at once. All work.
- Running out of memory or CPU time inside `tasks.isolated`. The call is stopped, and the next one works. I didn't exhaust the machine's own memory.
- What a user has to relabel after regrouping, with ties, duplicates and a shortlist.
- Scores and totals with a shortlist against those without, for items with many fields and long-tailed weights.
- Times for 21 distances, including word sets, trees, rings and one-way ones, with weights, `start` or `fixed`. Also 500 fixed items, a `start` of 200,000, and the memory for a wide range.

### For the owner to decide
Each follows the documented rules, or falls in a gap that's named, but could hurt a user. The worst is first.
1. **Should `start` spare relabeling with `max_candidates` too?** After one point was added to 2,000 scattered ones, with a limit of 200, 4.1 of the 10 representatives changed on average over 200 trials, despite `start`. With no limit it was 0.1. The ticket complains of 4 or 5. Adding one point to 5,000 kept only 28 of the 200 shortlisted items, and the new ones were swapped in for a gain of 0.5%. README.md's figure of 1.5 doesn't say that it needs a full shortlist.
2. **Should a shortlisted item score 1 just for being the only one in its group?** If such items are heavy, `best` can become the highest count. Take the numbers 0 to 1,199. Two different ones are 58 apart if they're equal mod 12, or else 60 if they're equal mod 4, or else 100. The first 12 weigh 100 and are the `candidates`, and the rest weigh 1. In 2 to 12 groups, `best` has 12 and scores 0.52, though those same groups score 0.03 by the true distances. Without `candidates`, `best` has the 4 real topics. README.md calls the scores estimates, but its cure, a longer shortlist, isn't open to someone with 12 approved replies.
3. **Should picking find a template among its variants?** It favors far-off items, and a template is near to everything in its group. Configuration i of 10,005 has 100 fields that are all i mod 5. In the first 10,000, field (i / 5) mod 100 is changed to 5 + i. The distance is the number of fields that differ. In 5 groups, the five templates represent, with a total of 10,000. With a `max_candidates` of 100, 200, 400, 800 or 1,600, four are missed, and the total is 17,920 every time. So doubling hides a loss of 79%, here with no weights or `candidates`.
4. **Should an earlier representative be kept when that costs nothing?** README.md says that "one is replaced only if that lowers the total", which is true of each swap but not of the result. Both of these are rare, in at most 5 of 200 trials of adding 30 points to 300.
   - The numbers 13, 13, 14 in 2 groups give [0, 2]. Add 24 and 6, and regroup from that. The result is [3, 1], so one 13 has been replaced by the other. [3, 0] has the same total, 8.
   - The numbers 7, 12, 18 in 3 groups give [1, 2, 0]. Add 52 and 30, and regroup. The result is [4, 3, 1], so item 1 still represents, but its group has moved from first to last.
5. **Should giving a result back keep each group's members?** Rule 14 leaves them out, and tied items do move. The points (1, 2), (1, 1), (3, 2), (4, 1), (1, 0), (4, 3), by |Δx| + |Δy|, in 3 groups give [5, 2, 1]. With that as `start` there's no swap, but item 3 changes group, and the score falls from 0.30 to 0.26. For 1,000 random sets of up to three words in 20 groups, by the demo's distance, items moved in all 300 trials, and as many as 145 at once.
6. **Is 9 times as long acceptable for a one-way chain in few groups?** This is point 4 above, at an everyday count. The numbers 0 to 19,999 are versions, each stored against an earlier one: the distance from a to b is a - b if b ≤ a, and otherwise 1,000,000,000. In 30 groups they took 159 s, where 20,000 scattered points took 17 s. The last 4,400 of the 4,504 swaps gained 1% in all.
7. **Should README.md give the memory for a wide range?** It counts only the distances, but each count's result adds about 25 bytes for every item. For 200,000 items and 100 candidates the distances need 160 MB, and trying 1 to 100 groups took 706 MB.
8. **One refusal asks the impossible.** With `fixed` [0, 1, 2] and `max_candidates` 2, asking for 2 groups of 7 items gives "the number of groups can't be 2, and must be from 3 to 2". It doesn't mention the limit, which has to change too.
