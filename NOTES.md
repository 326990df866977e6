# Notes

## Open questions
SPEC.md is silent on these. Each has the answer that the package gives today.
- **Must a distance be the same in both directions?** No, since routes often aren't. The one that counts is from an item to its representative.
- **What does a weight mean to a silhouette?** Every mean is by weight, and leaves out the item that's being scored. So only the weights' ratios matter, and a heavy item that's alone scores 0, where several copies of it would score 1.
- **What if part of the range of counts is impossible,** such as up to 8 groups of 5 items? The call is refused, and the range isn't cut down silently.

## Rules that must always hold
1. Every item is in exactly one group, and no other representative is nearer to it than its own.
2. I get as many groups as I asked for, each around a different one of my items, which is in that group.
3. A representative that I fixed is never replaced, even for a while.
4. Each swap lowers the total distance, and the total that I'm told is the true one. There are no more swaps than I allowed.
5. If the result says that it has converged, no single permitted swap would lower the total.
6. An item's silhouette says how much better it fits at home than next door, as a number from -1 to 1, and the count that's recommended has the best score.
7. Input that makes no sense is refused with a reason. It never gives a crash or a wrong answer. All other input is accepted.

## Other rules
- An item that's equally near to two representatives may go to either, unless it's a representative itself.
- Apart from those of fixed representatives, the groups are in no particular order. A group's members are in rising order.
- A count's clustering doesn't depend on which other counts were tried with it.
- A permitted swap replaces one representative that isn't fixed with one item that isn't a representative. One that would leave the total the same isn't made.
- Counts tie for `best` only if their silhouettes are the same float. Rounding can part two that would be equal in exact arithmetic, but it does so in the same way for any weights in the same ratios.
- Weights that are all 0 are refused, since every grouping would be as good as any other.
- The counts, options and weights are checked before `distance` is first called.
