# Notes

## Open questions
SPEC.md is silent on these. Each has the answer that the package gives today.
- **Must a distance be the same in both directions?** No, since routes often aren't. The one that counts is from an item to its representative.
- **What does a weight mean to a silhouette?** Every mean is by weight, and leaves out the item that's being scored. So only the weights' ratios matter, and a heavy item that's alone scores 0, where several copies of it would score 1.
- **What if part of the range of counts is impossible,** such as up to 8 groups of 5 items? The call is refused, and the range isn't cut down silently.

## Rules that must always hold
1. Every item is in exactly one group, and no other representative is nearer to it than its own.
2. I get as many groups as I asked for, each around a different one of my items, which is in that group.
3. A representative that I fixed is never replaced.
4. Each swap lowers the total distance, and the total that I'm told is the true one.
5. If the result says that it has converged, no single permitted swap would lower the total.
6. An item's silhouette says how much better it fits at home than next door, and the count that's recommended has the best score.
7. Input that makes no sense is refused with a reason. It never gives a crash or a wrong answer.
