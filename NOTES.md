# Notes

## Open questions
SPEC.md is silent on these. Each has the answer that the package gives today.
- **Must a distance be the same in both directions?** No, since routes often aren't. The one that counts is from an item to its representative.
- **What does a weight mean to a silhouette?** Every mean is by weight, and leaves out the item that's being scored. So only the weights' ratios matter, and a heavy item that's alone scores 0, where several copies of it would score 1. So the points 0, 100 and 200 with a weight of 50 each are recommended 2 groups, and 50 copies of each get 3. Counting a weight as copies would make those agree, but larger weights would then lead to more groups.
- **What if part of the range of counts is impossible,** such as up to 8 groups of 5 items? The call is refused, and the range isn't cut down silently.
- **Should a false `is_symmetric` promise be caught?** It isn't, so the groups and totals can be wrong for the directions that weren't measured. Checking every pair would cost all that the promise saves, and a sample would catch only some.
- **Should a call that's too large for memory be refused?** It isn't, since no limit suits every machine. 100,000 items need 80 GB, and the program ends if it runs out. The alternatives are a limit as an option, or measuring distances again in place of keeping them.

## Rules that must always hold
1. Every item is in exactly one group, and no other representative is nearer to it than its own.
2. I get as many groups as I asked for, each around a different one of my items, which is in that group.
3. A representative that I fixed is never replaced, even for a while.
4. Each swap lowers the total distance, and the total that I'm told is the true one. There are no more swaps than I allowed.
5. If the result says that it has converged, no single permitted swap would lower the total.
6. An item's silhouette says how much better it fits at home than next door, as a number from -1 to 1. Rounding alone never gets me more groups: `best` has the fewest groups of those that score within 1e-12 of the highest.
7. Input that makes no sense is refused with a reason. It never gives a crash or a wrong answer. All other input is accepted. A false promise of symmetry and running out of memory are the exceptions, as above.

## Other rules
- An item that's equally near to two representatives may go to either, unless it's a representative itself.
- Apart from those of fixed representatives, the groups are in no particular order. A group's members are in rising order.
- A count's clustering doesn't depend on which other counts were tried with it.
- A permitted swap replaces one representative that isn't fixed with one item that isn't a representative. One that would leave the total the same isn't made.
- Weights that are all 0 are refused, since every grouping would be as good as any other.
- The counts, options and weights are checked before `distance` is first called.
