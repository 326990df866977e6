# Notes

## Open questions
1. **Should a new item that's far off or heavy spare the representatives too?** With `max_candidates`, a few added items should change about as few representatives as without it, and the picks have to keep their rules. By those rules such an item is picked early, which shifts later picks, and a new pick may be swapped in. For now the rules win. One far-off point among 2,000 changes 1.1 of 10 representatives, against 0.03 with no limit, and one that's the heaviest changes 2.3, against 0.4.

## Rules that must always hold
1. Every item is in exactly one group, and no other representative is nearer to it than its own. If it isn't a representative, that's the earliest group whose representative is nearest.
2. I get as many groups as I asked for, each around a different one of my items, which is in that group.
3. A representative that I fixed is never replaced, even for a while.
4. Each swap lowers the total distance, and the total that I'm told is the true one. There are no more swaps than I allowed.
5. If the result says that it has converged, no single permitted swap would lower the total.
6. An item's silhouette says how much better it fits at home than next door, as a number from -1 to 1. Rounding alone never gets me more groups: `best` has the fewest groups of those that score within 1e-12 of the highest.
7. Input that makes no sense is refused with a reason. It never gives a crash or a wrong answer. All other input is accepted. A distance that isn't measured, a false promise of symmetry and running out of memory are the exceptions, as below.
8. With `weights_are_copies`, an item that has weight scores what each of its copies would with the same groups and stand-ins, apart from rounding.
9. That option changes only the scores and which count is `best`. The shortlist, and each count's groups, totals, swaps and `converged`, are the same with it or without.
10. The shortlist never has more than `max_candidates` items. Every representative is on it, and no distance is ever measured to an item that's off it.
11. A shortlist never makes the groups or totals estimates. Rules 1, 4 and 5 hold over all my items, at their full weights.
12. A shortlist that holds every item gives exactly the answer that I'd get without asking for one, and as fast.
13. I never end with a higher total than that of the representatives I began from.
14. If I give a converged clustering's representatives back as `start`, with the same items, count and other options, I get the same representatives in the same order, the same members, total and scores, and no swaps. The one exception is when the earlier call's `start` changed its shortlist, and has an item that I don't give back, which frees a place.

## Other rules
- Each count's search begins from the fixed items, then the other items of `start`, and then greedy picks, until there are enough. The groups come in that order, and an item that's swapped in takes the place of the one that it replaces. A group's members are in rising order.
- A `start` with something that isn't an item, or with an item twice, is refused, even if no count reaches that far. An item that may not represent is only refused if a count reaches it, and otherwise takes no place on the shortlist.
- A count's clustering doesn't depend on which other counts were tried with it.
- A permitted swap replaces one representative that isn't fixed with one shortlisted item that isn't a representative. One that would leave the total the same isn't made.
- Weights that are all 0 are refused, since every grouping would be as good as any other.
- The counts, options and weights are checked before `distance` is first called.
- A distance may differ by direction. The one that counts is from an item to its representative.
- A range of counts that's partly impossible, such as up to 8 groups of 5 items, is refused.
- A distance that isn't measured can't cause a refusal. That includes the distance to itself of an item that's off the shortlist.
- An item may be both fixed and a candidate, and then counts once toward `max_candidates`. If there are fixed items, a `max_candidates` below their number is refused for that reason, with both numbers, whatever the counts.
- The order of `fixed` doesn't affect the shortlist.
- A promise of symmetry isn't checked. If it's false, the groups and totals can be wrong for the directions that weren't measured.
- No call is refused for the memory that it needs, and the program ends if it runs out. README.md gives the cost.
