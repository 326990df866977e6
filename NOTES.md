# Notes

## Rules that must always hold
1. I get as many groups as I asked for, each around a different one of my items, which is in that group. A representative that I fixed is never replaced, even for a while.
2. Every item, shortlisted or not, is in exactly one group, and no other representative is nearer to it than its own. If it isn't a representative, that's the earliest group whose representative is nearest.
3. The totals that I'm told are the true ones, over all my items at their full weights. Each swap lowers the total, so I never end higher than I began, and there are no more swaps than I allowed.
4. If the result says that it has converged, no single permitted swap would lower that total.
5. An item's silhouette says how much better it fits at home than next door, as a number from -1 to 1. Rounding alone never gets me more groups: `best` has the fewest groups of those that score within 1e-12 of the highest.
6. With `weights_are_copies`, an item that has weight scores what each of its copies would with the same groups and stand-ins, apart from rounding. The option affects only the scores and which count is `best`.
7. The shortlist never has more than `max_candidates` items. Every representative is on it, and no distance is ever measured to an item that's off it. One that holds every item is the same as asking for none, in its answer and its speed.
8. If I give a converged clustering's representatives back as `start`, with the same items, count and other options, I get the same representatives in the same order, the same members, total and scores, and no swaps. The one exception is when the earlier call's `start` changed its shortlist, and has an item that I don't give back, which frees a place.
9. Input that makes no sense is refused with a reason, and never gives a crash or a wrong answer. All other input is accepted. The exceptions are a distance that isn't measured, a false promise of symmetry and running out of memory.

## Other rules
- Weights that are all 0 are refused, since every grouping would be as good as any other.
- An item may be both fixed and a candidate, and then counts once toward `max_candidates`.
- A `start` with something that isn't an item, or with an item twice, is refused even if no count reaches that far.
- A call with several faults is refused for the first of these: no items, a bad entry of `fixed`, of `start` or of `candidates`, a `max_candidates` below the number of fixed items, the counts, `max_swaps`, a search that would begin from an item that may not represent, the weights, and a distance.
