# Notes

## Open questions
- **Does an item dominate its equals?** Here an item dominates a range when a query of that range would answer with it, so it dominates only the equals that it wins a tie against. Every range then has exactly one owner, which sums over all ranges need. For the range that takes in every equal, look between the nearest smaller items.
- **Is a search for the nearest smaller item an "extreme query"?** It's read as not one. Only the minimum and the maximum of a range take constant time. The nearest smaller item and the dominated range take time logarithmic in the distance, since constant time would need several more positions stored for each item.
- **Which bit masks does the spec call for?** It doesn't say, so any that describe the order within a block are taken to do. These are eight for each block of 64, and not one for each item, since a query is only fast while they fit in the cache.

## Rules that must always hold
1. I get the position that a full scan would find, and a tie goes to the side that I chose.
2. A minimum or a maximum costs at most three comparisons, however long the range is.
3. The nearest smaller item is really smaller, and no nearer one is. If I'm told that there's none, there is none. The same goes for larger.
4. An item wins the whole of the range that it's said to dominate, and no wider one.
5. Listing a range gives me each of its positions exactly once, best first, and I pay only for those that I take.
6. A faulty comparison can give me the wrong item, but never one from outside my range, a crash or a hang.

## Other rules
- Items that neither comes before the other are tied, even if they differ in other ways. So 0.0 ties with -0.0.
