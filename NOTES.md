# Notes

## Open question
- Is it all right that an array with holes has a type of its own? It has the same calls, but a function that takes a `RangeExtremes` can't be given one. With one type, programs that prove today would stop proving, since they may claim that any array lists every position of a range, as `listed` does in importers/every_claim.stet.

## Rules that must always hold
1. I get the position that a full scan of the present items would find, at the positions that I gave them, and a tie goes to the side that I chose.
2. A minimum or a maximum costs at most three comparisons, however long the range is.
3. The nearest smaller item is really smaller, and no nearer present one is. If I'm told that there's none, there is none, or I asked from a missing item. The same goes for larger.
4. A present item wins the whole of the range that it's said to dominate, and no wider one.
5. Listing a range gives me each of its present positions exactly once, best first, and I pay only for those that I take.
6. A faulty comparison can give me the wrong item, but never one from outside my range, a crash or a hang.
7. Importing the package never stops me from proving and releasing my program, and I wait only for the proofs that I rely on. The exception is a program that says `must not panic`, which can't be released. It can say `must only panic explicitly` instead.
8. A minimum or a maximum takes constant time, however long its range is, whatever the order of the items, however its holes lie and whichever side wins ties. A change that loses this doesn't pass the gate.
9. A missing item is never an answer and never reaches my comparison, even if that comparison is faulty.
10. An array that leaves nothing out answers as one that's built without a test does.
11. Holes, single or in millions, don't change the bound on any call's time. Whether a position is missing, and how many items of a range are present, take constant time and no comparison.

## Other rules
- Items that neither comes before the other are tied, even if they differ in other ways. So 0.0 ties with -0.0.
- An item dominates only the equals that it wins a tie against, so every range with a present item has exactly one owner. For the range that takes in every equal, look between the nearest smaller items.
