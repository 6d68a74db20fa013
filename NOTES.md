# Notes

## Rules that must always hold
1. I get the position that a full scan of the present items would find, at the positions that I gave them, and a tie goes to the side that I chose.
2. A minimum or a maximum costs at most three comparisons, however long the range is, and whether or not it wraps.
3. The nearest smaller item is really smaller, and no nearer present one is. If I'm told that there's none, there is none, or I asked from a missing item. The same goes for larger.
4. A present item wins the whole of the range that it's said to dominate, and no wider one.
5. Listing a range gives me each of its present positions exactly once, best first, and I pay only for those that I take.
6. A faulty comparison can give me the wrong item, but never one from outside my range, a crash or a hang.
7. Importing the package never stops me from proving and releasing my program, and I wait only for the proofs that I rely on. I can rely on all that README.md says is proved, even if my comparison would panic on items that it's never given. An array that I claim nothing of doesn't stop my other claims, and a false claim of mine is refused. These are the exceptions:
   - A program that says `must not panic` can't be released. It can say `must only panic explicitly` instead.
   - `claim never panics` and `claim terminates` have to be true of every comparison that my program stores for that item type, on any two items. That goes for an array from `of` too. I can give an array whose comparison may panic or never end an item type of its own.
   - A claim about a listing with holes, whose comparison panics on a missing item, may be refused if my program also stores a comparison for that item type that may never end. I can give that other array an item type of its own.
   - A program with both kinds of array may wait for a listing's proofs that it doesn't rely on.
8. A minimum or a maximum takes constant time, however long its range is, whether or not it wraps, whatever the order of the items, however its holes lie and whichever side wins ties. A change that loses this doesn't pass the gate.
9. A missing item is never an answer and never reaches my comparison, even if that comparison is faulty.
10. An array that leaves nothing out answers as one that's built without a test does.
11. Holes, single or in millions, don't change the bound on any call's time. Whether a position is missing, and how many items of a range are present, take constant time and no comparison.
12. For a wrapped range, I get what a scan of the present items would find, going from my start round the end. A tie goes to the first that it meets if I chose the leftmost, and to the last if I chose the rightmost.
13. A wrapped range that doesn't pass the end has the same answer as the ordinary range of those positions, even if my comparison is faulty. A start at the array's size stands for position 0.

## Other rules
- Items that neither comes before the other are tied, even if they differ in other ways. So 0.0 ties with -0.0.
- An item dominates only the equals that it wins a tie against, so every range with a present item has exactly one owner. For the range that takes in every equal, look between the nearest smaller items.
