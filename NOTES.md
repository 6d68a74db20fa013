# Notes

## Rules that must always hold
1. A minimum or a maximum is what a full scan of the present items would find, at the positions that I gave them. For a wrapped range, that scan goes from my start round the end, and a start at the array's size stands for position 0. A tie goes to the first that the scan meets if I chose the leftmost, and to the last if I chose the rightmost. A wrapped range that doesn't pass the end has the same answer as the ordinary range of those positions, even if my comparison is faulty.
2. A minimum or a maximum takes constant time and at most three comparisons, however long its range is, whether or not it wraps, whatever the order of the items and whichever side wins ties. A change that loses this doesn't pass the gate. Holes, single or in millions, don't change the bound on this or any other call's time. Whether a position is missing, and how many items of a range are present, take constant time and no comparison.
3. The nearest smaller item is really smaller, and no nearer present one is. If I'm told that there's none, there is none, or I asked from a missing item. The same goes for larger.
4. A present item wins the whole of the range that it's said to dominate, and no wider one.
5. Listing a range gives me each of its present positions exactly once, best first, and I pay only for those that I take.
6. A faulty comparison can give me the wrong item, but never one from outside my range, a crash or a hang.
7. Importing the package never stops me from proving and releasing my program, and I wait only for the proofs that I rely on. I can rely on all that README.md says is proved, even if my comparison would panic on items that it's never given. An array that I claim nothing of doesn't stop my other claims, and a false claim of mine is refused. These are the exceptions:
   - A program that says `must not panic` can't be released. It can say `must only panic explicitly` instead.
   - `claim never panics` and `claim terminates` have to be true of every comparison that my program stores for that item type, on any two items. That goes for an array from `of` too. I can give an array whose comparison may panic or never end an item type of its own.
   - A program with both kinds of array may wait for a listing's proofs that it doesn't rely on.
8. A missing item is never an answer and never reaches my comparison, even if that comparison is faulty. An array whose test leaves nothing out answers as one that's built without a test does.

## Other rules
- Items that neither comes before the other are tied, even if they differ in other ways. So 0.0 ties with -0.0.
- Every range with a present item has exactly one item that dominates it, even among equals. For the range that takes in every equal, look between the nearest smaller items.
