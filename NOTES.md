# Notes

## Rules that must always hold
1. I get the position that a full scan would find, and a tie goes to the side that I chose.
2. A minimum or a maximum costs at most three comparisons, however long the range is.
3. The nearest smaller item is really smaller, and no nearer one is. If I'm told that there's none, there is none. The same goes for larger.
4. An item wins the whole of the range that it's said to dominate, and no wider one.
5. Listing a range gives me each of its positions exactly once, best first, and I pay only for those that I take.
6. A faulty comparison can give me the wrong item, but never one from outside my range, a crash or a hang.
7. Importing the package never stops me from proving and releasing my program, and I wait only for the proofs that I rely on. The exception is a program that says `must not panic`, which can't be released. It can say `must only panic explicitly` instead.
8. A minimum or a maximum takes constant time, however long its range is, whatever the order of the items and whichever side wins ties. A change that loses this doesn't pass the gate.

## Other rules
- Items that neither comes before the other are tied, even if they differ in other ways. So 0.0 ties with -0.0.
- An item dominates only the equals that it wins a tie against, so every range has exactly one owner. For the range that takes in every equal, look between the nearest smaller items.
