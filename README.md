# range_extremes
A frozen array that locates the minimum or maximum of any range in constant time, and lazily lists a range's best items in order. It's for programs that ask about ranges far more often than their data changes.

Add it to a program with `stet add PATH/TO/THIS/FOLDER me/range_extremes`, and then:

```stet
import me/range_extremes { RangeExtremes, Span }

test "a first look" {
  //                                0  1  2  3  4  5  6
  heights = RangeExtremes<Int>.of([5, 2, 8, 6, 9, 2, 7])
  expect heights.min_position(0, 7) == 1  // It ties with 5, and the leftmost wins.
  expect heights.max_position(0, 4) == 2
  expect heights.previous_smaller(3) == 1 and heights.next_smaller(3) == 5
  expect heights.span_as_min(3) == Span { start: 2, end: 5 }
  expect heights.smallest_first(2, 7).list() == [5, 3, 6, 2, 4]
}

fn is_shorter(a: Text, b: Text) -> Bool { a.size < b.size }

test "a comparison of your own, with ties to the right" {
  words = RangeExtremes<Text>(["fig", "banana", "ash", "pear"], is_shorter, :rightmost)
  expect words.min_position(0, 4) is some(shortest) and words.items()[shortest] == "ash"
}
```

programs/demo/main.stet is a whole program that uses the package. programs/ is a project of its own, and `programs/prepare.sh DIR` makes a copy of it in a new folder, with the package added.

## Calls
Every answer is a position in `items()`. A range includes its start and not its end, as a slice does. A range that's backward or outside the array panics, and so does a position that's outside it.

| Call | What it gives | Time |
|-|-|-|
| `RangeExtremes.of(items, ties)` | An array of items that `<` can compare. As in `sort`, an item that is or contains a NaN is larger than all others. `ties` is `:leftmost`, which is the default, or `:rightmost`. | n |
| `RangeExtremes(items, is_less, ties)` | The same, with your own comparison. That's a named function, written with `<` and not `<=`, as for a sort. | n |
| `items()`, `size()` | The items as they were given, and their number | 1 |
| `min_position(start, end)`, `max_position(start, end)` | Where the range's smallest or largest item is, or none if the range is empty | 1 |
| `previous_smaller(position)`, `next_smaller(position)`, `previous_larger(position)`, `next_larger(position)` | The nearest strictly smaller or larger item on that side, or none | log of the distance |
| `span_as_min(position)`, `span_as_max(position)` | The widest range whose `min_position` or `max_position` is this position. It stops at an equal item that wins the tie. | log of its length |
| `smallest_first(start, end)`, `largest_first(start, end)` | An iterator over the range's positions, best first. Tied items come from the side that wins ties. | k log k for the first k |

Each block of 64 items has eight bit masks, which describe the order within it and how far into the next block each item stays the best. Each block also has a winner for minimums and one for maximums, and a sparse table holds the best of long runs of those. That adds about 1.4 bytes to each item, so most queries stay in the processor's cache, and compare nothing. Strictly, the table takes (n / 4096) log n to build.

A listing that has yielded 1/128 of its range, and at least 512 positions, works out the rest in sorted batches. The one call that starts a batch passes over the whole range, so the cost in the table is for all k together, and not for each call. Building a large array, and making a large batch, use all the cores that are idle.

With a million random Ints on four cores, building took about 10 ms, a minimum 12 to 60 ns, a nearest smaller item 10 to 20 ns, a range's ten smallest about 1 µs, and listing them all about 110 ns each. programs/bench/main.stet measures your own machine: in that copy, build it with `stet build bench/main.stet -o tmp/bench`, and run `tmp/bench 1000000`. bench/load.stet is the mixed load that the package was tuned on.

## What's proved
If the comparison is a proper one, which returns for any two of the items and is a strict weak order:
- A minimum or maximum is the position that a full scan would find, with ties going to the chosen side.
- No item that's nearer than the nearest smaller or larger one is smaller or larger too, and the answer is none only if there's no such item.
- An item is the extreme of its whole span, and would lose to the item just past either end.
- Each position that a listing yields is better than all that are still to come, or wins the tie.

Whatever the comparison says, as long as it returns:
- A minimum or maximum calls it at most three times, and is inside the range. It's none exactly when the range is empty.
- A nearest smaller or larger item is on the side that was asked for, and the comparison does call it smaller or larger. A span has its own item in it.
- A listing yields each position of its range exactly once, and no other. It makes no batch for the first 1/128 of its range, or for its first 512 positions.
- Building, listing and every call with a range or a position inside the array come to an end, and don't panic, short of running out of memory.

For Int and F64, `of` makes a proper comparison, NaNs included. A plain `<` on floats is proved not to be one.

terms.stet defines the claims' words, and proved.stet has the claims about several calls.

### Where the proofs stop
- They're checked for Int items with any comparison, and for a record of a Text and an Int with any comparison of that Int. For F64, they cover `of`, the minimum and the maximum. Other types run the same code, and are proved in the programs that rely on them.
- The three comparisons are counted as calls of `Comparison.is_less`. That one line of comparison.stet is the only way to reach your function.
- They assume that std works as it says, such as that its sort only compares the items that it's given, and that a parallel loop has a plain one's result.

## Proving a program that imports it
If your claims have nothing to do with the package, your program proves only that the array holds the index that was built for it. That doesn't depend on your items or your comparison, even one that may panic or never end.

Your claims can also rely on those of any call above, and Stet then proves those again for your items and your comparison:
- What's said above of a query "whatever the comparison says" holds of any array that your function is given.
- The rest needs `array.is_sound()`. `of` claims that, and for your own comparison of numbers the prover works it out where you build the array. A function that's given an array can ask for it with `proved require`.
- If your comparison is of Texts, write `prove is_strict_weak_order(items, (a, b) => is_less(a, b))` before you build the array, as importers/by_text.stet does.
- If it may panic, as arithmetic does when it overflows, the array is sound where you can show that it doesn't for these items. A `require` on them will do, as in importers/overflowing.stet.
- `next` claims what it yields if `listing.is_valid()`. A new listing is valid, and `next` keeps it so. Write `invariant listing.is_valid()` in a loop over one, as `listed` does in proved.stet.

These are first proofs on four cores, after `stet add`, which takes about 25 seconds. Later ones come from the cache.

| Your claims rely on | The first proof takes |
|-|-|
| Nothing in the package | About 15 seconds, and under a minute with seven item types |
| A minimum or a maximum | 15 to 30 seconds |
| A nearest item, a span or a listing | Several minutes, and it may need `--thorough`, as a release has |

`stet prove deps` proves all of the package's claims, which takes about 12 minutes in this folder. A release doesn't need it. importers/ has small programs of each kind, and every_claim.stet relies on every call.

**A program that says `must not panic` can't be released with this package.** Don't wait for its proof: even for one minimum of seven Ints, the release is refused after about 15 minutes, for unproved guards inside the package. Write `must only panic explicitly` instead, as importers/no_hidden_panics.stet does. That takes under a minute, and so does `claim never panics` on a function that asks for a minimum.

## What's only tested
- A minimum or a maximum takes constant time. test/constant_time.sh times both calls in an optimized build, on 4,000,000 Ints in six orders (rising, falling, equal, random, a valley and a peak), with ties to each side. It fails if ranges of 2,000,000 take three times as long as ranges of 10,000, and names the call, the items and the side. Slighter growth, such as a logarithm's, can pass. The two lengths take turns in short batches, and only the quickest batch of each counts, so a slow or busy machine doesn't fail it. slow/busy.sh runs it ten times with every core busy, and slow/walks.sh checks that it catches a walk over the blocks in each of six copies of the package.
- The other costs. Tests count the comparisons of building, of a search and of listing part of a long range, and the pieces and the batch that a listing keeps. Their times are only measured.
- A range or a position outside the array is refused. That's checked on every call.

The tests also compare every call with a plain scan or sort, mostly on Ints, and minimums and maximums on records, Text and tuples too. programs/large checks each kind of call on over two million items, and listings of 150,000 under faulty comparisons. test/programs.sh runs that, and test/optimized.sh runs it with the vector code.

Scripts in test/ and slow/ prove the programs in importers/, each as a project of its own.
