# range_extremes
A frozen array that locates the minimum or maximum of any range in constant time, and lazily lists a range's best items in order. It's for programs that ask about ranges far more often than their data changes.

Add it to a program with `stet add PATH/TO/THIS/FOLDER me/range_extremes`, and then:

```stet
import me/range_extremes { RangeExtremes, Span }

test "a first look" {
  //                                0  1  2  3  4  5  6
  heights = RangeExtremes<Int>.of([5, 2, 8, 6, 9, 2, 7])
  expect heights.min_position(0, 7) == 1  // It ties with 5, and the leftmost wins.
  expect heights.max_position(0, 4) == 2
  expect heights.previous_smaller(3) == 1 and heights.next_smaller(3) == 5
  expect heights.span_as_min(3) == Span { start: 2, end: 5 }
  expect heights.smallest_first(2, 7).list() == [5, 3, 6, 2, 4]
}

fn is_shorter(a: Text, b: Text) -> Bool { a.size < b.size }

test "a comparison of your own, with ties to the right" {
  words = RangeExtremes<Text>(["fig", "banana", "ash", "pear"], is_shorter, :rightmost)
  expect words.min_position(0, 4) is some(shortest) and words.items()[shortest] == "ash"
}
```

programs/demo/main.stet is a whole program that uses the package. programs/ is a project of its own, and `programs/prepare.sh DIR` makes a copy of it in a new folder, with the package added.

## Calls
Every answer is a position in `items()`. A range includes its start and not its end, as a slice does. A range that's backward or outside the array panics, and so does a position that's outside it.

| Call | What it gives | Time |
|-|-|-|
| `RangeExtremes.of(items, ties)` | An array of items that `<` can compare. As in `sort`, an item that is or contains a NaN is larger than all others. `ties` is `:leftmost`, which is the default, or `:rightmost`. | n |
| `RangeExtremes(items, is_less, ties)` | The same, with your own comparison. That's a named function, written with `<` and not `<=`, as for a sort. | n |
| `items()`, `size()` | The items as they were given, and their number | 1 |
| `is_missing(position)`, `present_count(start, end)` | Whether an item is missing, and how many of a range's aren't. Only an array with holes has missing items. | 1 |
| `min_position(start, end)`, `max_position(start, end)` | Where the range's smallest or largest item is, or none if the range is empty | 1 |
| `wrapped_min_position(start, length)`, `wrapped_max_position(start, length)` | The same, for a [range that may wrap](#ranges-that-wrap) round the array's end | 1 |
| `previous_smaller(position)`, `next_smaller(position)`, `previous_larger(position)`, `next_larger(position)` | The nearest strictly smaller or larger item on that side, or none | log of the distance |
| `span_as_min(position)`, `span_as_max(position)` | The widest range whose `min_position` or `max_position` is this position. It stops at an equal item that wins the tie. | log of its length |
| `smallest_first(start, end)`, `largest_first(start, end)` | An iterator over the range's positions, best first. Tied items come from the side that wins ties. | k log k for the first k |

Each block of 64 items has eight bit masks, which describe the order within it and how far into the next block each item stays the best. Each block also has a winner for minimums and one for maximums, and a sparse table holds the best of long runs of those. That adds about 1.4 bytes to each item, so most queries stay in the processor's cache, and compare nothing. Strictly, the table takes (n / 4096) log n to build.

A listing that has yielded 1/128 of its range, and at least 512 positions, works out the rest in sorted batches. The one call that starts a batch passes over the whole range, so the cost in the table is for all k together, and not for each call. **That call stalls:** the longest took 32 ms on a million items, and 3.7 seconds on twenty million. Building a large array, and making a large batch, use all the cores that are idle.

With a million random Ints on four cores, building took about 10 ms, a minimum 12 to 60 ns, a nearest smaller item 10 to 20 ns, a range's ten smallest about 1 µs, and listing them all about 110 ns each. programs/bench/main.stet measures your own machine: in that copy, build it with `stet build bench/main.stet -o tmp/bench`, and run `tmp/bench 1000000`. bench/load.stet is the mixed load that the package was tuned on.

## Ranges that wrap
If your array is a circle, such as the days of a year, ask for `wrapped_min_position` or `wrapped_max_position`. These take a start and a **length**, and not an end. The range is that many positions from the start, and position 0 follows the array's last.

```stet
import me/range_extremes { RangeExtremes }

test "the coldest month of a winter" {
  //                              0  1  2  3  4   5   6   7   8   9   10 11
  months = RangeExtremes<Int>.of([3, 2, 6, 9, 13, 16, 18, 18, 15, 11, 7, 2])
  expect months.wrapped_max_position(11, 3) == 0  // Of 11, 0 and 1.
  expect months.wrapped_min_position(11, 3) == 11  // It ties with 1, and is met first.
  expect months.wrapped_min_position(2, 3) == months.min_position(2, 5)
}
```

- The start is from 0 to `size()`, which stands for position 0. The length is from 0 to `size()`, so the range goes round once at most. Anything else panics.
- The answer is the position in the array of the range's best present item, or none if it has no present item.
- Ties follow the range's own order. With `:leftmost`, the first tied item that's met from the start wins, and with `:rightmost`, the last.
- Only these two calls wrap. Searches, spans, counts and listings don't.

## Missing items
A `RangeExtremes` ranks every item. If some are missing, build an `ExtremesWithHoles`, which leaves them out of every answer. They stay in `items()`, so the positions are the ones that you gave.

```stet
import me/range_extremes { ExtremesWithHoles, Span }

test "a sensor that drops out" {
  nan = 0.0 / 0.0
  //                                            0    1    2    3    4    5    6
  degrees = ExtremesWithHoles<F64>.skipping_nans([nan, 5.0, nan, nan, 2.0, 8.0, nan])
  expect degrees.max_position(0, 7) == 5 and degrees.max_position(2, 4) is none
  expect degrees.is_missing(3) and degrees.present_count(0, 7) == 3
  expect degrees.next_smaller(1) == 4
  expect degrees.span_as_min(1) == Span { start: 0, end: 4 }
  expect degrees.largest_first(0, 7).list() == [5, 1, 4]
}

test "a test of your own" {
  levels = ExtremesWithHoles<Int>.of([12, -9999, 7], level => level == -9999)
  expect levels.min_position(0, 3) == 2
}
```

| To build one | An item is missing if |
|-|-|
| `ExtremesWithHoles.skipping_nans(items, ties)` | It is or contains a NaN. |
| `ExtremesWithHoles.of(items, is_missing, ties)` | Your test says so. That may be a closure. It's asked once about each item, while the array is built. The order is that of `RangeExtremes.of`. |
| `ExtremesWithHoles(items, is_missing, is_less, ties)` | The same, for any type of item, with your own comparison. That's never given a missing item, so it may panic on one. |

It has all the other calls of the first table, with the same bounds on their time, however the holes lie:
- A minimum or maximum is the best present item, or none if the range has no present item.
- A search for a nearest item steps over missing ones. From a missing item, it gives none.
- A span runs across missing items, up to a present one that wins, or to the array's end. A missing item's is the empty range at its position.
- A listing, which is a `ListingWithHoles`, has each present position once. It doesn't pay for the others, and the 1/128 above is of the present ones.

**Memory.** The index is built over the present items alone, and the array keeps a list of their positions, a bit for each item, and a count for each 64. That's about 9.4 bytes for each present item, and a quarter of a byte for each item, present or not. The items aren't copied.

It's a type of its own, so a function that takes a `RangeExtremes` can rely on every item being there, and can't be given an array with holes.

## What's proved
A comparison is *proper* if it returns for any two of the items, and is a strict weak order, as a sort needs. If yours is:
- A minimum or maximum is the position that a full scan would find, with ties going to the chosen side. For a wrapped range, the scan goes from its start round the end, and ties follow that order.
- A search for a smaller or larger item finds the nearest on its side, and gives none only if that side has none.
- An item is the extreme of its whole span, and would lose to the item just past either end.
- Each position that a listing yields is better than all that are still to come, or wins the tie.

Whatever the comparison says, as long as it returns:
- A minimum or maximum, wrapped or not, calls it at most three times, and is inside the range. It's none exactly when the range is empty.
- A wrapped range that doesn't pass the end has the same answer as the ordinary range of those positions.
- A nearest smaller or larger item is on the side that was asked for, and the comparison does call it smaller or larger. A span has its own item in it.
- A listing yields each position of its range exactly once, and no other. It makes no batch for the first 1/128 of its range, or for its first 512 positions.
- Building, listing and every call with a range or a position inside the array come to an end, and don't panic, short of running out of memory.

For Int and F64, `of` makes a proper comparison, NaNs included. A plain `<` isn't proper for floats that have a NaN among different numbers.

For an array with holes, all of that holds of the present items, at the positions that you gave them, and the comparison only has to be proper for those. But it isn't proved how long its listings wait before their first batch. Also, whatever the comparison says:
- An item is missing exactly when your test said so, or for `skipping_nans`, when it isn't equal to itself. `present_count` is exact, and neither it nor `is_missing` makes a comparison.
- No minimum, maximum, nearest item or listed position is missing. A minimum or maximum is none exactly when its range has no present item. From a missing item, a search finds none, and the span is empty.
- Your comparison is given only present items. That's proved of the three functions that call it, and the compiler checks that no other does.

terms.stet and with_holes_terms.stet define the claims' words, and proved.stet has the claims about several calls.

### Where the proofs stop
- They're checked for Int items with any comparison, with or without holes. Without holes, they're also checked for a record of a Text and an Int, with any comparison of that Int.
- For F64, they cover only an ordinary range's minimum and maximum with `of`, and its maximum with `skipping_nans`. The other calls on floats, including the wrapped ones, and all other types run the same code, but are proved only when a program relies on them.
- The three comparisons are counted as calls of `Comparison.is_less`. That's the only way for code outside comparison.stet to reach your function.
- They take your test for missing items to be one that returns, changes nothing and uses no ports.
- They assume that std works as it says, such as that its sort only compares the items that it's given, and that a parallel loop has a plain one's result.

## Proving a program that imports it
If your claims have nothing to do with the package, your program proves only that an array holds the index, and the numbering of its present items, that were built for it, and that a listing's positions are inside its range. That doesn't depend on your items or your comparison, even one that may panic or never end.

Your claims can also rely on what's proved of any call's answer, and Stet then proves that again for your items and your comparison:
- What's said above of an answer "whatever the comparison says" holds of any array that your function is given.
- The rest needs `array.is_sound()`. `of` claims that, and for your own comparison of numbers the prover works it out where you build the array. A function that's given an array can ask for it with `proved require`.
- If your comparison is of Texts, write `prove is_strict_weak_order(items, (a, b) => is_less(a, b))` before you build the array, as importers/minimum_by_text.stet does.
- If it may panic, as arithmetic does when it overflows, the array is sound where you can show that it doesn't for these items. A `require` on them will do, as in importers/minimum_may_overflow.stet. importers/minimum_by_name.stet takes both steps, for ids that are compared by their names.
- `next` claims what it yields if `listing.is_valid()`. A new listing is valid, and `next` keeps it so. Write `invariant listing.is_valid()` in a loop over one, as `listed` does in proved.stet. A claim that you never panic needs no such invariant. To rely on its order in a loop, add `invariant listing.is_sound()`, as importers/listing_ties_and_length.stet does.
- A claim about a listing's first few positions needs no step, even one that says that there are that many. Your comparison may panic on items that it's never given, as in importers/listing_order_may_overflow.stet and listing_order_with_holes.stet.
- An array with holes has the same terms. `array.has(position)` says that a position is inside it and its item is present, and is for claims only. importers/minimum_with_holes.stet relies on a minimum, and every_call_with_holes.stet on each kind of call that doesn't wrap, with a comparison that panics on a missing item.

These are first proofs on four cores, after `stet add`, which takes about 40 seconds. Later ones come from the cache.

| Your claims rely on | The first proof takes |
|-|-|
| Nothing in the package | About 10 seconds, and about a minute with seven item types |
| A minimum or a maximum | 10 to 15 seconds |
| A nearest item or a span | About 25 seconds |
| A listing | 45 seconds to a minute |
| Building never panicking | About 40 seconds |
| A listing never panicking | About three minutes with both kinds of array |

Each further item type or kind of array adds to those. A claim of your own, above all one that a listing never panics, may need `--thorough`, as a release has.

A program that has both kinds of array, and makes a listing, may also wait for some of a listing's proofs, though it relies on none. Its first proof can take about a minute.

`stet prove deps` proves all of the package's claims, which takes about 11 minutes in this folder. A release doesn't need it. importers/ has small programs of each kind. minimum_of_wrapped_range.stet relies on wrapped ranges, and every_call.stet on the other calls.

**A program that says `must not panic` can't be released with this package.** Don't wait for its proof: even for one minimum of seven Ints, the release is refused after about 6 minutes, for unproved guards inside the package. Write `must only panic explicitly` instead, as importers/limit_must_not_panic_way_round.stet does. That takes under a minute.

**A listing with holes has one limit.** If its comparison panics on a missing item, and your program also stores one for the same item type that may never end, a true claim about the listing may be refused inside the package. importers/limit_listing_with_holes.stet is such a program. Give the other array an item type of its own.

A function that builds an array, asks it anything or takes positions from a listing can `claim never panics` and `claim terminates`, with or without holes. importers/never_panics_every_call.stet shows each.

**Those two claims have one limit.** They have to be true of every comparison that your program stores for that item type, on any two items of the type. So `names[a] < names[b]` on Ints has them refused for every array of Ints, even one from `of`, and even if you require the ids to be inside the names. To get round it, give the array with that comparison an item type of its own, such as `data Id { number: Int }`. To make the claims of that array itself, have its comparison answer for any two items. importers/limit_never_panics_way_round.stet does both. The limit comes from how Stet proves a call of a stored function, as importers/limit_never_panics.stet shows.

## What's only tested
- A minimum or a maximum takes constant time. test/constant_time.sh times both calls, and both wrapped ones inside the array and round its end, in an optimized build, on 4,000,000 Ints in six orders (rising, falling, equal, random, a valley and a peak), with ties to each side. It does the same, and times `present_count`, with one item in ten missing, with two outages of about two million, and with every item missing. It fails if ranges of 2,000,000 take three times as long as ranges of 10,000, and names the call, the items and the side. Slighter growth, such as a logarithm's, can pass. The two lengths take turns in short batches, and only the quickest batch of each counts, so a slow or busy machine doesn't fail it. slow/constant_time_when_busy.sh runs it ten times with every core busy, and slow/constant_time_catches_walks.sh checks that it catches a walk over the blocks in each of seven copies of the package.
- Holes don't slow the other calls. programs/large makes a million of each kind of call across an outage of almost 4,000,000 items, and fails if any million takes 20 seconds.
- The test for missing items is asked once about each.
- The other costs. Tests count the comparisons of building, of a search and of listing part of a long range, and the pieces and the batch that a listing keeps. Their times are only measured.
- A range or a position outside the array is refused, and so is a wrapped range with a bad start or length. That's checked on every call.

The tests also compare every call with a plain scan or sort, mostly on Ints, and minimums and maximums on records, Text and tuples too. With holes, they compare every call with a scan or sort of the present items, under a comparison that panics on a missing one. programs/large checks each kind of call on over two million items, and listings of 150,000 under faulty comparisons. test/programs.sh runs that, and test/optimized.sh runs it with the vector code.

Scripts in test/ and slow/ prove the programs in importers/, each as a project of its own.
