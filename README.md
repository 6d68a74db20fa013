# range_extremes
This package finds the smallest or largest item in any range of an array, in constant time. You give it the items once, and they can't change after that, so it suits a program that asks about its data far more often than the data changes. It can also find the nearest smaller or larger item, and list a range's best items in order.

The next two sections are all that you need to start. If your program makes claims or says `must not panic`, read [Limits](#limits) too.

## Getting started
In your project, run `stet add PATH/TO/THIS/FOLDER me/range_extremes`. Then put this in src/main.stet, and run `stet run src/main.stet`.

```stet
import me/range_extremes { RangeExtremes }

fn main() {
  // Positions:                    0  1  2  3  4  5  6
  heights = RangeExtremes<Int>.of([5, 2, 8, 6, 9, 2, 7])

  // The answer is none if the range is empty.
  if heights.min_position(2, 5) is some(lowest) {
    Console.print("The lowest of 2..5 is {heights.items()[lowest]}, at position {lowest}.")
  }

  Console.print("From the highest down: {heights.largest_first(0, 7).list()}")
}
```

It prints:

```text
The lowest of 2..5 is 6, at position 3.
From the highest down: [4, 2, 6, 3, 0, 1, 5]
```

Answers are positions, and not items. A range includes its start and leaves out its end, as a slice does. A call panics if its range is backward, or if its range or position is outside the array.

## Calls
There are two ways to build an array:
- `RangeExtremes.of(items)` takes items that `<` can compare. As in `sort`, an item that is or contains a NaN is larger than all others.
- `RangeExtremes(items, is_less)` takes your own comparison. That's a named function, written with `<` and not `<=`, such as `fn is_shorter(a: Text, b: Text) -> Bool { a.size < b.size }`.

The leftmost item wins a tie, unless you pass `:rightmost` as a last argument.

| Call | What it gives | Time |
|-|-|-|
| `min_position(start, end)`, `max_position(start, end)` | Where the range's smallest or largest item is, or none if the range is empty | Constant |
| `wrapped_min_position(start, length)`, `wrapped_max_position(start, length)` | The same, for a [range that wraps](#ranges-that-wrap) | Constant |
| `previous_smaller(position)`, `next_smaller(position)`, `previous_larger(position)`, `next_larger(position)` | The nearest strictly smaller or larger item on that side, or none | Log of the distance |
| `span_as_min(position)`, `span_as_max(position)` | The widest range whose minimum or maximum is at this position, as a `Span { start, end }`. It stops at an equal item that wins the tie. | Log of its length |
| `smallest_first(start, end)`, `largest_first(start, end)` | A *listing*, which is an iterator over the range's positions, best first. Tied items come from the side that wins ties. | k log k for the first k |
| `items()`, `size()` | The items as you gave them, and their number | Constant |
| `is_missing(position)`, `present_count(start, end)` | Whether an item is [missing](#missing-items), and how many of a range's aren't | Constant |

programs/demo/main.stet is a longer example.

## Ranges that wrap
If your array is a circle, such as the months of a year, use the two wrapped calls. They take a start and a **length**, and position 0 follows the array's last. So on twelve months, `wrapped_min_position(11, 3)` looks at positions 11, 0 and 1.

The start and the length are each from 0 to `size()`, and anything else panics. A start of `size()` stands for position 0. A tie goes to the first item that's met from the start, or with `:rightmost`, to the last.

## Missing items
If some items are missing, build an `ExtremesWithHoles`, which leaves them out of every answer. They stay in `items()`, so the positions are still the ones that you gave.

```stet
import me/range_extremes { ExtremesWithHoles }

fn main() {
  levels = ExtremesWithHoles<Int>.of([12, -9999, 7, 30], level => level == -9999)
  Console.print("From the lowest up: {levels.smallest_first(0, 4).list()}")
}
```

It prints:

```text
From the lowest up: [2, 0, 3]
```

Your test is asked once about each item, while the array is built. `ExtremesWithHoles.skipping_nans(items)` leaves out each item that is or contains a NaN. `ExtremesWithHoles(items, is_missing, is_less)` takes your own comparison, which is never given a missing item. All three can take `:rightmost` too.

This is a separate type from `RangeExtremes`, with the same calls and the same bounds on their time:
- A minimum or a maximum is none if the range has no present item.
- A search for a nearest item steps over missing ones. From a missing item, it gives none.
- A span runs across missing items, up to a present one that wins, or to the array's end. A missing item's span is the empty range at its position.
- A listing, which is a `ListingWithHoles`, has only the present positions.

## Limits
- **One step of a long listing can stall.** Once a listing has yielded 1/128 of its range's present items, and at least 512, it works out the rest in sorted batches. The call that starts a batch passes over the whole range. The longest took 32 ms on a million items, and 3.7 seconds on twenty million.
- **A program that says `must not panic` can't be released with this package,** and its proof takes minutes to fail. Write `must only panic explicitly` instead.
- **`claim never panics` and `claim terminates` cover every comparison that your program stores for that item type,** on any two items. If one may panic or never end, give its array an item type of its own, such as `data Id { number: Int }`.
- **A program with both kinds of array may wait for a listing's proofs** that it doesn't rely on. That can take about a minute, the first time.

[PROVING.md](PROVING.md) has an example of each way round, and shows how your own claims can rely on the package's.

## What's proved
A comparison is *proper* if it returns for any two present items, and is a strict weak order, as a sort needs. For Int and F64, `of` makes a proper one, NaNs included. With a proper comparison:
- A minimum or a maximum, wrapped or not, is the position that a full scan of the present items would find, with ties going to the chosen side.
- A search finds the nearest smaller or larger item on its side, and gives none only if there is none, or if it started from a missing item.
- A present item wins its whole span, and would lose to the item just past either end.
- Each position that a listing yields is better than all that are still to come, or wins the tie.

Even with a faulty comparison, as long as it returns:
- A minimum or a maximum takes at most three comparisons, and is inside its range. It's none exactly when the range has no present item.
- A wrapped range that doesn't pass the end has the same answer as the ordinary range of those positions.
- A nearest item is on the side that you asked for, and the comparison does call it smaller or larger. A present item is inside its own span.
- A listing yields each present position of its range exactly once, and no other. Without holes, it makes no batch for the first 1/128 of its range, or for its first 512 positions.
- An item is missing exactly when your test said so. `is_missing` and `present_count` are exact, and compare nothing.
- A missing item is never an answer, and never reaches your comparison. A search from one finds none, and its span is empty.
- Building, listing and every call with a range or a position inside the array come to an end, and don't panic, short of running out of memory.

These are proved for Ints with any comparison, with or without holes. Without holes, they're also proved for a record that's compared by an Int field. For F64, the proofs cover only an ordinary range's minimum and maximum with `of`, and its maximum with `skipping_nans`. Other types and calls run the same code, but are proved only when your program relies on them. The proofs assume that std works as it says, and that your test for missing items returns, changes nothing and uses no ports.

## What's only tested
- That a minimum, a maximum or `present_count` takes constant time is only timed. The test fails if ranges of 2,000,000 items take three times as long as ranges of 10,000, so slighter growth could pass.
- The costs of building, searching and listing are only tested, mostly by counting comparisons. Another test times the calls across a hole of almost 4,000,000 items.
- That your test for missing items is asked just once about each is only tested.
- A bad range or position is refused by a check on every call, which the tests try.

The tests also compare every call with a plain scan or sort, with and without holes. Most use Ints, and some use floats, Texts, tuples and records.

## Speed and memory
Building takes time about in proportion to the number of items. With a million random Ints on four cores, it took about 5 ms. A minimum or a nearest item then took 10 to 20 ns, a range's ten smallest took under 1 µs, and listing them all took about 50 ns each. Building a large array, and making a large batch, use all the cores that are idle.

The index adds about 1.4 bytes to each item. With holes, it adds about 9.4 bytes for each present item, and a quarter of a byte for every item.

To measure your own machine, or to change the package, see [AGENTS.md](AGENTS.md).
