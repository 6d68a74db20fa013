# range_extremes
A frozen array that locates the minimum or maximum of any range in constant time, and lazily lists a range's best items in order. It's for programs that ask about ranges far more often than their data changes.

Add it to a program with `stet add PATH/TO/THIS/FOLDER me/range_extremes`, and then:

```stet
import me/range_extremes { RangeExtremes, Span }

test "a first look" {
  //                                0  1  2  3  4  5  6
  heights = RangeExtremes<Int>.of([5, 2, 8, 6, 9, 2, 7])
  expect heights.min_position(0, 7) == 1  // It ties with 5, and the leftmost wins.
  expect heights.max_position(0, 4) == 2
  expect heights.previous_smaller(3) == 1 and heights.next_smaller(3) == 5
  expect heights.span_as_min(3) == Span { start: 2, end: 5 }
  expect heights.smallest_first(2, 7).list() == [5, 3, 6, 2, 4]
}

fn is_shorter(a: Text, b: Text) -> Bool { a.size < b.size }

test "a comparison of your own, with ties to the right" {
  words = RangeExtremes<Text>(["fig", "banana", "ash", "pear"], is_shorter, :rightmost)
  expect words.min_position(0, 4) is some(shortest) and words.items()[shortest] == "ash"
}
```

demo/main.stet is a whole program that uses the package.

## Calls
Every answer is a position in `items()`. A range includes its start and not its end, as a slice does. A range that's backward or outside the array panics, and so does a position that's outside it.

| Call | What it gives | Time |
|-|-|-|
| `RangeExtremes.of(items, ties)` | An array of items that `<` can compare. As in `sort`, a NaN is larger than everything else. `ties` is `:leftmost`, which is the default, or `:rightmost`. | n |
| `RangeExtremes(items, is_less, ties)` | The same, with your own comparison. That's a named function, written with `<` and not `<=`, as for a sort. | n |
| `items()`, `size()` | The items as they were given, and their number | 1 |
| `min_position(start, end)`, `max_position(start, end)` | Where the range's smallest or largest item is, or none if the range is empty | 1 |
| `previous_smaller(position)`, `next_smaller(position)`, `previous_larger(position)`, `next_larger(position)` | The nearest strictly smaller or larger item on that side, or none | log of the distance |
| `span_as_min(position)`, `span_as_max(position)` | The widest range whose `min_position` or `max_position` is this position. It stops at an equal item that wins the tie. | log of its length |
| `smallest_first(start, end)`, `largest_first(start, end)` | An iterator over the range's positions, best first. Tied items come from the side that wins ties. | k log k for the first k |

Each position has a 32-bit mask that describes the order within its block of 32, and a sparse table holds the winners of runs of blocks. There's a set for minimums and one for maximums, which together add about 16 bytes to each item in an array of millions. Strictly, the table takes (n / 32) log n to build.

With a million random Ints, building took about 25 ms, a minimum 15 to 50 ns, a nearest smaller item 15 to 20 ns, and a range's ten smallest under 1 µs. To put the whole of a long range in order, sort it, which is faster than listing it. bench/main.stet measures your own machine: build it with `stet build bench/main.stet -o tmp/bench`, and run `tmp/bench 1000000`.

## What's proved
If the comparison is a proper one (a strict weak order):
- A minimum or maximum is the position that a full scan would find, with ties going to the chosen side.
- No item that's nearer than the nearest smaller or larger one is smaller or larger too, and the answer is none only if there's no such item.
- An item is the extreme of its whole span, and would lose to the item just past either end.
- Each position that a listing yields is better than all that are still to come, or wins the tie.

Whatever the comparison says, as long as it returns:
- A minimum or maximum calls it at most three times, and is inside the range. It's none exactly when the range is empty.
- A nearest smaller or larger item is on the side that was asked for, and the comparison does call it smaller or larger.
- A listing yields each position of its range exactly once, and no other.
- No call with a range or a position inside the array panics or runs forever, short of running out of memory.

The proofs are checked for Int items with any comparison. For F64, they also show that `of` makes a proper comparison, NaNs included, and check `max_position`. Other types run the same code, and Text and tuples are only tested. terms.stet defines the claims' words, and proved.stet has the claims about several calls.

## What's only tested
- The costs, apart from the three comparisons. Tests count the comparisons of building and of a search, and the pieces that a listing keeps. The times are only measured.
- A range or a position outside the array is refused. That's checked on every call.

The tests also compare every call with a plain scan or sort, and test/large.stet checks minimums, maximums, `previous_smaller` and a listing on two million items.
