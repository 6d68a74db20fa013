// The tests in tests/ see only what a user would. These have to look inside.
import ./tests/model { Shape, sample }

test "a listing keeps at most one more piece than it has yielded, however long its range" {
  array = RangeExtremes.of(List.filled_by(50_000, position => position * 7919 % 50_021))
  var listing = array.smallest_first(0, array.size())
  for taken in 0..100 {
    expect listing.pieces.size <= taken + 1
    expect listing.next() is not none
  }
}

test "a batch holds at most eight positions for each that was yielded, even if they're all tied" {
  spread = each(1, 3, 50_021)
  items = List.filled_by(50_000, position => position * 7919 % spread)
  array = RangeExtremes.of(items, each(Ties.all))
  var listing = array.smallest_first(0, array.size())
  for taken in 0..4000 {
    if listing.batches is some(batches) { expect batches.ready.size <= 8 * taken }

    expect listing.next() is not none
  }
}

// A comparison can't count its own calls, so this does. Each item has to be compared with its
// neighbor, so the lower limit shows that the count sees every thread's calls.
fn build(items: [Int], ties: Ties) -> RangeExtremes<Int> {
  tested claim Comparison.is_less.calls.size <= 5 * items.size
  tested claim Comparison.is_less.calls.size >= items.size - 1

  RangeExtremes.of(copy items, ties)
}

// The largest size is built in three chunks.
test "building takes at most five comparisons for each item" {
  set_time_limit(120s)
  size = each(1, 65, 16_384, 33_000)
  expect build(sample(each(Shape.all), size), each(Ties.all)).size() == size
}
