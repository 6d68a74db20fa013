// The tests in tests/ see only what a user would. These have to look inside.
import ./tests/model { Shape, sample }

test "a listing keeps at most one more piece than it has yielded, however long its range" {
  array = RangeExtremes.of(List.filled_by(50_000, position => position * 7919 % 50_021))
  var listing = array.smallest_first(0, array.size())
  for taken in 0..100 {
    expect listing.pieces.heap.size <= taken + 1
    expect listing.next() is not none
  }
}

test "a batch holds at most eight positions for each that was yielded, even if they're all tied" {
  spread = each(1, 3, 50_021)
  items = List.filled_by(50_000, position => position * 7919 % spread)
  array = RangeExtremes.of(items, each(Ties.all))
  var listing = array.smallest_first(0, array.size())
  for taken in 0..4000 {
    if listing.batches is some(batches) { expect batches.ready.ordinals.size <= 8 * taken }

    expect listing.next() is not none
  }
}

// A comparison can't count its own calls, so this does. Each item has to be compared with its
// neighbor, so the lower limit shows that the count sees every thread's calls.
fn build(items: [Int], ties: Ties) -> RangeExtremes<Int> {
  tested claim Comparison.is_less.calls.size <= 5 * items.size
  tested claim Comparison.is_less.calls.size >= items.size - 1

  RangeExtremes.of(copy items, ties)
}

// The largest size is built in three chunks.
test "building takes at most five comparisons for each item" {
  set_time_limit(120s)
  size = each(1, 65, 16_384, 33_000)
  expect build(sample(each(Shape.all), size), each(Ties.all)).size() == size
}

// The limits aren't read from the listing's constants. Once it has yielded 1/128 of its range, each
// position may also pay for its share of a pass, and for sorting a batch that's eight times as
// many.
fn take_best(array: RangeExtremes<Int>, count: Size) -> Size {
  spec heap_cost = 4 + 3 * count.bit_width()
  spec is_early = count <= max(array.size() / 128, 512)
  spec batch_cost = if is_early { 0 } else { 128 + 8 * count.bit_width() }

  tested claim Comparison.is_less.calls.size <= 3 + count * (heap_cost + batch_cost)

  var listing = array.smallest_first(0, array.size()), taken = 0
  while taken < count and listing.next() is not none { taken += 1 }
  taken
}

// The counts are just past the heap's fewest steps, on both sides of the first batch, and in the
// second.
test "a listing of a long range pays only for the positions that are taken" {
  set_time_limit(120s)
  array = RangeExtremes.of(sample(each(Shape.scattered, Shape.few_values, Shape.falling), 256_000))
  count = each(0, 10, 513, 2000, 2001, 12_000)
  expect take_best(array, count) == count
}
