// The tests in tests/ see only what a user would. These have to look inside.

test "a listing keeps at most one more piece than it has yielded, however long its range" {
  array = RangeExtremes.of(List.filled_by(50_000, position => position * 7919 % 50_021))
  var listing = array.smallest_first(0, array.size())
  for taken in 0..100 {
    expect listing.pieces.size <= taken + 1
    expect listing.next() is not none
  }
}

test "a batch holds at most eight positions for each that was yielded, even if they're all tied" {
  spread = each(1, 3, 50_021)
  items = List.filled_by(50_000, position => position * 7919 % spread)
  array = RangeExtremes.of(items, each(Ties.all))
  var listing = array.smallest_first(0, array.size())
  for taken in 0..4000 {
    if listing.batches is some(batches) { expect batches.ready.size <= 8 * taken }

    expect listing.next() is not none
  }
}
