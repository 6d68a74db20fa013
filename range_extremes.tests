// The tests in tests/ see only what a user would. This one has to look inside.

test "a listing keeps at most one more piece than it has yielded, however long its range" {
  array = RangeExtremes.of(List.filled_by(50_000, position => position * 7919 % 50_021))
  var listing = array.smallest_first(0, array.size())
  for taken in 0..100 {
    expect listing.pieces.size <= taken + 1
    expect listing.next() is not none
  }
}
