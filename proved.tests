// Generated calls can't make a listing, so this gives `advance` one, and takes it into batches.
test "a listing ends after its last position, whatever the comparison says" (
  pairs: [(Int, Int); 6],
) {
  items = List.filled_by(600, position => position * 7 % 5)
  array = RangeExtremes(items, is_listed(_, _, pairs))
  var listing = array.smallest_first(0, items.size)
  for _ in 0..items.size { expect advance(edit listing) is not none }
  expect advance(edit listing) is none
}

test "a listing with holes ends after its last present position, whatever the comparison says" (
  pairs: [(Int, Int); 6],
) {
  items = List.filled_by(750, position => position * 7 % 5)
  array = ExtremesWithHoles(items, item => item == 0, is_listed(_, _, pairs))
  var listing = array.smallest_first(0, items.size)
  for _ in 0..600 { expect advance_with_holes(edit listing) is not none }
  expect advance_with_holes(edit listing) is none
}
