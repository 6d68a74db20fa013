// Checks two million items, which is more than the other tests can afford, against answers that are
// worked out in one pass.
import random
import range_extremes { RangeExtremes }

const size = 2_000_003

fn main() {
  var rng = random.new(1), height = 0
  items = List.filled_by(size, _ => {
    height += rng.below(21) - 10
    height
  })

  array = RangeExtremes.of(items)
  check_growing_ranges(array, 17)
  check_neighbors(array)
  check_listing(array)
}

fn check_growing_ranges(array: RangeExtremes<Int>, start: Size) {
  items = array.items()
  var lowest = start, highest = start
  for last in start..size {
    if items[last] < items[lowest] { lowest = last }
    if items[last] > items[highest] { highest = last }
    if array.min_position(start, last + 1) != lowest { panic("wrong minimum up to {last}") }
    if array.max_position(start, last + 1) != highest { panic("wrong maximum up to {last}") }
  }
}

fn check_neighbors(array: RangeExtremes<Int>) {
  items = array.items()
  var rising = List<Size>()
  for position, item in items {
    while rising.last() is some(top) and items[top] >= item { _ = rising.pop() }
    if array.previous_smaller(position) != rising.last() { panic("wrong neighbor of {position}") }
    rising.push(position)
  }
}

fn check_listing(array: RangeExtremes<Int>) {
  var positions = List.filled_by(size, position => Size(position))
  positions.sort_by_int(position => array.items()[position])
  if array.smallest_first(0, size).list() != positions { panic("the listing isn't a stable sort") }
}
