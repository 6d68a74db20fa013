import random
import range_extremes { RangeExtremes, Ties }
import ./model { Shape, erratic, random_range, sample, scan_left, scan_right }

test "an equal item is neither smaller nor larger, whichever side wins ties" {
  array = RangeExtremes<Int>.of([8, 1, 5, 5, 5, 9, 2], each(Ties.all))
  expect array.previous_smaller(3) == 1 and array.next_smaller(3) == 6
  expect array.previous_larger(3) == 0 and array.next_larger(3) == 5
  expect array.previous_smaller(1) is none and array.next_smaller(1) is none
  expect array.previous_larger(0) is none and array.next_larger(6) is none
}

fn check_neighbors(array: RangeExtremes<Int>, position: Size) {
  items = array.items()
  item = items[position]
  expect array.previous_smaller(position) == scan_left(items, position, other => other < item)
  expect array.next_smaller(position) == scan_right(items, position, other => other < item)
  expect array.previous_larger(position) == scan_left(items, position, other => other > item)
  expect array.next_larger(position) == scan_right(items, position, other => other > item)
}

test "every item's nearest smaller and larger items are those that a scan finds" {
  items = sample(each(Shape.all), each(1, 2, 64, 700))
  array = RangeExtremes.of(items, each(Ties.all))
  for position in 0..items.size { check_neighbors(array, position) }
}

test "nearest smaller and larger items that are many blocks away are those that a scan finds" {
  items = sample(each(Shape.all), 20_000)
  array = RangeExtremes.of(items, each(Ties.all))
  var rng = random.new(1)

  // A range's extremes have no better item nearby.
  for _ in 0..20 {
    (start, end) = random_range(edit rng, items.size)
    for found in [array.min_position(start, end), array.max_position(start, end)] {
      if found is some(position) { check_neighbors(array, position) }
    }
  }
}

test "a faulty comparison still gives a neighbor on the right side" (ties: Ties, seed: u64) {
  array = RangeExtremes(sample(:rising, 300), erratic(_, _, seed), ties)
  for position in 0..array.size() {
    for found in [array.previous_smaller(position), array.previous_larger(position)] {
      if found is some(other) { expect other < position }
    }

    for found in [array.next_smaller(position), array.next_larger(position)] {
      if found is some(other) { expect position < other < array.size() }
    }
  }
}
