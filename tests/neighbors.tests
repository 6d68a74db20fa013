import range_extremes { RangeExtremes, Ties }
import ./model { Shape, erratic, sample, scan_left, scan_right }

test "an equal item is neither smaller nor larger, whichever side wins ties" {
  array = RangeExtremes<Int>.of([8, 1, 5, 5, 5, 9, 2], each(Ties.all))
  expect array.previous_smaller(3) == 1 and array.next_smaller(3) == 6
  expect array.previous_larger(3) == 0 and array.next_larger(3) == 5
  expect array.previous_smaller(1) is none and array.next_smaller(1) is none
  expect array.previous_larger(0) is none and array.next_larger(6) is none
}

test "every item's nearest smaller and larger items are those that a scan finds" {
  items = sample(each(Shape.all), each(1, 2, 64, 700))
  array = RangeExtremes.of(items, each(Ties.all))
  for position, item in items {
    expect array.previous_smaller(position) == scan_left(items, position, other => other < item)
    expect array.next_smaller(position) == scan_right(items, position, other => other < item)
    expect array.previous_larger(position) == scan_left(items, position, other => other > item)
    expect array.next_larger(position) == scan_right(items, position, other => other > item)
  }
}

test "a faulty comparison still gives a neighbor on the right side" (ties: Ties, seed: u64) {
  array = RangeExtremes(sample(:rising, 100), erratic(_, _, seed), ties)
  for position in 0..array.size() {
    for found in [array.previous_smaller(position), array.previous_larger(position)] {
      if found is some(other) { expect other < position }
    }

    for found in [array.next_smaller(position), array.next_larger(position)] {
      if found is some(other) { expect position < other < array.size() }
    }
  }
}
