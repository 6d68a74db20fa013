import random
import range_extremes { ExtremesWithHoles, RangeExtremes, Ties }
import ./model {
  Gaps, Shape, erratic, freeze, going_round, hole, is_erratic, punched, readings, sample,
  scan_round,
}

//                         0  1  2  3  4  5  6  7
const circle: List<Int> = [4, 1, 9, 6, 9, 3, 1, 7]

test "a range goes on at position 0, and ties follow its own order" {
  array = RangeExtremes.of(circle)
  expect array.wrapped_min_position(6, 4) == 6 and array.wrapped_max_position(6, 4) == 7
  expect array.wrapped_min_position(7, 2) == 0 and array.wrapped_max_position(7, 2) == 7
  expect RangeExtremes.of(circle, :rightmost).wrapped_min_position(6, 4) == 1
}

test "a range may go all the way round, and a start at the size stands for 0" {
  leftmost = RangeExtremes.of(circle)
  expect leftmost.wrapped_min_position(4, 8) == 6 and leftmost.wrapped_max_position(4, 8) == 4
  expect leftmost.wrapped_min_position(0, 8) == 1 and leftmost.wrapped_max_position(0, 8) == 2
  expect leftmost.wrapped_min_position(8, 8) == 1 and leftmost.wrapped_max_position(8, 8) == 2

  rightmost = RangeExtremes.of(circle, :rightmost)
  expect rightmost.wrapped_min_position(4, 8) == 1 and rightmost.wrapped_max_position(4, 8) == 2
}

test "a wrapped range needn't pass the end" {
  array = RangeExtremes.of(circle)
  expect array.wrapped_min_position(2, 3) == 3 and array.wrapped_max_position(2, 3) == 2
  expect array.wrapped_min_position(5, 3) == 6 and array.wrapped_max_position(5, 3) == 7
  expect RangeExtremes.of(circle, :rightmost).wrapped_max_position(2, 3) == 4
}

test "an empty wrapped range has no extreme" {
  array = RangeExtremes.of(circle)
  expect array.wrapped_min_position(3, 0) is none and array.wrapped_max_position(3, 0) is none

  empty = RangeExtremes<Int>.of([])
  expect empty.wrapped_min_position(0, 0) is none and empty.wrapped_max_position(0, 0) is none
}

test "a NaN is the largest in an array that leaves nothing out" {
  array = RangeExtremes.of(readings)
  expect array.wrapped_min_position(8, 4) == 1 and array.wrapped_max_position(8, 4) == 9
  expect RangeExtremes.of(readings, :rightmost).wrapped_max_position(8, 4) == 0
}

test "a winter runs from December to February" {
  days = RangeExtremes.of(sample(:rising, 365))
  expect days.wrapped_min_position(334, 90) == 0 and days.wrapped_max_position(334, 90) == 364
}

test "a wrapped range's minimum or maximum is its best present item" {
  array = ExtremesWithHoles.skipping_nans(readings)
  expect array.wrapped_min_position(7, 8) == 7 and array.wrapped_max_position(7, 8) == 8
  expect array.wrapped_min_position(9, 2) is none and array.wrapped_max_position(9, 2) is none
  expect array.wrapped_min_position(9, 3) == 1 and array.wrapped_max_position(9, 3) == 1
  expect ExtremesWithHoles.skipping_nans(readings, :rightmost).wrapped_min_position(7, 8) == 4
}

// Lets the checks below ask either kind of array for a range's minimum and its maximum.
trait Extremes {
  extremes(self, start: Int, end: Int) -> [Size?; 2]
  wrapped_extremes(self, start: Int, length: Int) -> [Size?; 2]
}

RangeExtremes<T> is Extremes {
  fn extremes(self, start: Int, end: Int) -> [Size?; 2] {
    [@min_position(start, end), @max_position(start, end)]
  }

  fn wrapped_extremes(self, start: Int, length: Int) -> [Size?; 2] {
    [@wrapped_min_position(start, length), @wrapped_max_position(start, length)]
  }
}

ExtremesWithHoles<T> is Extremes {
  fn extremes(self, start: Int, end: Int) -> [Size?; 2] {
    [@min_position(start, end), @max_position(start, end)]
  }

  fn wrapped_extremes(self, start: Int, length: Int) -> [Size?; 2] {
    [@wrapped_min_position(start, length), @wrapped_max_position(start, length)]
  }
}

fn check_range(array: any Extremes, items: [Int], ties: Ties, start: Size, length: Size) {
  [lowest, highest] = array.wrapped_extremes(start, length)
  expect lowest == scan_round(items, start, length, ties, item => item)
  expect highest == scan_round(items, start, length, ties, item => -item)
}

test "every wrapped range of a small array agrees with a scan" {
  ties = each(Ties.all)
  array = RangeExtremes.of(sample(each(Shape.all), each(0, 1, 2, 70)), ties)
  for start in 0..=array.size() {
    for length in 0..=array.size() { check_range(array, array.items(), ties, start, length) }
  }
}

type Length = Int where 0 <= it <= 3000

test "long wrapped ranges agree with a scan" (shape: Shape, size: Length, ties: Ties, seed: u64) {
  array = RangeExtremes.of(sample(shape, size, seed), ties)
  var rng = random.new(seed)
  for _ in 0..20 {
    check_range(array, array.items(), ties, rng.below(size + 1), rng.below(size + 1))
  }
}

test "every wrapped range of a small array agrees with a scan of its present items" {
  items = punched(sample(each(Shape.few_values, Shape.scattered), each(0, 1, 70)), each(Gaps.all))
  ties = each(Ties.all)
  array = freeze(items, ties)
  for start in 0..=items.size {
    for length in 0..=items.size { check_range(array, array.items(), ties, start, length) }
  }
}

test "long wrapped ranges agree with a scan of their present items" (
  shape: Shape,
  gaps: Gaps,
  size: Length,
  ties: Ties,
  seed: u64,
) {
  array = freeze(punched(sample(shape, size, seed), gaps, seed), ties)
  var rng = random.new(seed)
  for _ in 0..10 {
    check_range(array, array.items(), ties, rng.below(size + 1), rng.below(size + 1))
  }
}

// Checks what holds whatever the comparison says, from one start in each `stride`.
fn check_faulty(array: any Extremes, items: [Int], stride: Size, seed: u64) {
  var rng = random.new(seed)
  for start in 0..=items.size by stride {
    for length in [rng.below(items.size + 1), items.size - start, items.size] {
      answers = array.wrapped_extremes(start, length)
      present = going_round(items.size, start, length).filter(at => items[at] != hole)
      for found in answers {
        expect if found is some(best) { present.has(best) } else { present.is_empty() }
      }

      first = start % items.size
      if first + length <= items.size { expect answers == array.extremes(first, first + length) }
    }
  }
}

test "a faulty comparison gives a position in the range, and the ordinary one if it doesn't wrap" (
  ties: Ties,
  seed: u64,
) {
  items = sample(:rising, 500)
  check_faulty(RangeExtremes(items, erratic(_, _, seed), ties), items, 25, seed)
}

test "a faulty comparison gives a present item in the range, and the ordinary one if it doesn't wrap" {
  items = punched(sample(:rising, 1000), each(Gaps.all))
  array = ExtremesWithHoles(items, item => item == hole, is_erratic(_, _, 1), each(Ties.all))
  check_faulty(array, items, 5, 1)
}
