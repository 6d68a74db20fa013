import random
import range_extremes { RangeExtremes, Ties }
import ./model { Shape, erratic, going_round, sample, scan_round }

//                         0  1  2  3  4  5  6  7
const circle: List<Int> = [4, 1, 9, 6, 9, 3, 1, 7]

const nan = 0.0 / 0.0

//                           0    1    2    3    4    5    6    7    8    9
const readings: List<F64> = [nan, 5.0, nan, nan, 2.0, 8.0, nan, 2.0, 7.0, nan]

test "a range goes on at position 0, and ties follow its own order" {
  array = RangeExtremes.of(circle)
  expect array.wrapped_min_position(6, 4) == 6 and array.wrapped_max_position(6, 4) == 7
  expect array.wrapped_min_position(7, 2) == 0 and array.wrapped_max_position(7, 2) == 7
  expect RangeExtremes.of(circle, :rightmost).wrapped_min_position(6, 4) == 1
}

test "a range may go all the way round, and a start at the size stands for 0" {
  leftmost = RangeExtremes.of(circle)
  expect leftmost.wrapped_min_position(4, 8) == 6 and leftmost.wrapped_max_position(4, 8) == 4
  expect leftmost.wrapped_min_position(0, 8) == 1 and leftmost.wrapped_max_position(0, 8) == 2
  expect leftmost.wrapped_min_position(8, 8) == 1 and leftmost.wrapped_max_position(8, 8) == 2

  rightmost = RangeExtremes.of(circle, :rightmost)
  expect rightmost.wrapped_min_position(4, 8) == 1 and rightmost.wrapped_max_position(4, 8) == 2
}

test "a wrapped range needn't pass the end" {
  array = RangeExtremes.of(circle)
  expect array.wrapped_min_position(2, 3) == 3 and array.wrapped_max_position(2, 3) == 2
  expect array.wrapped_min_position(5, 3) == 6 and array.wrapped_max_position(5, 3) == 7
  expect RangeExtremes.of(circle, :rightmost).wrapped_max_position(2, 3) == 4
}

test "an empty wrapped range has no extreme" {
  array = RangeExtremes.of(circle)
  expect array.wrapped_min_position(3, 0) is none and array.wrapped_max_position(3, 0) is none

  empty = RangeExtremes<Int>.of([])
  expect empty.wrapped_min_position(0, 0) is none and empty.wrapped_max_position(0, 0) is none
}

test "a NaN is the largest in an array that leaves nothing out" {
  array = RangeExtremes.of(readings)
  expect array.wrapped_min_position(8, 4) == 1 and array.wrapped_max_position(8, 4) == 9
  expect RangeExtremes.of(readings, :rightmost).wrapped_max_position(8, 4) == 0
}

test "a winter runs from December to February" {
  days = RangeExtremes.of(sample(:rising, 365))
  expect days.wrapped_min_position(334, 90) == 0 and days.wrapped_max_position(334, 90) == 364
}

fn check_range(array: RangeExtremes<Int>, ties: Ties, start: Size, length: Size) {
  items = array.items()
  expect array.wrapped_min_position(start, length) == scan_round(items, start, length, ties, x => x)
  expect array.wrapped_max_position(start, length)
    == scan_round(items, start, length, ties, x => -x)
}

test "every wrapped range of a small array agrees with a scan" {
  ties = each(Ties.all)
  array = RangeExtremes.of(sample(each(Shape.all), each(0, 1, 2, 70)), ties)
  for start in 0..=array.size() {
    for length in 0..=array.size() { check_range(array, ties, start, length) }
  }
}

type Length = Int where 0 <= it <= 3000

test "long wrapped ranges agree with a scan" (shape: Shape, size: Length, ties: Ties, seed: u64) {
  array = RangeExtremes.of(sample(shape, size, seed), ties)
  var rng = random.new(seed)
  for _ in 0..20 {
    check_range(array, ties, rng.below(size + 1), rng.below(size + 1))
  }
}

test "a faulty comparison gives a position in the range, and the ordinary one if it doesn't wrap" (
  ties: Ties,
  seed: u64,
) {
  size = 500
  array = RangeExtremes(sample(:rising, size), erratic(_, _, seed), ties)
  var rng = random.new(seed)
  for start in 0..=size by 25 {
    for length in [rng.below(size + 1), size - start, size] {
      lowest = array.wrapped_min_position(start, length)
      highest = array.wrapped_max_position(start, length)
      positions = going_round(size, start, length)
      for found in [lowest, highest] {
        expect if found is some(best) { positions.has(best) } else { length == 0 }
      }

      first = start % size
      if first + length <= size {
        expect lowest == array.min_position(first, first + length)
        expect highest == array.max_position(first, first + length)
      }
    }
  }
}
