import range_extremes { ExtremesWithHoles, RangeExtremes }
import sim
import tasks

fn panics(call: concurrent fn() -> Bool) -> Bool {
  sim.allow_panics(7)  // No test makes more calls than this.
  _ = tasks.isolated(f: call) catch _ { return true }
  false
}

test "a range that's backward or outside the array is refused, even if it's empty" {
  array = RangeExtremes<Int>.of([5, 3, 8])
  (start, end) = each((-1, 2), (0, 4), (2, 1), (4, 4), (-1, -1))
  expect panics(() => array.min_position(start, end) is none)
  expect panics(() => array.max_position(start, end) is none)
  expect panics(() => array.smallest_first(start, end).count() == 0)
  expect panics(() => array.largest_first(start, end).count() == 0)
  expect panics(() => array.present_count(start, end) == 0)
}

test "a position is refused exactly when it's outside the array" {
  array = RangeExtremes<Int>.of([5, 3, 8])
  position = each(-1..=3)
  is_outside = position is -1 | 3
  expect panics(() => array.previous_smaller(position) is none) == is_outside
  expect panics(() => array.next_smaller(position) is none) == is_outside
  expect panics(() => array.previous_larger(position) is none) == is_outside
  expect panics(() => array.next_larger(position) is none) == is_outside
  expect panics(() => array.span_as_min(position).start == 0) == is_outside
  expect panics(() => array.span_as_max(position).start == 0) == is_outside
  expect panics(() => array.is_missing(position)) == is_outside
}

test "a wrapped range is refused exactly when its start or its length is outside 0 to the size" {
  array = RangeExtremes<Int>.of([4, 1, 9, 6, 9, 3, 1, 7])
  start = each(Int.min_value(), -1, 0, 8, 9, Int.max_value())
  length = each(Int.min_value(), -1, 0, 8, 9, Int.max_value())
  is_bad = not (start is 0 | 8 and length is 0 | 8)
  expect panics(() => array.wrapped_min_position(start, length) is none) == is_bad
  expect panics(() => array.wrapped_max_position(start, length) is none) == is_bad
}

test "an ordinary range doesn't wrap" {
  array = RangeExtremes<Int>.of([4, 1, 9, 6, 9, 3, 1, 7])
  expect panics(() => array.min_position(6, 2) is none)
}

// Either the first and last items are missing, or they all are.
fn with_holes() -> ExtremesWithHoles<Int> {
  ExtremesWithHoles<Int>.of([-1, each(3, -1), -1], item => item < 0)
}

test "an array with holes refuses a range that's backward or outside it" {
  array = with_holes()
  (start, end) = each((-1, 2), (0, 4), (2, 1), (3, 2), (4, 4), (-1, -1))
  expect panics(() => array.min_position(start, end) is none)
  expect panics(() => array.max_position(start, end) is none)
  expect panics(() => array.smallest_first(start, end).count() == 0)
  expect panics(() => array.largest_first(start, end).count() == 0)
  expect panics(() => array.present_count(start, end) == 0)
}

test "an array with holes refuses just the wrapped ranges with a bad start or length" {
  array = with_holes()
  start = each(Int.min_value(), -1, 0, 3, 4, Int.max_value())
  length = each(Int.min_value(), -1, 0, 3, 4, Int.max_value())
  is_bad = not (start is 0 | 3 and length is 0 | 3)
  expect panics(() => array.wrapped_min_position(start, length) is none) == is_bad
  expect panics(() => array.wrapped_max_position(start, length) is none) == is_bad
}

test "an array with holes refuses just the positions that are outside it" {
  array = with_holes()
  position = each(-1..=3)
  is_outside = position is -1 | 3
  expect panics(() => array.previous_smaller(position) is none) == is_outside
  expect panics(() => array.next_smaller(position) is none) == is_outside
  expect panics(() => array.previous_larger(position) is none) == is_outside
  expect panics(() => array.next_larger(position) is none) == is_outside
  expect panics(() => array.span_as_min(position).start == 0) == is_outside
  expect panics(() => array.span_as_max(position).start == 0) == is_outside
  expect panics(() => array.is_missing(position)) == is_outside
}
