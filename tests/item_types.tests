// Worked examples on Texts, floats and the ends of Int. Most other tests use ordinary Ints.
import range_extremes { ExtremesWithHoles, RangeExtremes, Span }
import ./model { nan }

test "Texts are ranked in their usual order" {
  words: List<Text> = ["pear", "fig", "ash", "fig", "plum"]
  array = RangeExtremes.of(words)
  expect array.previous_smaller(3) == 2 and array.next_larger(0) == 4
  expect array.span_as_min(1) == Span { start: 0, end: 2 }
  expect array.span_as_min(3) == Span { start: 3, end: 5 }
  expect array.largest_first(0, 5).list() == [4, 0, 1, 3, 2]
  expect array.wrapped_min_position(3, 4) == 3
  expect RangeExtremes.of(words, :rightmost).wrapped_min_position(3, 4) == 1
}

test "a missing Text is left out, though it would be the smallest" {
  words: List<Text> = ["pear", "NA", "fig", "ash", "NA", "fig"]
  array = ExtremesWithHoles.of(words, word => word == "NA")
  expect array.min_position(0, 6) == 3 and array.max_position(0, 6) == 0
  expect array.next_smaller(0) == 2
  expect array.span_as_min(2) == Span { start: 0, end: 3 }
  expect array.smallest_first(0, 6).list() == [3, 2, 5, 0]

  rightmost = ExtremesWithHoles.of(words, word => word == "NA", :rightmost)
  expect rightmost.smallest_first(0, 6).list() == [3, 5, 2, 0]
}

test "both zeros tie in a listing, a search and a span, and so do NaNs" {
  array = RangeExtremes<F64>.of([0.0, nan, -0.0, -1.5, nan])
  expect array.smallest_first(0, 5).list() == [3, 0, 2, 1, 4]
  expect array.largest_first(0, 5).list() == [1, 4, 0, 2, 3]
  expect array.next_smaller(0) == 3 and array.next_larger(1) is none
  expect array.span_as_max(1) == Span { start: 0, end: 5 }
  expect array.span_as_max(4) == Span { start: 2, end: 5 }
}

test "the least and the greatest Int are ranked like any others" {
  (least, greatest) = (Int.min_value(), Int.max_value())
  array = RangeExtremes<Int>.of([greatest, least, 0, least, greatest])
  expect array.min_position(0, 5) == 1 and array.max_position(0, 5) == 0
  expect array.wrapped_min_position(2, 5) == 3 and array.wrapped_max_position(2, 5) == 4
  expect array.largest_first(0, 5).list() == [0, 4, 2, 1, 3]
}
