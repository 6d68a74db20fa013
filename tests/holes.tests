import random
import range_extremes { ExtremesWithHoles, RangeExtremes, Span, Ties }
import ./model {
  Gaps, Shape, freeze, hole, is_erratic, is_lower_reading, is_widest, nan, punched, random_range,
  readings, sample, scan_left, scan_present, scan_right, sorted_positions,
}

const coded: List<Int> = [12, hole, 7, hole, 30, 7]

test "a minimum or a maximum is the best present item" {
  array = ExtremesWithHoles.skipping_nans(readings)
  expect array.min_position(0, 10) == 4 and array.max_position(0, 10) == 5
  expect array.min_position(0, 4) == 1 and array.max_position(6, 10) == 8
  expect array.min_position(2, 4) is none and array.max_position(2, 4) is none
  expect ExtremesWithHoles.skipping_nans(readings, :rightmost).min_position(0, 10) == 7
  expect freeze(coded).min_position(0, 6) == 2 and freeze(coded).max_position(0, 6) == 4
}

test "missing items keep their places, and aren't counted as present" {
  array = ExtremesWithHoles.skipping_nans(readings)
  expect array.size() == 10 and array.items().map(x => x.bits()) == readings.map(x => x.bits())
  expect array.present_count(0, 10) == 5 and array.present_count(3, 6) == 2
  expect array.present_count(2, 4) == 0 and array.present_count(4, 4) == 0
  expect array.is_missing(3) and not array.is_missing(4)
}

test "a RangeExtremes has no missing item, and a NaN is its largest" {
  array = RangeExtremes.of(readings)
  expect array.max_position(0, 10) == 0 and array.min_position(2, 4) == 2
  expect not array.is_missing(each(0..10)) and array.present_count(0, 10) == 10
}

test "an item that contains a NaN is missing, and an infinity isn't" {
  pairs = ExtremesWithHoles<(Int, F64)>.skipping_nans([(9, nan), (2, F64.infinity()), (0, nan)])
  expect pairs.min_position(0, 3) == 1 and pairs.max_position(0, 3) == 1

  lists = ExtremesWithHoles<List<F64>>.skipping_nans([[0.0, nan], [], [1.0]])
  expect lists.is_missing(0) and lists.present_count(0, 3) == 2
}

test "a NaN that the test lets in is the largest" {
  array = ExtremesWithHoles.of(readings, reading => reading == 2.0)
  expect array.min_position(0, 10) == 1 and array.max_position(0, 10) == 0
}

// It can't be copied, compared with `==` or put in a Frozen.
unique type Probe { depth: Int, is_bad: Bool } cleanup retrieve(depth)

fn retrieve(_depth: Int) {}

fn is_shallower(a: Probe, b: Probe) -> Bool { a.depth < b.depth }

test "items may be of any type" {
  probes = List.filled_by(4, depth => Probe { depth, is_bad: depth % 3 == 0 })
  array = ExtremesWithHoles(probes, probe => probe.is_bad, is_shallower)
  expect array.min_position(0, 4) == 1 and array.max_position(0, 4) == 2
}

test "the test is asked once about each item, as the array is built" {
  var asked = List<Int>()
  array = ExtremesWithHoles.of(coded, item => {
    asked.push(item)
    item == hole
  })

  expect array.min_position(0, 6) == 2 and array.is_missing(1) and asked == coded
}

fn check_range(array: ExtremesWithHoles<Int>, ties: Ties, start: Size, end: Size) {
  items = array.items()
  expect array.min_position(start, end) == scan_present(items, start, end, ties, item => item)
  expect array.max_position(start, end) == scan_present(items, start, end, ties, item => -item)
  expect array.present_count(start, end) == items[start..end].count(item => item != hole)
}

test "every range of a small array agrees with a scan of its present items" {
  items = punched(sample(each(Shape.few_values, Shape.scattered), each(0, 1, 70)), each(Gaps.all))
  ties = each(Ties.all)
  array = freeze(items, ties)
  for position, item in items { expect array.is_missing(position) == (item == hole) }
  for start in 0..=items.size {
    for end in start..=items.size { check_range(array, ties, start, end) }
  }
}

type Length = Int where 0 <= it <= 3000

test "long ranges agree with a scan of their present items" (
  shape: Shape,
  gaps: Gaps,
  size: Length,
  ties: Ties,
  seed: u64,
) {
  array = freeze(punched(sample(shape, size, seed), gaps, seed), ties)
  var rng = random.new(seed)
  for _ in 0..20 {
    (start, end) = random_range(edit rng, size)
    check_range(array, ties, start, end)
  }
}

test "a lone present item is found at the start of a word of positions" {
  array = freeze(List.filled_by(128, position => if position == 64 { 7 } else { hole }))
  expect array.present_count(0, 64) == 0 and array.present_count(128, 128) == 0
  expect array.present_count(64, 65) == 1 and array.present_count(0, 128) == 1
  expect array.wrapped_min_position(65, 127) is none and array.wrapped_min_position(65, 128) == 64
  expect array.wrapped_min_position(128, 128) == 64
  expect array.span_as_min(64) == Span { start: 0, end: 128 }
}

test "a search steps over missing items, and finds nothing from one" {
  array = ExtremesWithHoles.skipping_nans(readings)
  expect array.next_smaller(1) == 4 and array.next_larger(1) == 5
  expect array.previous_larger(7) == 5 and array.previous_smaller(7) is none
  expect array.next_larger(8) is none
  expect array.previous_smaller(3) is none and array.next_smaller(3) is none
  expect array.previous_larger(3) is none and array.next_larger(3) is none
}

test "a span runs across missing items, and a missing item's is empty" {
  leftmost = ExtremesWithHoles.skipping_nans(readings)
  expect leftmost.span_as_min(4) == Span { start: 0, end: 10 }
  expect leftmost.span_as_min(7) == Span { start: 5, end: 10 }
  expect leftmost.span_as_min(1) == Span { start: 0, end: 4 }
  expect leftmost.span_as_max(8) == Span { start: 6, end: 10 }
  expect leftmost.span_as_min(3) == Span { start: 3, end: 3 }
  expect leftmost.span_as_max(3) == Span { start: 3, end: 3 }

  rightmost = ExtremesWithHoles.skipping_nans(readings, :rightmost)
  expect rightmost.span_as_min(4) == Span { start: 0, end: 7 }
  expect rightmost.span_as_min(7) == Span { start: 0, end: 10 }
}

test "every item's nearest smaller and larger items are those that a scan finds" {
  items = punched(sample(each(Shape.all), 500), each(Gaps.all))
  array = freeze(items, each(Ties.all))
  for at, item in items {
    expect array.previous_smaller(at) == scan_left(items, at, other => is_below(other, item))
    expect array.next_smaller(at) == scan_right(items, at, other => is_below(other, item))
    expect array.previous_larger(at) == scan_left(items, at, other => is_below(item, other))
    expect array.next_larger(at) == scan_right(items, at, other => is_below(item, other))
  }
}

fn is_below(a: Int, b: Int) -> Bool { a != hole and b != hole and a < b }

fn check_span(items: [Int], ties: Ties, position: Size, span: Span, key: fn(Int) -> Int) {
  if items[position] == hole {
    expect span == Span { start: position, end: position }
  } else {
    expect is_widest(span, position, items.size, (a, b) => scan_present(items, a, b, ties, key))
  }
}

test "a scan of a present item's span finds that item, and a scan of anything wider doesn't" {
  items = punched(sample(each(Shape.all), 300), each(Gaps.all))
  ties = each(Ties.all)
  array = freeze(items, ties)
  for position in 0..items.size {
    check_span(items, ties, position, array.span_as_min(position), item => item)
    check_span(items, ties, position, array.span_as_max(position), item => -item)
  }
}

test "a listing has just the present positions, best first" {
  leftmost = ExtremesWithHoles.skipping_nans(readings)
  expect leftmost.smallest_first(0, 10).list() == [4, 7, 1, 8, 5]
  expect leftmost.largest_first(0, 10).list() == [5, 8, 1, 4, 7]
  expect leftmost.smallest_first(2, 4).list() == [] and leftmost.largest_first(2, 4).list() == []

  rightmost = ExtremesWithHoles.skipping_nans(readings, :rightmost)
  expect rightmost.smallest_first(0, 10).list() == [7, 4, 1, 8, 5]
  expect freeze(coded).smallest_first(0, 6).list() == [2, 5, 0, 4]
}

// The larger size has enough present items for two batches.
test "a listing agrees with a stable sort of the present items" {
  set_time_limit(120s)
  shape = each(Shape.falling, Shape.few_values, Shape.scattered)
  items = punched(sample(shape, each(80, 5000)), each(Gaps.all))
  ties = each(Ties.all)
  array = freeze(items, ties)
  (start, end) = (7, items.size - 3)
  rising = sorted_positions(start, end, ties, at => items[at]).filter(at => items[at] != hole)
  expect array.smallest_first(start, end).list() == rising

  falling = sorted_positions(start, end, ties, at => -items[at]).filter(at => items[at] != hole)
  expect array.largest_first(start, end).list() == falling
}

test "an array that leaves nothing out answers as a RangeExtremes does" (
  items: List<F64>,
  ties: Ties,
) {
  whole = RangeExtremes.of(items, ties)
  array = ExtremesWithHoles.of(items, _ => false, ties)
  for at in 0..items.size {
    expect array.min_position(at, items.size) == whole.min_position(at, items.size)
    expect array.max_position(0, at) == whole.max_position(0, at)
    expect array.wrapped_min_position(at, items.size) == whole.wrapped_min_position(at, items.size)
    expect array.wrapped_max_position(at, at) == whole.wrapped_max_position(at, at)
    expect array.previous_smaller(at) == whole.previous_smaller(at)
    expect array.next_smaller(at) == whole.next_smaller(at)
    expect array.previous_larger(at) == whole.previous_larger(at)
    expect array.next_larger(at) == whole.next_larger(at)
    expect array.span_as_min(at) == whole.span_as_min(at)
    expect array.span_as_max(at) == whole.span_as_max(at)
  }

  expect array.smallest_first(0, items.size).list() == whole.smallest_first(0, items.size).list()
  expect array.largest_first(0, items.size).list() == whole.largest_first(0, items.size).list()
}

// This is faulty, and can't be given a missing item.
fn is_always_less(a: Int, b: Int) -> Bool { is_lower_reading(a, b) or true }

test "a comparison that always says less gets only present items" {
  array = ExtremesWithHoles(coded, item => item == hole, is_always_less)
  expect array.min_position(1, 4) == 2
  expect array.smallest_first(0, 6).list().sorted() == [0, 2, 4, 5]
}

test "a faulty comparison is never given a missing item, and none is an answer" {
  set_time_limit(120s)
  items = punched(sample(:rising, 3000), each(Gaps.all))
  array = ExtremesWithHoles(items, item => item == hole, is_erratic(_, _, 1), each(Ties.all))
  var rng = random.new(1)
  for at in 0..items.size by 3 {
    (start, end) = random_range(edit rng, items.size)
    for found in [array.min_position(start, end), array.max_position(start, end)] {
      expect (found is none) == (array.present_count(start, end) == 0)
      if found is some(best) { expect start <= best < end and items[best] != hole }
    }

    for found in [array.previous_smaller(at), array.previous_larger(at)] {
      if found is some(other) { expect other < at and items[other] != hole }
    }

    for found in [array.next_smaller(at), array.next_larger(at)] {
      if found is some(other) { expect other > at and items[other] != hole }
    }

    for span in [array.span_as_min(at), array.span_as_max(at)] {
      expect (span.start <= at < span.end) == (items[at] != hole)
    }
  }

  present = List.filled_by(items.size, at => at).filter(at => items[at] != hole)
  expect array.smallest_first(0, items.size).list().sorted() == present
  expect array.largest_first(0, items.size).list().sorted() == present
}
