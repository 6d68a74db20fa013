import random
import range_extremes { RangeExtremes, Ties }
import ./model { Shape, erratic, random_range, sample, scan_for_max, scan_for_min }

test "ties go to the leftmost, unless the rightmost is chosen" {
  leftmost = RangeExtremes<Int>.of([4, 1, 9, 1, 9, 3])
  expect leftmost.min_position(0, 6) == 1 and leftmost.max_position(0, 6) == 2

  rightmost = RangeExtremes<Int>.of([4, 1, 9, 1, 9, 3], :rightmost)
  expect rightmost.min_position(0, 6) == 3 and rightmost.max_position(0, 6) == 4
  expect rightmost.min_position(0, 3) == 1
}

test "an empty range has no extreme" {
  expect RangeExtremes<Int>.of([]).min_position(0, 0) is none
  expect RangeExtremes<Int>.of([1, 2]).max_position(2, 2) is none
}

fn is_shorter(a: Text, b: Text) -> Bool { a.size < b.size }

test "items are ranked by the comparison alone, and kept as they came" {
  words = RangeExtremes<Text>(["pear", "fig", "banana", "ash", "cherry"], is_shorter)
  expect words.min_position(0, 5) == 1 and words.max_position(0, 5) == 2
  expect words.size() == 5 and words.items() == ["pear", "fig", "banana", "ash", "cherry"]
}

test "a NaN is larger than any number, and ties with another" {
  nan = 0.0 / 0.0
  floats = RangeExtremes<F64>.of([nan, 2.0, nan, 0.0, -0.0, F64.infinity()])
  expect floats.min_position(0, 3) == 1 and floats.min_position(0, 6) == 3
  expect floats.max_position(0, 6) == 0 and floats.max_position(1, 6) == 2

  pairs = RangeExtremes<(Int, F64)>.of([(1, nan), (2, 0.0), (0, nan)])
  expect pairs.min_position(0, 3) == 1 and pairs.max_position(0, 3) == 0
}

test "every range of a small array agrees with a scan" {
  items = sample(each(Shape.all), 100)
  ties = each(Ties.all)
  array = RangeExtremes.of(items, ties)
  for start in 0..=items.size {
    for end in start..=items.size {
      expect array.min_position(start, end) == scan_for_min(items, start, end, ties)
      expect array.max_position(start, end) == scan_for_max(items, start, end, ties)
    }
  }
}

type Length = Int where 0 <= it <= 5000

test "long ranges agree with a scan" (shape: Shape, size: Length, ties: Ties, seed: u64) {
  items = sample(shape, size, seed)
  array = RangeExtremes.of(items, ties)
  var rng = random.new(seed)
  for _ in 0..50 {
    (start, end) = random_range(edit rng, size)
    expect array.min_position(start, end) == scan_for_min(items, start, end, ties)
    expect array.max_position(start, end) == scan_for_max(items, start, end, ties)
  }
}

test "a faulty comparison still gives a position in the range" (ties: Ties, seed: u64) {
  array = RangeExtremes(sample(:rising, 300), erratic(_, _, seed), ties)
  var rng = random.new(seed)
  for _ in 0..100 {
    (start, end) = random_range(edit rng, array.size())
    for found in [array.min_position(start, end), array.max_position(start, end)] {
      expect if found is some(position) { start <= position < end } else { start == end }
    }
  }
}

// This size needs two chunks of the build, and the table of groups.
test "a faulty comparison keeps every query of a large array within its limits" {
  seed: u64 = each(1, 2)
  array = RangeExtremes(sample(:rising, 17_000), erratic(_, _, seed), each(Ties.all))
  var rng = random.new(seed)
  for position in 0..array.size() by 7 {
    (start, end) = random_range(edit rng, array.size())
    if array.max_position(start, end) is some(found) { expect start <= found < end }

    span = array.span_as_min(position)
    expect span.start <= position < span.end <= array.size()

    // Each item is its own position.
    if array.previous_smaller(position) is some(other) {
      expect other < position and erratic(other, position, seed)
    }

    if array.next_larger(position) is some(other) {
      expect position < other < array.size() and erratic(position, other, seed)
    }
  }
}

data Trade { time: Int, price: F64 }

fn is_cheaper(a: Trade, b: Trade) -> Bool { a.price < b.price }

test "records with a comparison of their own agree with a scan of their keys" {
  cents = sample(each(Shape.scattered, Shape.wandering), 20_000)
  trades = List.filled_by(cents.size, time => Trade { time, price: F64(cents[time]) / 100.0 })
  array = RangeExtremes(trades, is_cheaper, :rightmost)
  var rng = random.new(1)
  for _ in 0..300 {
    start = rng.below(cents.size)
    end = start + 1 + rng.below(min([30, 5000, cents.size][rng.below(3)], cents.size - start))
    expect array.min_position(start, end) == scan_for_min(cents, start, end, :rightmost)
    expect array.max_position(start, end) == scan_for_max(cents, start, end, :rightmost)
  }
}
