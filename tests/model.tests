// Slow, plain versions of the queries, written from the spec, and the arrays to try them on.
import random
import range_extremes { ExtremesWithHoles, Span, Ties }

// The first or last position in start..end whose item is the smallest there.
pub fn scan_for_min(items: [Int], start: Int, end: Int, ties: Ties) -> Int? {
  scan_for(try items[start..end].min(), items, start, end, ties)
}

pub fn scan_for_max(items: [Int], start: Int, end: Int, ties: Ties) -> Int? {
  scan_for(try items[start..end].max(), items, start, end, ties)
}

fn scan_for(wanted: Int, items: [Int], start: Int, end: Int, ties: Ties) -> Int? {
  offset = match ties {
    :leftmost => items[start..end].find_where(item => item == wanted)
    :rightmost => items[start..end].find_last_where(item => item == wanted)
  }

  start + try offset
}

pub fn scan_left(items: [Int], position: Int, matches: fn(Int) -> Bool) -> Int? {
  items[..position].find_last_where(matches)
}

pub fn scan_right(items: [Int], position: Int, matches: fn(Int) -> Bool) -> Int? {
  position + 1 + try items[position + 1..].find_where(matches)
}

pub fn is_widest(span: Span, position: Int, size: Int, scan: fn(Int, Int) -> Int?) -> Bool {
  scan(span.start, span.end) == position
    and (span.start == 0 or scan(span.start - 1, span.end) != position)
    and (span.end == size or scan(span.start, span.end + 1) != position)
}

// The positions start..end in order of a key. The sort is stable, so ties keep their first order.
pub fn sorted_positions(start: Int, end: Int, ties: Ties, key: fn(Int) -> Int) -> List<Int> {
  var positions = List.filled_by(end - start, offset => start + offset)
  if ties is :rightmost { positions.reverse() }
  positions.sorted_by(key)
}

pub type Shape = flat | rising | falling | valley | sawtooth | few_values | scattered | wandering

// Generated lists are seldom longer than a block, so the tests make their own.
pub fn sample(shape: Shape, size: Size, seed: u64 = 1) -> List<Int> {
  var rng = random.new(seed), height = 0
  List.filled_by(size, position => match shape {
    :flat => 7
    :rising => position
    :falling => -position
    :valley => (position - size / 2).abs()
    :sawtooth => position % 33
    :few_values => rng.below(3)
    :scattered => rng.below(1_000_000)
    :wandering => {
      height += rng.below(3) - 1
      height
    }
  })
}

pub fn random_range(edit rng: random.Rng, size: Size) -> (Int, Int) {
  a = rng.below(size + 1)
  b = rng.below(size + 1)
  (min(a, b), max(a, b))
}

// A comparison that follows no rule at all.
pub fn erratic(a: Int, b: Int, seed: u64) -> Bool {
  var rng = random.new(seed +% u64.wrap(a) *% 1_000_003 +% u64.wrap(b))
  rng.below(2) == 0
}

pub const nan = 0.0 / 0.0

//                               0    1    2    3    4    5    6    7    8    9
pub const readings: List<F64> = [nan, 5.0, nan, nan, 2.0, 8.0, nan, 2.0, 7.0, nan]

// The code for a missing reading.
pub const hole = -9999

pub type Gaps = no_holes | single | alternate | outages | nearly_all | all_missing

// Turns some of a sample's items into holes.
pub fn punched(items: [Int], gaps: Gaps, seed: u64 = 1) -> List<Int> {
  var rng = random.new(seed +% 1), is_out = false
  List.filled_by(items.size, position => {
    if rng.below(150) == 0 { is_out = not is_out }
    is_missing = match gaps {
      :no_holes => false
      :single => rng.below(10) == 0
      :alternate => position % 2 == 0
      :outages => is_out
      :nearly_all => rng.below(100) > 0
      :all_missing => true
    }

    if is_missing { hole } else { items[position] }
  })
}

// A proper comparison of the present items, which can't be given any other.
pub fn is_lower_reading(a: Int, b: Int) -> Bool {
  if a == hole or b == hole { panic("a missing item was compared") }
  a < b
}

// A faulty comparison that can't be given a missing item either.
pub fn is_erratic(a: Int, b: Int, seed: u64) -> Bool {
  is_lower_reading(a, b) == erratic(a, b, seed)
}

pub fn freeze(items: [Int], ties: Ties = :leftmost) -> ExtremesWithHoles<Int> {
  ExtremesWithHoles(copy items, item => item == hole, is_lower_reading, ties)
}

// The first or last position in start..end whose item is present, and has the lowest key there.
pub fn scan_present(items: [Int], start: Int, end: Int, ties: Ties, key: fn(Int) -> Int) -> Int? {
  best = try items[start..end].filter(item => item != hole).min_by(key)
  scan_for(best, items, start, end, ties)
}

// The positions of a wrapped range, in the order that they're met.
pub fn going_round(size: Int, start: Int, length: Int) -> List<Int> {
  List.filled_by(length, step => (start + step) % size)
}

// The first or last of those whose item is present, and has the lowest key there.
pub fn scan_round(items: [Int], start: Int, length: Int, ties: Ties, key: fn(Int) -> Int) -> Int? {
  positions = going_round(items.size, start, length)
  positions[try scan_present(positions.map(at => items[at]), 0, length, ties, key)]
}
