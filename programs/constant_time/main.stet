// Checks that a minimum or a maximum takes no longer on a long range than on a short one, with and
// without holes, wrapped or not, and that a count of the present items doesn't either.
// test/constant_time.sh runs it in an optimized build.
//
// No time is held to a fixed limit, so a slow machine passes. Short and long ranges take turns in
// batches that are far briefer than a scheduler's time slice, and only the quickest batch of each
// counts, so a busy machine passes too.
import random
import me/range_extremes { ExtremesWithHoles, RangeExtremes, Ties }

const size = 4_000_000
const short_length = 10_000
const long_length = 2_000_000

// A long range has to take less than this many times as long as a short one.
const allowed_ratio = 3

const rounds = 40
const calls_in_batch = 1000

// A batch repeats a few ranges, which stay in the cache. Waits for memory would hide extra work.
const ranges_in_batch = 100

// The index takes a shortcut unless a better item lies just outside the range. Random items nearly
// always allow that, and sorted ones hardly ever. In a valley or on a peak, the two ends compete.
type Shape = rising | falling | equal | random | valley | peak

// One item in ten is missing, or all but a few thousand in the middle are, or every one is.
type Holes = single_holes | two_outages | nothing_present

const missing = Int.min_value()

fn main() -> u8 {
  var status: u8 = 0
  for shape in Shape.all {
    for ties in Ties.all {
      if not time_whole(shape, ties) { status = 1 }
      for holes in Holes.all {
        if not time_with_holes(shape, holes, ties) { status = 1 }
      }
    }
  }

  status
}

fn time_whole(shape: Shape, ties: Ties) -> Bool {
  array = RangeExtremes.of(items_of(shape), ties)
  check_answers(array, shape, ties)
  time_extremes(
    about(shape, ties),
    shape is :valley | :peak,
    (start, end) => array.min_position(start, end) else panic("it isn't empty"),
    (start, end) => array.max_position(start, end) else panic("it isn't empty"),
    (start, length) => array.wrapped_min_position(start, length) else panic("it isn't empty"),
    (start, length) => array.wrapped_max_position(start, length) else panic("it isn't empty"),
  )
}

fn time_with_holes(shape: Shape, holes: Holes, ties: Ties) -> Bool {
  var items = items_of(shape), rng = random.new(3)
  for position, edit item in items {
    is_missing = match holes {
      :single_holes => rng.below(10) == 0
      :two_outages => (position - size / 2).abs() > short_length / 4
      :nothing_present => true
    }

    if is_missing { item = missing }
  }

  array = ExtremesWithHoles.of(items, item => item == missing, ties)
  subject = "of {shape.name} items with {holes.name}, ties to the {ties.name}"

  // Between two outages, both lengths have the same present items, so only the holes differ.
  is_centered = shape is :valley | :peak or holes is :two_outages
  are_extremes_constant = time_extremes(
    subject,
    is_centered,
    (start, end) => array.min_position(start, end) else -1,
    (start, end) => array.max_position(start, end) else -1,
    (start, length) => array.wrapped_min_position(start, length) else -1,
    (start, length) => array.wrapped_max_position(start, length) else -1,
  )

  is_count_constant = takes_constant_time("present_count {subject}", is_centered, (start, end) => {
    array.present_count(start, end)
  })

  are_extremes_constant and is_count_constant
}

// Times the four calls that both kinds of array have. Each is a closure of its own, so that the
// timed loop has no choice to make.
fn time_extremes(
  subject: Str,
  is_centered: Bool,
  lowest: fn(Int, Int) -> Int,
  highest: fn(Int, Int) -> Int,
  wrapped_lowest: fn(Int, Int) -> Int,
  wrapped_highest: fn(Int, Int) -> Int,
) -> Bool {
  [
    takes_constant_time("min_position {subject}", is_centered, lowest),
    takes_constant_time("max_position {subject}", is_centered, highest),
    wraps_in_constant_time("wrapped_min_position", subject, is_centered, wrapped_lowest),
    wraps_in_constant_time("wrapped_max_position", subject, is_centered, wrapped_highest),
  ].all(is_constant => is_constant)
}

fn items_of(shape: Shape) -> List<Int> {
  var rng = random.new(1)
  List.filled_by(size, position => match shape {
    :rising => position
    :falling => -position
    :equal => 7
    :random => rng.below(1_000_000_000)
    :valley => (position - size / 2).abs()
    :peak => -(position - size / 2).abs()
  })
}

// A quick answer has to be the right one too.
fn check_answers(array: RangeExtremes<Int>, shape: Shape, ties: Ties) {
  (lowest, highest) = match shape {
    :rising => (1000, 2_000_999)
    :falling => (2_000_999, 1000)
    :equal => if ties is :leftmost { (1000, 1000) } else { (2_000_999, 2_000_999) }
    :valley => (2_000_000, 1000)
    :peak => (1000, 2_000_000)
    :random => return
  }

  if array.min_position(1000, 2_001_000) != lowest { panic("wrong minimum {about(shape, ties)}") }
  if array.max_position(1000, 2_001_000) != highest { panic("wrong maximum {about(shape, ties)}") }
}

fn about(shape: Shape, ties: Ties) -> Text { "of {shape.name} items, ties to the {ties.name}" }

// Times a call that takes a start and a length, inside the array and then round its end. Half a
// turn takes a centered range there.
fn wraps_in_constant_time(
  name: Str,
  subject: Str,
  is_centered: Bool,
  call: fn(Int, Int) -> Int,
) -> Bool {
  [
    takes_constant_time("{name} {subject}", is_centered, (start, end) => call(start, end - start)),
    takes_constant_time("{name} round the end {subject}", true, (start, end) => {
      call(start + size / 2, end - start)
    }),
  ].all(is_constant => is_constant)
}

// Prints a line with the verdict and both times.
fn takes_constant_time(name: Str, is_centered: Bool, call: fn(Int, Int) -> Int) -> Bool {
  (short, long) = (Batch(is_centered, short_length), Batch(is_centered, long_length))
  var short_time = 1h, long_time = 1h, checksum = 0
  for _ in 0..rounds {
    short_time = min(short_time, short.time(call, edit checksum))
    long_time = min(long_time, long.time(call, edit checksum))
  }

  is_constant = long_time < short_time * allowed_ratio
  verdict = if is_constant { "ok" } else { "SLOW" }
  times = "{short.describe(short_time)}, {long.describe(long_time)}"

  // The checksum is printed so that the compiler can't drop the calls.
  Console.print("{verdict}: {name}: {times} (checksum {checksum})")
  is_constant
}

// The ranges for one run of calls, which all have the same length.
type Batch { starts: List<Int>, length: Size }

fn Batch.new(is_centered: Bool, length: Size) -> Batch {
  var rng = random.new(2)
  starts = List.filled_by(ranges_in_batch, _ => {
    // These are within a block or so of being centered, so that neither end is far ahead.
    if is_centered {
      (size - length) / 2 - 50 + rng.below(100)
    } else {
      rng.below(size - length + 1)
    }
  })

  Batch { starts: List.filled_by(calls_in_batch, at => starts[at % starts.size]), length }
}

fn Batch.time(self, call: fn(Int, Int) -> Int, edit checksum: Int) -> Duration {
  started = Clock.monotonic()
  for start in @starts { checksum +%= call(start, start + @length) }
  Clock.monotonic() - started
}

fn Batch.describe(self, time: Duration) -> Text {
  "{time.micros() * 1000 / @starts.size} ns for a range of {@length.with_commas()}"
}
