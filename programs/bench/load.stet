// The load that the package is tuned on, written as an ordinary caller would. Checksums of the
// answers go to standard output, so that two builds can be compared, and times to standard error.
import random
import me/range_extremes { RangeExtremes }

data Trade { time: Int, price: F64 }

fn is_cheaper(a: Trade, b: Trade) -> Bool { a.price < b.price }

fn main() {
  var rng = random.new(1), height = 0, started = Clock.monotonic()
  heights = List.filled_by(5_000_000, _ => {
    height += rng.between(-10, 10)
    height
  })

  trades = List.filled_by(1_000_000, time => Trade { time, price: rng.float() * 1000.0 })
  report("making the items", edit started, heights.size + trades.size)

  walk = RangeExtremes.of(heights)
  report("freezing the numbers", edit started, walk.size())
  market = RangeExtremes(trades, is_cheaper, :rightmost)
  report("freezing the records", edit started, market.size())

  ask("numbers", walk, edit rng)
  ask("records", market, edit rng)
}

fn ask<T: Owned>(name: Str, array: RangeExtremes<T>, edit rng: random.Rng) {
  var started = Clock.monotonic()
  report("{name}, extremes", edit started, extremes(array, edit rng))
  report("{name}, neighbors", edit started, neighbors(array, edit rng))
  report("{name}, spans", edit started, spans(array))
  report("{name}, best ten", edit started, best_tens(array, edit rng))
  report("{name}, long listings", edit started, long_listings(array))
}

// The three kinds of length come in no set order, so that the processor can't guess the next.
fn random_range(edit rng: random.Rng, size: Size) -> (Int, Int) {
  start = rng.below(size)
  longest = [30, 5000, size][rng.below(3)]
  (start, start + 1 + rng.below(min(longest, size - start)))
}

fn extremes<T: Owned>(array: RangeExtremes<T>, edit rng: random.Rng) -> Int {
  var checksum = 0
  for turn in 0..10_000_000 {
    (start, end) = random_range(edit rng, array.size())
    found = if turn % 2 == 0 {
      array.min_position(start, end)
    } else {
      array.max_position(start, end)
    }

    mix(edit checksum, found else -1)
  }

  checksum
}

fn neighbors<T: Owned>(array: RangeExtremes<T>, edit rng: random.Rng) -> Int {
  var checksum = 0
  for _ in 0..200_000 {
    position = rng.below(array.size())
    mix(edit checksum, array.previous_smaller(position) else -1)
    mix(edit checksum, array.next_smaller(position) else -1)
    mix(edit checksum, array.previous_larger(position) else -1)
    mix(edit checksum, array.next_larger(position) else -1)
  }

  checksum
}

fn spans<T: Owned>(array: RangeExtremes<T>) -> Int {
  var checksum = 0
  for position in 0..array.size() {
    span = array.span_as_min(position)
    mix(edit checksum, span.start)
    mix(edit checksum, span.end)
  }

  checksum
}

fn best_tens<T: Owned>(array: RangeExtremes<T>, edit rng: random.Rng) -> Int {
  var checksum = 0
  for turn in 0..100_000 {
    (start, end) = random_range(edit rng, array.size())
    mix(edit checksum, first_few(array, start, end, turn % 2 == 0, 10))
  }

  checksum
}

fn long_listings<T: Owned>(array: RangeExtremes<T>) -> Int {
  var checksum = 0
  for turn in 0..5 {
    mix(edit checksum, first_few(array, 0, array.size(), turn % 2 == 0, 100_000))
  }

  checksum
}

fn first_few<T: Owned>(
  array: RangeExtremes<T>,
  start: Int,
  end: Int,
  is_rising: Bool,
  count: Int,
) -> Int {
  var checksum = 0
  var listing = if is_rising {
    array.smallest_first(start, end)
  } else {
    array.largest_first(start, end)
  }

  for _ in 0..count {
    position = listing.next() else break
    mix(edit checksum, position)
  }

  checksum
}

fn mix(edit checksum: Int, answer: Int) { checksum = checksum *% 31 +% answer }

fn report(name: Str, edit started: MonotonicTime, checksum: Int) {
  now = Clock.monotonic()
  Console.print("{name}: {checksum}")
  Log.line("{(now - started).ms()} ms {name}")
  started = now
}
