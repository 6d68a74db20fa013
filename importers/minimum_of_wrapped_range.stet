// Relies on the claims about wrapped ranges, with comparisons that may panic: one can overflow, and
// the other can't be given a missing item.
import me/range_extremes { ExtremesWithHoles, RangeExtremes }

data Day { low: Int, high: Int }

fn is_colder(a: Day, b: Day) -> Bool { a.low + a.high < b.low + b.high }

// The coldest day from `start` round to `end`.
fn coldest(days: [Day], start: Size, end: Size) -> Size? {
  require end <= start < days.size, days.all(day => -100 <= day.low <= day.high <= 100)
  claim result is some(found)
    and (start <= found < days.size or found < end)
    and every other, day in days {
      end <= other < start or days[found].low + days[found].high <= day.low + day.high
    }

  RangeExtremes(copy days, is_colder).wrapped_min_position(start, days.size - start + end)
}

const dropout = -9999

fn is_weaker(a: Int, b: Int) -> Bool {
  if a == dropout or b == dropout { panic("a dropout was compared") }
  a < b
}

fn strongest(signals: [Int], start: Size) -> Size? {
  require start <= signals.size
  claim (result is none) == signals.all(signal => signal == dropout)
  claim if result is some(found) {
    found < signals.size
      and signals[found] != dropout
      and every signal in signals { signal == dropout or signal <= signals[found] }
  }

  array = ExtremesWithHoles(copy signals, signal => signal == dropout, is_weaker)
  array.wrapped_max_position(start, signals.size)
}

fn main() {
  days = [1, -5, 9, 3].map(low => Day { low, high: low + 8 })
  Console.print("{coldest(days, 2, 1) else panic("there's a day")}")
  Console.print("{strongest([30, dropout, 7, 30], 2) else panic("there's a signal")}")
}
