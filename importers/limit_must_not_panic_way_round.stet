// Asks for one minimum, and has its own guards proved. `must not panic` would stop its release.
must only panic explicitly

import me/range_extremes { RangeExtremes }

fn main() {
  array = RangeExtremes<Int>.of([5, 2, 8, 6, 9, 2, 7])
  position = array.min_position(0, 7) else panic("the range isn't empty")
  Console.print("{position}")
}
