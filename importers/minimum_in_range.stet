// Relies on the package's claim that a minimum is inside its range.
import me/range_extremes { RangeExtremes }

fn lowest(array: RangeExtremes<Int>, start: Size, end: Size) -> Size {
  require start < end <= array.size()
  claim start <= result < end

  array.min_position(start, end) else panic("the range isn't empty")
}

fn main() {
  Console.print("{lowest(RangeExtremes<Int>.of([5, 2, 8, 6, 9, 2, 7]), 2, 7)}")
}
