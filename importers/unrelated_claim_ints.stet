// Asks for one minimum. Its claim has nothing to do with the package.
import me/range_extremes { RangeExtremes }

fn half(size: Size) -> Size {
  claim result <= size

  size / 2
}

fn main() {
  array = RangeExtremes<Int>.of([5, 2, 8, 6, 9, 2, 7])
  Console.print("half {half(array.size())}, min {array.min_position(0, 7) else -1}")
}
