// Asks for a maximum and a listing. Its claim has nothing to do with the package.
import me/range_extremes { RangeExtremes }

fn half(size: Size) -> Size {
  claim result <= size

  size / 2
}

fn main() {
  array = RangeExtremes<F64>.of([1.5, 0.5, 2.5, 0.5])
  (highest, listed) = (array.max_position(0, 4) else -1, array.largest_first(0, 4).list())
  Console.print("half {half(array.size())}, max {highest}, listing {listed}")
}
