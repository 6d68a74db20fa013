// Claims that a function which builds an array never panics.
import me/range_extremes { RangeExtremes }

fn lowest(numbers: [Int]) -> Size? {
  claim never panics

  RangeExtremes.of(copy numbers).min_position(0, numbers.size)
}

fn main() { Console.print("{lowest([5, 2, 8]) else -1}") }
