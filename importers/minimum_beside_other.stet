// Relies on one array's minimum, and claims nothing of another, whose comparison may panic.
import me/range_extremes { RangeExtremes }

fn shares_less(a: Int, b: Int) -> Bool { a.gcd(360) < b.gcd(360) }

fn lowest(numbers: [Int]) -> Size {
  require numbers.size > 0
  claim result < numbers.size and every number in numbers { numbers[result] <= number }

  RangeExtremes.of(copy numbers).min_position(0, numbers.size) else panic("there's a number")
}

fn main() {
  Console.print("{lowest([5, 2, 8])}")
  Console.print("{RangeExtremes<Int>([50, 21, 8], shares_less).min_position(0, 3) else -1}")
}
