// Relies on the package's claim that a minimum is the lowest of the present items.
import me/range_extremes { ExtremesWithHoles }

fn lowest(numbers: [Int]) -> Int? {
  claim (result is none) == numbers.all(number => number == -9999)
  claim if result is some(found) {
    found != -9999 and every number in numbers { number == -9999 or found <= number }
  }

  array = ExtremesWithHoles.of(copy numbers, number => number == -9999)
  numbers[try array.min_position(0, numbers.size)]
}

fn main() {
  Console.print("{lowest([12, -9999, 7, -9999, 30, 7]) else panic("there's a number")}")
}
