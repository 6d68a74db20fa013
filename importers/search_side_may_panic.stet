// Relies on what holds of a search whatever the comparison says, though that may panic.
import me/range_extremes { RangeExtremes }

fn is_earlier(a: Int, b: Int, names: [Text]) -> Bool { names[a] < names[b] }

fn ask(array: RangeExtremes<Int>, position: Size) -> Size? {
  require position < array.size()
  claim if result is some(found) { found > position }

  array.next_smaller(position)
}

fn main() {
  array = RangeExtremes<Int>([0, 1], is_earlier(_, _, ["fig", "ash"]))
  Console.print("{ask(array, 0) else -1}")
}
