// Relies on the order of a listing with holes, beside an array of the same items that it claims
// nothing of, whose comparison may panic.
import me/range_extremes { ExtremesWithHoles, RangeExtremes }

fn shares_less(a: Int, b: Int) -> Bool { a.gcd(360) < b.gcd(360) }

fn two_lowest(levels: [Int]) -> (Size, Size)? {
  claim if result is some((first, second)) {
    first != second
      and levels[first] != -9999
      and levels[second] != -9999
      and every other, level in levels {
        other == first or level == -9999 or level >= levels[second]
      }
  }

  array = ExtremesWithHoles.of(copy levels, level => level == -9999)
  var listing = array.smallest_first(0, levels.size)
  first = try listing.next()
  (first, try listing.next())
}

fn main() {
  (first, second) = two_lowest([12, -9999, 7, 30]) else (9, 9)
  Console.print("{first} {second}")
  Console.print("{RangeExtremes<Int>([50, 21, 8], shares_less).min_position(0, 3) else -1}")
}
