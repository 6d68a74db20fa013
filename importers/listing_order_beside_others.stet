// Relies on the order of a listing, beside arrays of the same items that it claims nothing of.
// Their comparisons may panic, or never end.
import me/range_extremes { RangeExtremes }

fn two_largest(numbers: [Int]) -> (Size, Size)? {
  require numbers.size >= 2
  claim result is some((first, second))
    and first != second
    and numbers[first] >= numbers[second]
    and every other, number in numbers { other == first or number <= numbers[second] }

  array = RangeExtremes.of(copy numbers)
  var listing = array.largest_first(0, numbers.size)
  first = try listing.next()
  (first, try listing.next())
}

fn shares_less(a: Int, b: Int) -> Bool { a.gcd(360) < b.gcd(360) }

fn is_earlier(a: Int, b: Int, names: [Text]) -> Bool { names[a] < names[b] }

fn depth(node: Int, parents: [Int]) -> Int {
  var at = node, steps = 0
  while at != 0 { (at, steps) = (parents[at], steps + 1) }
  steps
}

fn is_higher(a: Int, b: Int, parents: [Int]) -> Bool { depth(a, parents) < depth(b, parents) }

fn main() {
  (first, second) = two_largest([5, 2, 8, 6, 9, 2, 7]) else panic("there are two")
  Console.print("{first} {second}")

  others = [
    RangeExtremes<Int>([50, 21, 8], shares_less),
    RangeExtremes<Int>([0, 1, 2], is_earlier(_, _, ["fig", "ash", "oak"])),
    RangeExtremes<Int>([2, 1, 0], is_higher(_, _, [0, 0, 1])),
  ]

  Console.print("{others.filter_map(array => array.min_position(0, 3))}")
}
