// Relies on the order of a listing with holes, whose comparison panics on a missing item, beside
// arrays of the same items that it claims nothing of. Their comparisons may panic, or never end.
import me/range_extremes { ExtremesWithHoles, RangeExtremes }

data Reading { degrees: Int, is_bad: Bool }

fn is_colder(a: Reading, b: Reading) -> Bool {
  if a.is_bad or b.is_bad { panic("a bad reading was compared") }
  a.degrees < b.degrees
}

fn two_coldest(readings: [Reading]) -> (Size, Size)? {
  claim if result is some((first, second)) {
    first != second
      and not readings[first].is_bad
      and not readings[second].is_bad
      and every other, reading in readings {
        other == first or reading.is_bad or reading.degrees >= readings[second].degrees
      }
  }

  array = ExtremesWithHoles(copy readings, reading => reading.is_bad, is_colder)
  var listing = array.smallest_first(0, readings.size)
  first = try listing.next()
  (first, try listing.next())
}

fn main() {
  readings = [3, -9999, 1, 8].map(degrees => Reading { degrees, is_bad: degrees == -9999 })
  (first, second) = two_coldest(readings) else panic("two are good")
  Console.print("{first} {second}")
  ask_others([Reading { degrees: 0, is_bad: false }])
}

fn by_divisor(a: Reading, b: Reading) -> Bool { a.degrees.gcd(360) < b.degrees.gcd(360) }

fn by_name(a: Reading, b: Reading, names: [Text]) -> Bool { names[a.degrees] < names[b.degrees] }

fn depth(node: Int, parents: [Int]) -> Int {
  var at = node, steps = 0
  while at != 0 { (at, steps) = (parents[at], steps + 1) }
  steps
}

fn by_depth(a: Reading, b: Reading, parents: [Int]) -> Bool {
  depth(a.degrees, parents) < depth(b.degrees, parents)
}

fn ask_others(items: [Reading]) {
  Console.print("{RangeExtremes(copy items, by_divisor).smallest_first(0, 1).list()}")
  Console.print("{[RangeExtremes(copy items, by_name(_, _, ["a"])).min_position(0, 1)]}")
  Console.print("{[RangeExtremes(copy items, by_depth(_, _, [0])).min_position(0, 1)]}")
}
