// Relies on the order of a listing with holes, beside an array of another item type, whose
// comparison may never end.
import me/range_extremes { ExtremesWithHoles, RangeExtremes }

data Reading { degrees: Int, is_bad: Bool }

fn is_colder(a: Reading, b: Reading) -> Bool {
  if a.is_bad or b.is_bad { panic("a bad reading was compared") }
  a.degrees < b.degrees
}

fn two_coldest(readings: [Reading]) -> (Size, Size)? {
  claim if result is some((first, second)) {
    first != second
      and not readings[first].is_bad
      and not readings[second].is_bad
      and every other, reading in readings {
        other == first or reading.is_bad or reading.degrees >= readings[second].degrees
      }
  }

  array = ExtremesWithHoles(copy readings, reading => reading.is_bad, is_colder)
  var listing = array.smallest_first(0, readings.size)
  first = try listing.next()
  (first, try listing.next())
}

data Node { id: Int }

fn depth(node: Node, parents: [Int]) -> Int {
  var at = node.id, steps = 0
  while at != 0 { (at, steps) = (parents[at], steps + 1) }
  steps
}

fn is_higher(a: Node, b: Node, parents: [Int]) -> Bool { depth(a, parents) < depth(b, parents) }

fn main() {
  readings = [3, -9999, 1, 8].map(degrees => Reading { degrees, is_bad: degrees == -9999 })
  (first, second) = two_coldest(readings) else panic("two are good")
  Console.print("{first} {second}")

  nodes = RangeExtremes([2, 1].map(id => Node { id }), is_higher(_, _, [0, 0, 1]))
  Console.print("{nodes.min_position(0, 2) else -1}")
}
