// Relies on a listing having each present position exactly once, though its comparison panics on a
// missing item.
import me/range_extremes { ExtremesWithHoles }

data Reading { degrees: Int, is_bad: Bool }

fn is_colder(a: Reading, b: Reading) -> Bool {
  if a.is_bad or b.is_bad { panic("a bad reading was compared") }
  a.degrees < b.degrees
}

fn warmest_first(array: ExtremesWithHoles<Reading>) -> List<Size> {
  claim every position: Size {
    result.count_of(position) == Int(position < array.size() and not array.is_missing(position))
  }

  var listing = array.largest_first(0, array.size()), positions = List<Size>()
  while listing.next() is some(found) {
    invariant listing.is_valid()
    invariant every position: Size {
      positions.count_of(position) + listing.pending(position) == Int(array.has(position))
    }

    positions.push(found)
  }

  positions
}

fn main() {
  readings = [3, -9999, 1, 8].map(degrees => Reading { degrees, is_bad: degrees == -9999 })
  array = ExtremesWithHoles(readings, reading => reading.is_bad, is_colder)
  Console.print("{warmest_first(array)}")
}
