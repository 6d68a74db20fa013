// Relies on the order of a listing with holes, whose comparison panics on a missing item.
import me/range_extremes { ExtremesWithHoles }

data Reading { degrees: Int, is_bad: Bool }

fn is_colder(a: Reading, b: Reading) -> Bool {
  if a.is_bad or b.is_bad { panic("a bad reading was compared") }
  a.degrees < b.degrees
}

fn two_coldest(readings: [Reading]) -> (Size, Size)? {
  claim if result is some((first, second)) {
    first != second
      and not readings[first].is_bad
      and not readings[second].is_bad
      and every other, reading in readings {
        other == first or reading.is_bad or reading.degrees >= readings[second].degrees
      }
  }

  array = ExtremesWithHoles(copy readings, reading => reading.is_bad, is_colder)
  var listing = array.smallest_first(0, readings.size)
  first = try listing.next()
  (first, try listing.next())
}

fn main() {
  readings = [3, -9999, 1, 8].map(degrees => Reading { degrees, is_bad: degrees == -9999 })
  (first, second) = two_coldest(readings) else panic("two are good")
  Console.print("{first} {second}")
}
