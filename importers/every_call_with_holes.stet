// Relies on what the package claims of each call of an array with holes, for records with a
// comparison of their own, which panics on a missing one.
import me/range_extremes { ExtremesWithHoles, Span }

data Reading { degrees: Int, is_bad: Bool }

fn is_colder(a: Reading, b: Reading) -> Bool {
  if a.is_bad or b.is_bad { panic("a bad reading was compared") }
  a.degrees < b.degrees
}

spec fn is_below(a: Reading, b: Reading) -> Bool {
  not a.is_bad and not b.is_bad and a.degrees < b.degrees
}

fn freeze(readings: [Reading]) -> ExtremesWithHoles<Reading> {
  ExtremesWithHoles(copy readings, reading => reading.is_bad, is_colder)
}

fn warmest(readings: [Reading], start: Size, end: Size) -> Size? {
  require start <= end <= readings.size
  claim (result is none) == every other in start..end { readings[other].is_bad }
  claim if result is some(found) {
    start <= found < end
      and not readings[found].is_bad
      and every other in start..end { not is_below(readings[found], readings[other]) }
  }

  freeze(readings).max_position(start, end)
}

fn good_count(readings: [Reading], start: Size, end: Size) -> Size {
  require start <= end <= readings.size
  claim result == range_list(start, end).count(position => not readings[position].is_bad)

  freeze(readings).present_count(start, end)
}

fn next_colder(readings: [Reading], position: Size) -> Size? {
  require position < readings.size
  claim if result is some(found) {
    position < found < readings.size and is_below(readings[found], readings[position])
  }

  claim every other in position..(result else readings.size) {
    not is_below(readings[other], readings[position])
  }

  freeze(readings).next_smaller(position)
}

fn span(readings: [Reading], position: Size) -> Span {
  require position < readings.size, not readings[position].is_bad
  claim result.start <= position < result.end <= readings.size
  claim every other in result.start..result.end {
    not is_below(readings[other], readings[position])
  }

  claim result.end == readings.size or is_below(readings[result.end], readings[position])

  freeze(readings).span_as_min(position)
}

fn two_coldest(readings: [Reading]) -> (Size, Size)? {
  claim if result is some((first, second)) {
    first != second
      and not readings[first].is_bad
      and not readings[second].is_bad
      and every other, reading in readings {
        other == first or not is_below(reading, readings[second])
      }
  }

  array = freeze(readings)
  var listing = array.smallest_first(0, readings.size)
  first = try listing.next()
  (first, try listing.next())
}

// This holds of any array, whatever its comparison says.
fn listed(array: ExtremesWithHoles<Reading>) -> List<Size> {
  claim every position: Size {
    result.count_of(position) == Int(position < array.size() and not array.is_missing(position))
  }

  var listing = array.largest_first(0, array.size()), positions = List<Size>()
  while listing.next() is some(found) {
    invariant listing.is_valid()
    invariant every position: Size {
      positions.count_of(position) + listing.pending(position) == Int(array.has(position))
    }

    positions.push(found)
  }

  positions
}

fn main() {
  readings = [3, 0, 1].map(degrees => Reading { degrees, is_bad: degrees == 0 })
  Console.print(
    "{[warmest(readings, 0, 3), next_colder(readings, 0)]} {good_count(readings, 0, 3)}"
  )
  Console.print("{span(readings, 0)} {[two_coldest(readings)]} {listed(freeze(readings))}")
}
