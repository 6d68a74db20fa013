// Claims that a function which starts a listing and takes a position never panics.
import me/range_extremes { ExtremesWithHoles, RangeExtremes }

fn best(array: RangeExtremes<Int>) -> Size? {
  claim never panics

  var listing = array.smallest_first(0, array.size())
  listing.next()
}

fn best_present(array: ExtremesWithHoles<Int>) -> Size? {
  claim never panics

  var listing = array.smallest_first(0, array.size())
  listing.next()
}

fn main() {
  Console.print("{best(RangeExtremes<Int>.of([5, 2, 8])) else -1}")
  Console.print(
    "{best_present(ExtremesWithHoles<Int>.of([12, -9999, 7], x => x == -9999)) else -1}"
  )
}
