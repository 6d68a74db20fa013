// Relies on the order of a listing, for ids that are compared by their names.
import me/range_extremes { RangeExtremes }

fn is_earlier(a: Int, b: Int, names: [Text]) -> Bool { names[a] < names[b] }

fn two_by_name(ids: [Int], names: [Text]) -> (Size, Size)? {
  require ids.all(id => 0 <= id < names.size)
  claim if result is some((first, second)) {
    every other, id in ids { other == first or not names[id] < names[ids[second]] }
  }

  prove is_strict_weak_order(ids, (a, b) => is_earlier(a, b, names))
  array = RangeExtremes(copy ids, is_earlier(_, _, names))
  var listing = array.smallest_first(0, ids.size)
  first = try listing.next()
  (first, try listing.next())
}

fn main() {
  (first, second) = two_by_name([0, 1, 2], ["fig", "ash", "oak"]) else panic("there are two")
  Console.print("{first} {second}")
}
