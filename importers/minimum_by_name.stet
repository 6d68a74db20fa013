// Relies on a minimum's order, for ids that are compared by their names.
import me/range_extremes { RangeExtremes }

fn is_earlier(a: Int, b: Int, names: [Text]) -> Bool { names[a] < names[b] }

fn first_by_name(ids: [Int], names: [Text]) -> Size {
  require ids.size > 0, ids.all(id => 0 <= id < names.size)
  claim result < ids.size
  claim every id in ids { not names[id] < names[ids[result]] }

  prove is_strict_weak_order(ids, (a, b) => is_earlier(a, b, names))
  RangeExtremes(copy ids, is_earlier(_, _, names)).min_position(0, ids.size) else panic("no ids")
}

fn main() { Console.print("{first_by_name([0, 1], ["fig", "ash"])}") }
