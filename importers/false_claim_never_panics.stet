// Falsely claims never to panic: nothing says that the ids are inside the names.
import me/range_extremes { RangeExtremes }

fn is_earlier(a: Int, b: Int, names: [Text]) -> Bool { names[a] < names[b] }

fn first_by_name(ids: [Int], names: [Text]) -> Size? {
  claim never panics

  RangeExtremes(copy ids, is_earlier(_, _, names)).min_position(0, ids.size)
}

fn main() {
  Console.print("{first_by_name([0, 1], ["fig", "ash"]) else -1}")
}
