// Relies on what holds of a search and a span whatever the comparison says, though that may never
// end.
import me/range_extremes { RangeExtremes, Span }

fn depth(node: Int, parents: [Int]) -> Int {
  var at = node, steps = 0
  while at != 0 { (at, steps) = (parents[at], steps + 1) }
  steps
}

fn is_higher(a: Int, b: Int, parents: [Int]) -> Bool { depth(a, parents) < depth(b, parents) }

fn ask(array: RangeExtremes<Int>, position: Size) -> Size? {
  require position < array.size()
  claim if result is some(found) { found > position }

  array.next_smaller(position)
}

fn subtree(array: RangeExtremes<Int>, position: Size) -> Span {
  require position < array.size()
  claim result.start <= position < result.end

  array.span_as_min(position)
}

fn main() {
  array = RangeExtremes<Int>([0, 1, 2, 1, 0, 3, 0], is_higher(_, _, [0, 0, 1, 0]))
  Console.print("{ask(array, 1) else -1} {subtree(array, 1)}")
}
