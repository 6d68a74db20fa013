// README.md's way round its limit on `never panics` and `terminates`: the arrays whose comparisons
// may panic or never end have an item type of their own.
import me/range_extremes { RangeExtremes }

data Node { id: Int }

fn depth(node: Node, parents: [Int]) -> Int {
  var at = node.id, steps = 0
  while at != 0 { (at, steps) = (parents[at], steps + 1) }
  steps
}

fn is_higher(a: Node, b: Node, parents: [Int]) -> Bool { depth(a, parents) < depth(b, parents) }

// And a comparison that such a claim does cover has an answer for any two Ints.
fn is_earlier(a: Int, b: Int, names: [Text]) -> Bool {
  (names.get(a) else "") < (names.get(b) else "")
}

fn lowest(numbers: [Int]) -> Size? {
  claim never panics
  claim terminates

  RangeExtremes.of(copy numbers).min_position(0, numbers.size)
}

fn first_by_name(ids: [Int], names: [Text]) -> Size? {
  require ids.all(id => 0 <= id < names.size)
  claim never panics

  RangeExtremes(copy ids, is_earlier(_, _, names)).min_position(0, ids.size)
}

fn main() {
  nodes = RangeExtremes([2, 1, 0].map(id => Node { id }), is_higher(_, _, [0, 0, 1]))
  Console.print("{lowest([5, 2, 8]) else -1} {first_by_name([0, 1], ["fig", "ash"]) else -1}")
  Console.print("{nodes.min_position(0, 3) else -1}")
}
