// Shows that README.md's limit on `never panics` and `terminates` is Stet's own. This doesn't
// import the package, and its claims are true, since `count_low` only ever compares with `is_less`.
// But a proof about a stored function has to hold for each one that the program stores with its
// type, and it can't follow which one a helper's parallel loop is given. So `is_higher` has both
// refused.
type Array { items: List<Int>, is_less: fn(Int, Int) -> Bool }

fn Array.count_below(self, limit: Int) -> Size {
  var are_below = List.filled(@items.size, false)
  are_below.parallel_chunks(64, (first, edit chunk) => {
    for at in 0..chunk.size { chunk[at] = @is_less(@items[first + at], limit) }
  })

  are_below.count(is_below => is_below)
}

fn is_less(a: Int, b: Int) -> Bool { a < b }

fn count_low(numbers: [Int]) -> Size {
  claim never panics
  claim terminates

  Array { items: numbers, is_less }.count_below(3)
}

fn is_higher(a: Int, b: Int, parents: [Int]) -> Bool {
  var x = a, y = b
  while x != 0 and y != 0 { (x, y) = (parents[x], parents[y]) }
  y != 0
}

fn main() {
  nodes = Array { items: [0, 1], is_less: is_higher(_, _, [0, 0]) }
  Console.print("{count_low([5, 2, 8])} {nodes.count_below(1)}")
}
