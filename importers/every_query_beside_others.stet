// Relies on each kind of query, with and without holes, beside arrays of the same items that it
// claims nothing of. Its script gives those each of the odd comparisons in turn.
import me/range_extremes { ExtremesWithHoles, RangeExtremes, Span }

const dropout = -9999

fn lowest(numbers: [Int]) -> Size? {
  require numbers.size > 0
  claim result is some(found) and every number in numbers { numbers[found] <= number }

  RangeExtremes.of(copy numbers).wrapped_min_position(1, numbers.size)
}

fn next_lower(numbers: [Int], position: Size) -> Size? {
  require position < numbers.size
  claim if result is some(found) { found > position and numbers[found] < numbers[position] }
  claim every other in position..(result else numbers.size) { numbers[other] >= numbers[position] }

  RangeExtremes.of(copy numbers).next_smaller(position)
}

fn highest_level(levels: [Int]) -> Size? {
  claim if result is some(found) {
    every level in levels { level == dropout or level <= levels[found] }
  }

  ExtremesWithHoles.of(copy levels, level => level == dropout).max_position(0, levels.size)
}

fn plateau(levels: [Int], position: Size) -> Span {
  require position < levels.size, levels[position] != dropout
  claim result.start <= position < result.end <= levels.size
  claim every other in result.start..result.end {
    levels[other] == dropout or levels[other] >= levels[position]
  }

  ExtremesWithHoles.of(copy levels, level => level == dropout).span_as_min(position)
}

// Each of these may panic, and the last two may never end.
fn by_divisor(a: Int, b: Int, _words: [Text]) -> Bool { a.gcd(360) < b.gcd(360) }

fn by_suffix(a: Int, b: Int, words: [Text]) -> Bool { words[0][a..] < words[0][b..] }

fn by_loop(a: Int, b: Int, words: [Text]) -> Bool {
  var x = a, y = b
  while x != 0 and y != 0 { (x, y) = (words[x].size, words[y].size) }
  y != 0
}

fn by_recursion(a: Int, b: Int, words: [Text]) -> Bool {
  b != 0 and (a == 0 or by_recursion(words[a].size, words[b].size, words))
}

fn main() {
  levels = [5, 2, dropout, 8]
  Console.print("{[lowest(levels), next_lower(levels, 0), highest_level(levels)]}")
  Console.print("{plateau(levels, 1)}")

  is_less = by_divisor(_, _, ["fig", ""])
  Console.print("{RangeExtremes<Int>([0, 1], is_less).smallest_first(0, 2).list()}")
  Console.print("{[ExtremesWithHoles<Int>([0, 1], id => id < 0, is_less).min_position(0, 2)]}")
}
