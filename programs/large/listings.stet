// Checks worked examples of long listings, each from an array of a million Ints.
import me/range_extremes { ExtremesWithHoles, RangeExtremes }

const size = 1_000_000

pub fn check_examples() {
  positions = List.filled_by(size, position => Size(position))
  rising = RangeExtremes.of(List.filled_by(size, position => position))
  check("rising items", rising.smallest_first(0, size).list(), positions)

  var looped = List<Size>()
  for position in rising.smallest_first(0, size) { looped.push(position) }
  check("rising items, in a loop", looped, positions)

  middle = rising.largest_first(250_001, 750_000).list()
  check("the middle of rising items", middle, positions[250_001..750_000].reversed())

  items = List.filled_by(size, position => size - position)
  falling = RangeExtremes.of(items)
  check("falling items", falling.smallest_first(0, size).list(), positions.reversed())

  // The items that end in 3 are at the positions that end in 7.
  with_holes = ExtremesWithHoles.of(items, item => item % 10 == 3)
  present = positions.filter(position => position % 10 != 7)
  check("falling items with holes", with_holes.largest_first(0, size).list(), present)

  tied = RangeExtremes.of(List.filled(size, 7), :rightmost)
  check("tied items", tied.smallest_first(0, size).list(), positions.reversed())
}

fn check(name: Str, listed: [Size], expected: [Size]) {
  if listed != expected { panic("wrong listing of {name}") }
}
