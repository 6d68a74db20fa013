import random

// The sizes lie on both sides of a whole word.
test "positions and ordinals agree with a count from the start" {
  size = each(0, 1, 63, 64, 65, 128, 1000)
  percent = each(0, 5, 50, 95, 100)
  var rng = random.new(1)
  missing = List.filled_by(size, _ => rng.below(100) < percent)
  holes = Holes(size, position => missing[position])

  var present = List<Size>()
  for position in 0..size {
    expect holes.is_missing(position) == missing[position]
    expect holes.ordinal(position) == present.size
    if not missing[position] { present.push(position) }
  }

  expect holes.ordinal(size) == present.size and holes.positions == present
}
