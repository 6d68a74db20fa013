// Claims that a function which builds an array with holes never panics, and ends.
import me/range_extremes { ExtremesWithHoles }

fn highest(degrees: [F64], start: Size) -> Size? {
  require start <= degrees.size
  claim never panics
  claim terminates

  ExtremesWithHoles.skipping_nans(copy degrees).wrapped_max_position(start, degrees.size)
}

fn main() {
  Console.print("{highest([8.0, 0.0 / 0.0, 8.0, 2.0], 1) else -1}")
}
