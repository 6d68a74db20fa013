// Times one listing of a million Ints, as in `listing falling holes largest collect`. A checksum
// goes to standard output, and the time to standard error.
import random
import me/range_extremes { ExtremesWithHoles, RangeExtremes }

const size = 1_000_000

type Shape = rising | falling | random
type Kind = whole | holes
type End = smallest | largest

// `skip` takes no position, so a count of its instructions is what to subtract from the others'.
type Way = collect | loop_over | skip

fn main() -> u8 {
  [first, second, third, fourth] = Env.args() else return usage()
  shape = Shape.from_name(first.utf8_lossy()) else return usage()
  kind = Kind.from_name(second.utf8_lossy()) else return usage()
  end = End.from_name(third.utf8_lossy()) else return usage()
  way = Way.from_name(fourth.utf8_lossy()) else return usage()

  items = make_items(shape)
  match kind {
    :whole => {
      array = RangeExtremes.of(items)
      match end {
        :smallest => time(array.smallest_first(0, size), way)
        :largest => time(array.largest_first(0, size), way)
      }
    }
    :holes => {
      array = ExtremesWithHoles.of(items, item => item % 10 == 3)
      match end {
        :smallest => time(array.smallest_first(0, size), way)
        :largest => time(array.largest_first(0, size), way)
      }
    }
  }

  0
}

fn usage() -> u8 {
  Log.line("give rising|falling|random whole|holes smallest|largest collect|loop_over|skip")
  2
}

fn make_items(shape: Shape) -> List<Int> {
  var rng = random.new(1)
  List.filled_by(size, position => match shape {
    :rising => position
    :falling => size - position
    :random => rng.below(1_000_000_000)
  })
}

fn time<Positions: Iterator of Size>(take listing: Positions, way: Way) {
  started = Clock.monotonic()
  var checksum = 0
  match way {
    :collect => checksum = (take listing).list().last() else -1
    :loop_over => for position in take listing { checksum = checksum *% 31 +% position }
    :skip => {}
  }

  Log.line("{(Clock.monotonic() - started).micros()} us")
  Console.print("{checksum}")
}
