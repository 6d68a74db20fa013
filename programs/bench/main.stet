// Times each call on random and on sorted items. Its argument is the number of items.
import random
import me/range_extremes { RangeExtremes }

const queries = 1_000_000

fn main() -> u8 {
  [argument] = Env.args() else return usage()
  size = argument.to_int() else return usage()
  if size < 1 { return usage() }

  var rng = random.new(1)
  Console.print("{size.with_commas()} random items")
  time_calls(List.filled_by(size, _ => rng.below(1_000_000_000)))
  Console.print("{size.with_commas()} sorted items")
  time_calls(List.filled_by(size, position => position))
  0
}

fn usage() -> u8 {
  Log.line("give the number of items, such as 1000000")
  2
}

fn time_calls(take items: List<Int>) {
  size = items.size
  started = Clock.monotonic()
  array = RangeExtremes.of(items)
  report("build, for each item", started, size, array.size())

  var rng = random.new(2)
  for longest in [16, 1000, size] {
    ranges = List.filled_by(queries, _ => {
      start = rng.below(size)
      (start, start + 1 + rng.below(min(longest, size - start)))
    })

    time("min_position, up to {longest} long", queries, i => {
      array.min_position(ranges[i].0, ranges[i].1) else panic("the range isn't empty")
    })
  }

  time("previous_smaller, in turn", size, at => Int(array.previous_smaller(at) is none))
  time("next_smaller, in turn", size, at => Int(array.next_smaller(at) is none))
  time("span_as_min, in turn", size, at => {
    span = array.span_as_min(at)
    span.end - span.start
  })

  for wanted in [min(10, size), size] {
    rounds = queries.ceil_div(wanted)
    began = Clock.monotonic()
    var checksum = 0
    for _ in 0..rounds {
      var listing = array.smallest_first(rng.below(size - wanted + 1), size)
      for _ in 0..wanted {
        checksum +%= listing.next() else panic("the range has enough")
      }
    }

    report("smallest_first, for each of {wanted}", began, rounds * wanted, checksum)
  }
}

fn time(name: Str, calls: Int, call: fn(Int) -> Int) {
  started = Clock.monotonic()
  var checksum = 0
  for i in 0..calls { checksum +%= call(i) }
  report(name, started, calls, checksum)
}

// The checksum is printed so that the compiler can't drop the work.
fn report(name: Str, started: MonotonicTime, calls: Int, checksum: Int) {
  nanoseconds = (Clock.monotonic() - started).float_seconds() * 1e9 / F64(calls)
  Console.print(
    "  {name.pad_end(40)}{nanoseconds.to_fixed(1).pad_start(8)} ns  (checksum {checksum})"
  )
}
