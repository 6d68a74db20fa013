// Checks large arrays with holes: an outage of millions, and a long series with holes of all sizes.
import random
import me/range_extremes { ExtremesWithHoles, RangeExtremes, Span, Ties }

const hole = -9999

fn is_lower(a: Int, b: Int) -> Bool {
  if a == hole or b == hole { panic("a missing item was compared") }
  a < b
}

fn freeze(take items: List<Int>, ties: Ties = :leftmost) -> ExtremesWithHoles<Int> {
  ExtremesWithHoles(items, item => item == hole, is_lower, ties)
}

pub fn check_outage() {
  (size, first, last) = (4_000_000, 10, 3_999_990)
  var items = List.filled(size, hole)
  empty = freeze(items)
  repeat("no minimum", start => empty.min_position(start, size) is none)
  repeat("no wrapped minimum", start => empty.wrapped_min_position(size / 2 + start, size) is none)
  repeat("no count", start => empty.present_count(start, size) == 0)
  repeat("no listing", start => empty.smallest_first(start, size).count() == 0)

  (items[first], items[last]) = (9, 3)
  array = freeze(items)
  repeat("the minimum", start => array.min_position(start, size) == last)
  repeat("the outage's minimum", start => array.min_position(first + 1 + start, last) is none)
  repeat("the wrapped maximum", _ => array.wrapped_max_position(size / 2, size) == first)
  repeat("the next smaller", _ => array.next_smaller(first) == last)
  repeat("the span", _ => array.span_as_max(first) == Span { start: 0, end: size })
  repeat("the listing", start => array.smallest_first(start, size).list() == [last, first])
}

// Makes a call a million times, with a 0 or a 1. Calls that passed over the holes would take hours.
fn repeat(name: Str, is_right: fn(Size) -> Bool) {
  deadline = Clock.monotonic() + 20s
  for call in 0..1_000_000 {
    if not is_right(call % 2) { panic("wrong answer for {name}") }
    if call % 1000 == 0 and Clock.monotonic() > deadline { panic("too slow for {name}") }
  }
}

// The answers have to be those of the present items alone, which main.stet checks arrays of. There
// are enough for several chunks of the build, and several jobs of a pass.
pub fn check_series(ties: Ties) {
  var rng = random.new(3), is_out = false
  items = List.filled_by(400_000, _ => {
    if rng.below(20_000) == 0 { is_out = not is_out }
    if is_out or rng.below(10) == 0 { hole } else { rng.below(10_000) }
  })

  positions = List.filled_by(items.size, at => Size(at)).filter(at => items[at] != hole)
  present = RangeExtremes.of(positions.map(at => items[at]), ties)
  array = freeze(items, ties)
  for ordinal, at in positions {
    if array.min_position(at, items.size)
          != present.min_position(ordinal, present.size()).map(found => positions[found])
        or array.max_position(0, at)
          != present.max_position(0, ordinal).map(found => positions[found])
        or array.wrapped_min_position(at, items.size)
          != present.wrapped_min_position(ordinal, present.size()).map(found => positions[found])
        or array.next_smaller(at) != present.next_smaller(ordinal).map(found => positions[found])
        or array.previous_larger(at)
          != present.previous_larger(ordinal).map(found => positions[found])
        or array.present_count(0, at) != ordinal {
      panic("wrong answer at {at}, among holes")
    }
  }

  var sorted = if ties is :leftmost { positions } else { positions.reversed() }
  sorted.sort_by_int(at => items[at])
  if array.smallest_first(0, items.size).list() != sorted { panic("wrong listing among holes") }
}
