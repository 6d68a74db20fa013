// Checks over two million items, which is more than the other tests can afford, against answers
// that are worked out in one pass. test/programs.sh runs it, with and without optimizing.
import random
import me/range_extremes { RangeExtremes, Span, Ties }
import ./holes
import ./listings

fn main() {
  check(wandering(2_200_003), :leftmost)
  holes.check_outage()
  listings.check_examples()

  var rng = random.new(2)
  for ties in Ties.all {
    check(wandering(150_001), ties)
    check(List.filled_by(150_001, _ => rng.below(10_000)), ties)
    check(List.filled_by(150_001, position => (position - 50_000).abs() / 10_000), ties)
    for fault in Fault.all { check_faulty_listing(fault, ties) }
    holes.check_series(ties)
  }
}

fn wandering(size: Size) -> List<Int> {
  var rng = random.new(1), height = 0
  List.filled_by(size, _ => {
    height += rng.below(21) - 10
    height
  })
}

fn check(take items: List<Int>, ties: Ties) {
  array = RangeExtremes.of(items, ties)
  check_growing_ranges(array, ties, 17, array.size())
  for start in 0..array.size() - 200 by 211 {
    check_growing_ranges(array, ties, start, start + 200)
  }

  check_wrapped_ranges(array, ties, array.size() / 2 + 17)
  check_neighbors(array)
  check_spans(array, ties)
  check_listings(array, ties)
}

// Checks each range that starts at `start` and ends no later than `end`.
fn check_growing_ranges(array: RangeExtremes<Int>, ties: Ties, start: Size, end: Size) {
  items = array.items()
  var lowest = start, highest = start
  for last in start..end {
    if items[last] < items[lowest] + Int(ties is :rightmost) { lowest = last }
    if items[last] > items[highest] - Int(ties is :rightmost) { highest = last }
    if array.min_position(start, last + 1) != lowest { panic("wrong minimum of {start}..={last}") }
    if array.max_position(start, last + 1) != highest { panic("wrong maximum of {start}..={last}") }
  }
}

// Checks each wrapped range from `start`, up to a whole turn.
fn check_wrapped_ranges(array: RangeExtremes<Int>, ties: Ties, start: Size) {
  items = array.items()
  var lowest = start, highest = start
  for length in 1..=items.size {
    last = (start + length - 1) % items.size
    if items[last] < items[lowest] + Int(ties is :rightmost) { lowest = last }
    if items[last] > items[highest] - Int(ties is :rightmost) { highest = last }
    if array.wrapped_min_position(start, length) != lowest
        or array.wrapped_max_position(start, length) != highest {
      panic("wrong extreme from {start} with length {length}")
    }
  }
}

fn check_neighbors(array: RangeExtremes<Int>) {
  items = array.items()
  var rising = List<Size>(), falling = List<Size>()
  for position, item in items {
    while rising.last() is some(top) and items[top] >= item { _ = rising.pop() }
    if array.previous_smaller(position) != rising.last() { panic("wrong neighbor of {position}") }
    rising.push(position)
  }

  for position, item in reverse items {
    while falling.last() is some(top) and items[top] <= item { _ = falling.pop() }
    if array.next_larger(position) != falling.last() { panic("wrong neighbor of {position}") }
    falling.push(position)
  }
}

// An item's span starts after the item that's below it on the stack, and ends where it's popped.
fn check_spans(array: RangeExtremes<Int>, ties: Ties) {
  (items, size) = (array.items(), array.size())
  var rising = List<Size>()
  for end in 0..=size {
    while rising.last() is some(top)
        and (end == size or items[end] < items[top] + Int(ties is :rightmost)) {
      _ = rising.pop()
      start = if rising.last() is some(below) { below + 1 } else { 0 }
      if array.span_as_min(top) != (Span { start, end }) { panic("wrong span of {top}") }
    }

    rising.push(end)
  }
}

fn check_listings(array: RangeExtremes<Int>, ties: Ties) {
  (items, size) = (array.items(), array.size())
  var positions = List.filled_by(size, position => Size(position))
  if ties is :rightmost { positions.reverse() }
  var inner = positions.filter(position => 17 <= position < size - 5)

  positions.sort_by_int(position => items[position])
  if array.smallest_first(0, size).list() != positions { panic("the listing isn't a stable sort") }

  inner.sort_by_int(position => -items[position])
  if array.largest_first(17, size - 5).list() != inner { panic("the listing isn't a stable sort") }
}

type Fault = always_less | or_equal | circular | erratic | seldom_wrong

fn is_less_with_fault(a: Int, b: Int, fault: Fault) -> Bool {
  noise = ((u64(a) *% 1_000_003 +% u64(b)) *% 0x9e37_79b9_7f4a_7c15) >> 58
  match fault {
    :always_less => true
    :or_equal => a % 100 <= b % 100
    :circular => (a + 1) % 3 == b % 3
    :erratic => noise < 32
    :seldom_wrong => (a < b) == (noise > 0)
  }
}

// A pass over this range has three jobs, and neither end of it is at the edge of a word.
fn check_faulty_listing(fault: Fault, ties: Ties) {
  items = List.filled_by(150_001, position => position * 7919 % 150_001)
  array = RangeExtremes(items, is_less_with_fault(_, _, fault), ties)
  (start, end) = (17, array.size() - 5)
  positions = List.filled_by(end - start, offset => Size(start + offset))
  for listed in [array.smallest_first(start, end).list(), array.largest_first(start, end).list()] {
    if listed.sorted() != positions { panic("a position isn't listed once, under {fault.name}") }
  }
}
