import range_extremes { RangeExtremes, Span, Ties }
import ./model { Shape, erratic, is_widest, sample, scan_for_max, scan_for_min }

test "an item dominates the equals that it wins a tie against" {
  leftmost = RangeExtremes<Int>.of([1, 3, 5, 3, 4, 3, 2])
  expect leftmost.span_as_min(3) == Span { start: 2, end: 6 }
  expect leftmost.span_as_min(0) == Span { start: 0, end: 7 }
  expect leftmost.span_as_max(3) == Span { start: 3, end: 4 }
  expect leftmost.span_as_max(4) == Span { start: 3, end: 7 }

  rightmost = RangeExtremes<Int>.of([1, 3, 5, 3, 4, 3, 2], :rightmost)
  expect rightmost.span_as_min(3) == Span { start: 1, end: 5 }
}

test "a scan of an item's span finds that item, and a scan of anything wider doesn't" {
  items = sample(each(Shape.all), each(1, 2, 64, 400))
  ties = each(Ties.all)
  array = RangeExtremes.of(items, ties)
  for position in 0..items.size {
    low = array.span_as_min(position)
    expect is_widest(low, position, items.size, (a, b) => scan_for_min(items, a, b, ties))

    high = array.span_as_max(position)
    expect is_widest(high, position, items.size, (a, b) => scan_for_max(items, a, b, ties))
  }
}

test "every range has exactly one item that dominates it" (items: List<Int>, ties: Ties) {
  array = RangeExtremes.of(items, ties)
  var ranges = 0
  for position in 0..items.size {
    span = array.span_as_min(position)
    ranges += (position + 1 - span.start) * (span.end - position)
  }

  expect ranges == items.size * (items.size + 1) / 2
}

test "a faulty comparison still gives a span around the item" (ties: Ties, seed: u64) {
  array = RangeExtremes(sample(:rising, 100), erratic(_, _, seed), ties)
  for position in 0..array.size() {
    for span in [array.span_as_min(position), array.span_as_max(position)] {
      expect span.start <= position < span.end <= array.size()
    }
  }
}
