const size = 20_000

// Everything matches from some distance on, and the best match is the farthest, so that the halving
// gets no shortcut. Finding a winner counts as the two comparisons that it may take.
test "a search takes at most eight comparisons for each doubling of the distance" {
  distance = each(0, 1, 2, 31, 32, 1000, 8190, 8191, size - 1)
  limit = 8 * (distance + 1).bit_width()

  var queries = 0, tests = 0
  first = first_match(
    0,
    size,
    (_, high) => tally(edit queries, high),
    slot => { tally(edit tests, slot) >= distance },
  )

  expect first == distance and 2 * queries + tests <= limit

  (queries, tests) = (0, 0)
  last = last_match(
    size,
    (low, _) => tally(edit queries, low),
    slot => { tally(edit tests, slot) < size - distance },
  )

  expect last == size - distance - 1 and 2 * queries + tests <= limit
}

fn tally(edit calls: Int, slot: Size) -> Size {
  calls += 1
  slot
}
