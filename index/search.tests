const size = 20_000

// Everything matches from some distance on, and the best match is the farthest, so that the halving
// gets no shortcut.
test "a search takes at most eight comparisons for each doubling of the distance" {
  distance = each(0, 1, 2, 31, 32, 1000, 8190, 8191, size - 1)
  limit = 8 * (distance + 1).bit_width()

  var comparisons = 0, tests = 0
  falling = Winners(size, (_, _) => true)
  first = first_match(
    falling,
    0,
    (_, _) => tally(edit comparisons, true),
    position => { tally(edit tests, position >= distance) },
  )

  expect first == distance and comparisons + tests <= limit

  (comparisons, tests) = (0, 0)
  rising = Winners(size, (_, _) => false)
  last = last_match(
    rising,
    size,
    (_, _) => tally(edit comparisons, false),
    position => { tally(edit tests, position < size - distance) },
  )

  expect last == size - distance - 1 and comparisons + tests <= limit
}

fn tally(edit calls: Int, answer: Bool) -> Bool {
  calls += 1
  answer
}
