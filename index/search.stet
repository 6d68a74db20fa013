// Finds the nearest position that passes a test, in time logarithmic in how far away it is.
//
// The test has to be one that a range's winner passes if any of its positions does, such as being
// smaller than some item. Then one call of `winner(start, end)` rules out a whole range. The ranges
// double until one has a match, and that one is halved down to the nearest.

// Returns the first match in start..end.
pub fn first_match(
  start: Size,
  end: Size,
  winner: fn(Size, Size) -> Size,
  matches: fn(Size) -> Bool,
) -> Size? {
  var low = start, found = start
  loop {
    if low >= end { return none }
    high = min(low + (low - start + 1), end)
    found = winner(low, high)
    if matches(found) { break }
    low = high
  }

  while low < found {
    middle = (low + found + 1) / 2
    nearer = winner(low, middle)
    if matches(nearer) { found = nearer } else { low = middle }
  }

  found
}

// Returns the last match before `end`.
pub fn last_match(end: Size, winner: fn(Size, Size) -> Size, matches: fn(Size) -> Bool) -> Size? {
  var high = end, found = end
  loop {
    if high == 0 { return none }
    low = max(high - (end - high + 1), 0)
    found = winner(low, high)
    if matches(found) { break }
    high = low
  }

  while found + 1 < high {
    middle = (found + 1 + high) / 2
    nearer = winner(middle, high)
    if matches(nearer) { found = nearer } else { high = middle }
  }

  found
}
