// Finds the nearest position that passes a test, in time logarithmic in how far away it is.
//
// The test has to be one that a range's winner passes if any of its positions does, such as being
// smaller than some item. Then one call of `winner(first, last)` rules out a whole range. The
// ranges double until one has a match, and that one is halved down to the nearest.

// Testing this many positions in turn is quicker than finding winners among them.
const few = 8

// Returns the first match in start..end.
pub inline fn first_match(
  start: Size,
  end: Size,
  winner: fn(Size, Size) -> Size,
  matches: fn(Size) -> Bool,
) -> Size? {
  var low = min(start + few, end)
  for position in start..low {
    if matches(position) { return position }
  }

  while low < end {
    decreases end - low

    high = min(low + (low - start), end)
    found = winner(low, high - 1)
    if matches(found) { return first_match_up_to(low, found, winner, matches) }
    low = high
  }

  none
}

// Returns the first match in start..=known, where `known` is one.
pub inline fn first_match_up_to(
  start: Size,
  known: Size,
  winner: fn(Size, Size) -> Size,
  matches: fn(Size) -> Bool,
) -> Size {
  var low = start, found = known
  while found - low > few {
    decreases found - low

    middle = (low + found) / 2
    nearer = winner(low, middle)
    if matches(nearer) { found = nearer } else { low = middle + 1 }
  }

  while low < found and not matches(low) { low += 1 }
  low
}

// Returns the last match before `end`.
pub inline fn last_match(
  end: Size,
  winner: fn(Size, Size) -> Size,
  matches: fn(Size) -> Bool,
) -> Size? {
  var high = max(end - few, 0)
  for position in reverse high..end {
    if matches(position) { return position }
  }

  while high > 0 {
    decreases high

    low = max(high - (end - high), 0)
    found = winner(low, high - 1)
    if matches(found) { return last_match_from(found, high - 1, winner, matches) }
    high = low
  }

  none
}

// Returns the last match in known..=last, where `known` is one.
pub inline fn last_match_from(
  known: Size,
  last: Size,
  winner: fn(Size, Size) -> Size,
  matches: fn(Size) -> Bool,
) -> Size {
  var found = known, high = last
  while high - found > few {
    decreases high - found

    middle = (found + high + 1) / 2
    nearer = winner(middle, high)
    if matches(nearer) { found = nearer } else { high = middle - 1 }
  }

  while high > found and not matches(high) { high -= 1 }
  high
}
