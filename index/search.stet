// Finds the nearest position that passes a test, in time logarithmic in how far away it is.
//
// The test has to be one that a range's winner passes if any of its positions does, such as being
// smaller than some item. Then one query rules out a whole range. The ranges double until one has
// a match, and that one is halved down to the nearest.
import ./winners { Winners }

// Returns the first match at or after `start`.
pub fn first_match(
  winners: Winners,
  start: Size,
  overtakes: fn(Size, Size) -> Bool,
  matches: fn(Size) -> Bool,
) -> Size? {
  require start <= winners.size()

  var low = start, found = start
  loop {
    if low == winners.size() { return none }
    high = min(low + (low - start + 1), winners.size())
    found = winners.winner(low, high, overtakes)
    if matches(found) { break }
    low = high
  }

  while low < found {
    middle = (low + found + 1) / 2
    nearer = winners.winner(low, middle, overtakes)
    if matches(nearer) { found = nearer } else { low = middle }
  }

  found
}

// Returns the last match before `end`.
pub fn last_match(
  winners: Winners,
  end: Size,
  overtakes: fn(Size, Size) -> Bool,
  matches: fn(Size) -> Bool,
) -> Size? {
  require end <= winners.size()

  var high = end, found = end
  loop {
    if high == 0 { return none }
    low = max(high - (end - high + 1), 0)
    found = winners.winner(low, high, overtakes)
    if matches(found) { break }
    high = low
  }

  while found + 1 < high {
    middle = (found + 1 + high) / 2
    nearer = winners.winner(middle, high, overtakes)
    if matches(nearer) { found = nearer } else { high = middle }
  }

  found
}
