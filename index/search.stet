// Finds the nearest position that passes a test, in time logarithmic in how far away it is.
//
// The test has to be one that a range's winner passes if any of its positions does, such as being
// smaller than some item. Then one query rules out a whole range. The ranges double until one has
// a match, and that one is halved down to the nearest.
import ./winners { Winners }

// Returns the first match at or after `start`.
pub fn first_match(
  winners: Winners,
  start: Size,
  overtakes: fn(Size, Size) -> Bool,
  matches: fn(Size) -> Bool,
) -> Size? {
  spec is_exact =
    winners.is_right(overtakes) and winners_match(start, winners.size(), overtakes, matches)

  require start <= winners.size()
  claim if result is some(first) { start <= first < winners.size() and matches(first) }
  claim if is_exact { has_no_match(start, result else winners.size(), matches) }

  var low = start, found = start
  loop {
    invariant start <= low <= winners.size()
    invariant if is_exact { has_no_match(start, low, matches) }
    decreases winners.size() - low

    if low == winners.size() { return none }
    high = min(low + (low - start + 1), winners.size())
    found = winners.winner(low, high, overtakes)
    if matches(found) { break }
    low = high
  }

  while low < found {
    invariant start <= low <= found < winners.size() and matches(found)
    invariant if is_exact { has_no_match(start, low, matches) }
    decreases found - low

    middle = (low + found + 1) / 2
    nearer = winners.winner(low, middle, overtakes)
    if matches(nearer) { found = nearer } else { low = middle }
  }

  found
}

// Returns the last match before `end`.
pub fn last_match(
  winners: Winners,
  end: Size,
  overtakes: fn(Size, Size) -> Bool,
  matches: fn(Size) -> Bool,
) -> Size? {
  spec is_exact = winners.is_right(overtakes) and winners_match(0, end, overtakes, matches)

  require end <= winners.size()
  claim if result is some(last) { last < end and matches(last) }
  claim if is_exact {
    has_no_match(if result is some(last) { last + 1 } else { 0 }, end, matches)
  }

  var high = end, found = end
  loop {
    invariant 0 <= high <= end
    invariant if is_exact { has_no_match(high, end, matches) }
    decreases high

    if high == 0 { return none }
    low = max(high - (end - high + 1), 0)
    found = winners.winner(low, high, overtakes)
    if matches(found) { break }
    high = low
  }

  while found + 1 < high {
    invariant 0 <= found < high <= end and matches(found)
    invariant if is_exact { has_no_match(high, end, matches) }
    decreases high - found

    middle = (found + 1 + high) / 2
    nearer = winners.winner(middle, high, overtakes)
    if matches(nearer) { found = nearer } else { high = middle }
  }

  found
}

// Whether, of any two positions in start..end, the winner matches if the loser does.
pub spec fn winners_match(
  start: Size,
  end: Size,
  overtakes: fn(Size, Size) -> Bool,
  matches: fn(Size) -> Bool,
) -> Bool {
  every later in start..end {
    every earlier in start..later {
      if overtakes(earlier, later) {
        matches(later) or not matches(earlier)
      } else {
        matches(earlier) or not matches(later)
      }
    }
  }
}

pub spec fn has_no_match(start: Size, end: Size, matches: fn(Size) -> Bool) -> Bool {
  every position in start..end { not matches(position) }
}
