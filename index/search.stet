// Finds the nearest position that passes a test, in time logarithmic in how far away it is.
//
// The test has to be one that a range's winner passes if any of its positions does, such as being
// smaller than some item. Then one call of `winner(first, last)` rules out a whole range. The
// ranges double until one has a match, and that one is halved down to the nearest.
//
// `hits` has the test's answer for each position, for the claims to speak of.

// Testing this many positions in turn is quicker than finding winners among them.
const few = 8

// Returns the first match in start..end.
pub inline fn first_match(
  start: Size,
  end: Size,
  winner: fn(Size, Size) -> Size,
  matches: fn(Size) -> Bool,
  hits: ProofOnly<List<Bool>>,
) -> Size? {
  spec is_valid = end <= hits.size and is_test(hits, matches)
  spec is_exact = is_valid and is_guide(hits, winner)

  claim if result is some(first) { start <= first < end and (not is_valid or hits[first]) }
  claim if is_exact { has_no_hit(hits, start, result else end) }

  var low = min(start + few, end)
  for position in start..low {
    invariant if is_valid { has_no_hit(hits, start, position) }

    if matches(position) { return position }
  }

  while low < end {
    invariant low == end or start < low < end
    invariant if is_exact { has_no_hit(hits, start, low) }
    decreases end - low

    high = min(low + (low - start), end)
    found = winner(low, high - 1)
    if matches(found) { return first_match_up_to(low, found, winner, matches, hits) }
    low = high
  }

  none
}

// Returns the first match in start..=known, where `known` is one.
pub inline fn first_match_up_to(
  start: Size,
  known: Size,
  winner: fn(Size, Size) -> Size,
  matches: fn(Size) -> Bool,
  hits: ProofOnly<List<Bool>>,
) -> Size {
  spec is_valid = start <= known < hits.size and hits[known] and is_test(hits, matches)
  spec is_exact = is_valid and is_guide(hits, winner)

  claim if start <= known { start <= result <= known }
  claim if is_valid { is_hit(hits, result) }
  claim if is_exact { has_no_hit(hits, start, result) }

  var low = start, found = known
  while found - low > few {
    invariant if start <= known { start <= low <= found <= known }
    invariant if is_valid { is_hit(hits, found) }
    invariant if is_exact { has_no_hit(hits, start, low) }
    decreases found - low

    middle = (low + found) / 2
    nearer = winner(low, middle)
    if matches(nearer) { found = nearer } else { low = middle + 1 }
  }

  while low < found and not matches(low) {
    invariant if start <= known { start <= low <= found }
    invariant if is_exact { has_no_hit(hits, start, low) }

    low += 1
  }

  low
}

// Returns the last match before `end`.
pub inline fn last_match(
  end: Size,
  winner: fn(Size, Size) -> Size,
  matches: fn(Size) -> Bool,
  hits: ProofOnly<List<Bool>>,
) -> Size? {
  spec is_valid = end <= hits.size and is_test(hits, matches)
  spec is_exact = is_valid and is_guide(hits, winner)

  claim if result is some(last) { last < end and (not is_valid or hits[last]) }
  claim if is_exact { has_no_hit(hits, (result else -1) + 1, end) }

  var high = max(end - few, 0)
  for position in reverse high..end {
    invariant if is_valid { has_no_hit(hits, position, end) }

    if matches(position) { return position }
  }

  while high > 0 {
    invariant high == 0 or 0 < high < end
    invariant if is_exact { has_no_hit(hits, high, end) }
    decreases high

    low = max(high - (end - high), 0)
    found = winner(low, high - 1)
    if matches(found) {
      return last_match_from(found, high - 1, winner, matches, hits)
    }

    high = low
  }

  none
}

// Returns the last match in known..=last, where `known` is one.
pub inline fn last_match_from(
  known: Size,
  last: Size,
  winner: fn(Size, Size) -> Size,
  matches: fn(Size) -> Bool,
  hits: ProofOnly<List<Bool>>,
) -> Size {
  spec is_valid = known <= last < hits.size and hits[known] and is_test(hits, matches)
  spec is_exact = is_valid and is_guide(hits, winner)

  claim if known <= last { known <= result <= last }
  claim if is_valid { is_hit(hits, result) }
  claim if is_exact { has_no_hit(hits, result + 1, last + 1) }

  var found = known, high = last
  while high - found > few {
    invariant if known <= last { known <= found <= high <= last }
    invariant if is_valid { is_hit(hits, found) }
    invariant if is_exact { has_no_hit(hits, high + 1, last + 1) }
    decreases high - found

    middle = (found + high + 1) / 2
    nearer = winner(middle, high)
    if matches(nearer) { found = nearer } else { high = middle - 1 }
  }

  while high > found and not matches(high) {
    invariant if known <= last { found <= high <= last }
    invariant if is_exact { has_no_hit(hits, high + 1, last + 1) }

    high -= 1
  }

  high
}

pub spec fn is_hit(hits: [Bool], position: Int) -> Bool {
  0 <= position < hits.size and hits[position]
}

pub spec fn has_no_hit(hits: [Bool], start: Int, end: Int) -> Bool {
  every position in start..end { not is_hit(hits, position) }
}

// Whether `hits` has this test's answers.
pub spec fn is_test(hits: [Bool], matches: fn(Size) -> Bool) -> Bool {
  hits.size <= 1 << 56 and every position in 0..hits.size { matches(position) == hits[position] }
}

// Whether a range's winner is a hit if any of its positions is.
spec fn is_guide(hits: [Bool], winner: fn(Size, Size) -> Size) -> Bool {
  hits.size <= 1 << 56 and every last in 0..hits.size {
    every first in 0..last + 1 {
      if winner(first, last) returns found {
        is_hit(hits, found) or has_no_hit(hits, first, last + 1)
      }
    }
  }
}
