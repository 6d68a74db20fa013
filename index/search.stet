// Finds the nearest slot that passes a test, in time logarithmic in how far away it is.
//
// The test has to be one that a range's winner passes if any of its slots does, such as being
// smaller than some item. Then one call of `winner(first, last)` rules out a whole range. The
// ranges double until one has a match, and that one is halved down to the nearest.

// Testing this many slots in turn is quicker than finding winners among them.
const few = 8

// Returns the first match in start..end.
pub inline fn first_match(
  start: Size,
  end: Size,
  winner: fn(Size, Size) -> Size,
  matches: fn(Size) -> Bool,
) -> Size? {
  spec is_exact = is_guide(winner, matches, start, end)

  claim if result is some(first) { start <= first < end and is_hit(matches, first) }
  claim if is_exact { has_no_hit(matches, start, result else end) }

  var low = min(start + few, end)
  for slot in start..low {
    invariant has_no_hit(matches, start, slot)

    if matches(slot) { return slot }
  }

  while low < end {
    invariant low == end or start < low < end
    invariant if is_exact { has_no_hit(matches, start, low) }
    decreases end - low

    high = min(low + (low - start), end)
    found = winner(low, high - 1)
    if matches(found) { return first_match_up_to(low, found, winner, matches) }
    low = high
  }

  none
}

// Returns the first match in start..=known, where `known` is one.
pub inline fn first_match_up_to(
  start: Size,
  known: Size,
  winner: fn(Size, Size) -> Size,
  matches: fn(Size) -> Bool,
) -> Size {
  spec is_valid = start <= known and is_hit(matches, known)
  spec is_exact = is_valid and is_guide(winner, matches, start, known + 1)

  claim if is_valid { start <= result <= known and is_hit(matches, result) }
  claim if is_exact { has_no_hit(matches, start, result) }

  var low = start, found = known
  while found - low > few {
    invariant if is_valid { start <= low <= found <= known and is_hit(matches, found) }
    invariant if is_exact { has_no_hit(matches, start, low) }
    decreases found - low

    middle = (low + found) / 2
    nearer = winner(low, middle)
    if matches(nearer) { found = nearer } else { low = middle + 1 }
  }

  while low < found and not matches(low) {
    invariant if is_valid { start <= low <= found }
    invariant if is_exact { has_no_hit(matches, start, low) }

    low += 1
  }

  low
}

// Returns the last match before `end`.
pub inline fn last_match(
  end: Size,
  winner: fn(Size, Size) -> Size,
  matches: fn(Size) -> Bool,
) -> Size? {
  spec is_exact = is_guide(winner, matches, 0, end)

  claim if result is some(last) { last < end and is_hit(matches, last) }
  claim if is_exact { has_no_hit(matches, (result else -1) + 1, end) }

  var high = max(end - few, 0)
  for slot in reverse high..end {
    invariant has_no_hit(matches, slot, end)

    if matches(slot) { return slot }
  }

  while high > 0 {
    invariant high == 0 or 0 < high < end
    invariant if is_exact { has_no_hit(matches, high, end) }
    decreases high

    low = max(high - (end - high), 0)
    found = winner(low, high - 1)
    if matches(found) { return last_match_from(found, high - 1, winner, matches) }

    high = low
  }

  none
}

// Returns the last match in known..=last, where `known` is one.
pub inline fn last_match_from(
  known: Size,
  last: Size,
  winner: fn(Size, Size) -> Size,
  matches: fn(Size) -> Bool,
) -> Size {
  spec is_valid = known <= last and is_hit(matches, known)
  spec is_exact = is_valid and is_guide(winner, matches, known, last + 1)

  claim if is_valid { known <= result <= last and is_hit(matches, result) }
  claim if is_exact { has_no_hit(matches, result + 1, last + 1) }

  var found = known, high = last
  while high - found > few {
    invariant if is_valid { known <= found <= high <= last and is_hit(matches, found) }
    invariant if is_exact { has_no_hit(matches, high + 1, last + 1) }
    decreases high - found

    middle = (found + high + 1) / 2
    nearer = winner(middle, high)
    if matches(nearer) { found = nearer } else { high = middle - 1 }
  }

  while high > found and not matches(high) {
    invariant if is_valid { found <= high <= last }
    invariant if is_exact { has_no_hit(matches, high + 1, last + 1) }

    high -= 1
  }

  high
}

pub spec fn is_hit(matches: fn(Size) -> Bool, slot: Int) -> Bool {
  0 <= slot <= 1 << 56 and matches(slot)
}

pub spec fn has_no_hit(matches: fn(Size) -> Bool, start: Int, end: Int) -> Bool {
  every slot in start..end { not is_hit(matches, slot) }
}

// Whether the winner of a range inside start..end is a hit if any of that range's slots is.
spec fn is_guide(
  winner: fn(Size, Size) -> Size,
  matches: fn(Size) -> Bool,
  start: Int,
  end: Int,
) -> Bool {
  0 <= start and end <= 1 << 56 and every last in start..end {
    every first in start..last + 1 {
      if winner(first, last) returns found {
        is_hit(matches, found) or has_no_hit(matches, first, last + 1)
      }
    }
  }
}
