// The terms that the claims about winners are written in. None of this is compiled.
//
// `overtakes(earlier, later)` says whether the later of two positions wins against the earlier.

// Whether a position wins against every other one in start..end.
pub spec fn wins(winner: Int, start: Int, end: Int, overtakes: fn(Size, Size) -> Bool) -> Bool {
  0 <= start <= winner < end <= 1 << 56
    and (every other in start..winner { overtakes(other, winner) })
    and every other in winner + 1..end { not overtakes(winner, other) }
}

// Whether no three positions beat each other in a circle, so that every range has one winner.
pub spec fn is_consistent(size: Size, overtakes: fn(Size, Size) -> Bool) -> Bool {
  every c in 0..size {
    every b in 0..c {
      every a in 0..b {
        if overtakes(a, b) == overtakes(b, c) { overtakes(a, c) == overtakes(a, b) }
      }
    }
  }
}

// Two ranges that touch or overlap are won by the better of their winners.
pub proof fn winners_combine(
  left: Int,
  start: Int,
  left_end: Int,
  right: Int,
  right_start: Int,
  end: Int,
  size: Size,
  overtakes: fn(Size, Size) -> Bool,
) {
  about is_consistent(size, overtakes),
    wins(left, start, left_end, overtakes),
    wins(right, right_start, end, overtakes)

  require is_consistent(size, overtakes), start <= right_start <= left_end <= end <= size
  require wins(left, start, left_end, overtakes), wins(right, right_start, end, overtakes)

  claim wins(if overtakes(left, right) { right } else { left }, start, end, overtakes)
}
