// This file is only here for its proofs, and the package's users can't import it. Each function
// builds an array and asks it something, and its claims speak only of the items that went in.
import ./range_extremes { RangeExtremes }

pub fn leftmost_min(items: [Int], start: Size, end: Size) -> Size? {
  require start < end <= items.size
  claim result is some(found)
    and start <= found < end
    and (every other in start..found { items[other] > items[found] })
    and every other in found..end { items[other] >= items[found] }

  RangeExtremes.of(copy items).min_position(start, end)
}

// No number is larger than the answer, and a NaN is never passed over.
pub fn rightmost_max(items: [F64], start: Size, end: Size) -> Size? {
  require start < end <= items.size
  claim result is some(found)
    and start <= found < end
    and (every other in start..end { not items[other] > items[found] })
    and (every other in start..end { items[found].is_nan() or not items[other].is_nan() })
    and every other in found + 1..end { items[other] != items[found] and not items[other].is_nan() }

  RangeExtremes.of(copy items, :rightmost).max_position(start, end)
}
