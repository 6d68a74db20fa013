// This file is only here for its claims, and the package's users can't import it. Each function
// builds an array and asks it something, and its claims speak only of the items that went in.
import ./comparison { Comparison }
import ./range_extremes { ExtremesWithHoles, Listing, ListingWithHoles, RangeExtremes, Ties }

pub fn leftmost_min(items: [Int], start: Size, end: Size) -> Size? {
  require start < end <= items.size
  claim result is some(found)
    and start <= found < end
    and (every other in start..found { items[other] > items[found] })
    and every other in found..end { items[other] >= items[found] }

  RangeExtremes.of(copy items).min_position(start, end)
}

// No number is larger than the answer, and a NaN is never passed over.
pub fn rightmost_max(items: [F64], start: Size, end: Size) -> Size? {
  require start < end <= items.size
  claim result is some(found)
    and start <= found < end
    and (every other in start..end { not items[other] > items[found] })
    and (every other in start..end { items[found].is_nan() or not items[other].is_nan() })
    and every other in found + 1..end { items[other] != items[found] and not items[other].is_nan() }

  RangeExtremes.of(copy items, :rightmost).max_position(start, end)
}

// No number is smaller than the answer, which is a NaN only if they all are.
pub fn float_min(items: [F64], start: Size, end: Size) -> Size? {
  require start < end <= items.size
  claim result is some(found)
    and start <= found < end
    and every other in start..end { items[other].is_nan() or items[found] <= items[other] }

  RangeExtremes.of(copy items).min_position(start, end)
}

// In a range from `start` round to `end`, the answer is smaller than all that's met before it, and
// no larger than the rest.
pub fn first_min_round(items: [Int], start: Size, end: Size) -> Size? {
  require end <= start < items.size
  claim result is some(found)
    and (start <= found < items.size or found < end)
    and (every other in start..items.size { items[other] >= items[found] })
    and (every other in 0..end { items[other] >= items[found] })
    and if found >= start {
      every other in start..found { items[other] > items[found] }
    } else {
      (every other in start..items.size { items[other] > items[found] })
        and every other in 0..found { items[other] > items[found] }
    }

  RangeExtremes.of(copy items).wrapped_min_position(start, items.size - start + end)
}

pub data Offer { shop: Text, price: Int }

fn is_cheaper(a: Offer, b: Offer) -> Bool { a.price < b.price }

// Offers that cost the same are tied, whatever their shops are.
pub fn rightmost_cheapest(offers: [Offer], start: Size, end: Size) -> Size? {
  require start < end <= offers.size
  claim result is some(found)
    and start <= found < end
    and (every other in start..found { offers[other].price >= offers[found].price })
    and every other in found + 1..end { offers[other].price > offers[found].price }

  RangeExtremes(copy offers, is_cheaper, :rightmost).min_position(start, end)
}

fn is_plainly_less(a: F64, b: F64) -> Bool { a < b }

// A plain `<` isn't a proper comparison, since a NaN ties with two numbers that differ. Without an
// array like this one, every array of floats here would be sound, and `of` would claim nothing.
pub fn with_plain_less(items: [F64]) -> RangeExtremes<F64> {
  require items.size == 3, items[0] < items[1], items[2].is_nan()
  claim not result.is_sound()

  RangeExtremes(copy items, is_plainly_less)
}

// Any comparison of a list's items can be written as the pairs for which it's true. A proof has to
// hold for every comparison that's stored, so with this one here, it holds for them all.
fn is_listed(a: Int, b: Int, pairs: [(Int, Int)]) -> Bool { pairs.has((a, b)) }

fn is_price_listed(a: Offer, b: Offer, pairs: [(Int, Int)]) -> Bool {
  pairs.has((a.price, b.price))
}

// However faulty the comparison is, a listing has each position of its range once, and no other.
fn listed<T: Owned>(array: RangeExtremes<T>, start: Size, end: Size) -> List<Size> {
  require start <= end <= array.size()
  claim every position: Size { result.count_of(position) == Int(start <= position < end) }

  var listing = array.smallest_first(start, end), positions = List<Size>()
  while listing.next() is some(found) {
    // `next` only says what it yields of a valid listing.
    invariant listing.is_valid()
    invariant every position: Size {
      positions.count_of(position) + listing.pending(position) == Int(start <= position < end)
    }

    positions.push(found)
  }

  positions
}

// The second item of a listing is no larger than the first, and no smaller than any of the rest.
pub fn two_largest(items: [Int]) -> (Size, Size)? {
  require items.size >= 2
  claim result is some((first, second))
    and first != second
    and items[first] >= items[second]
    and every other, item in items { other == first or item <= items[second] }

  array = RangeExtremes.of(copy items)
  var listing = array.largest_first(0, items.size)
  first = try listing.next()
  (first, try listing.next())
}

// The first 1/128 of a range, or its first 512 positions, are listed without making any batch.
pub fn list_a_few(array: RangeExtremes<Int>, start: Size, end: Size, count: Size) {
  require start <= end <= array.size(), count <= max((end - start) / 128, 512)
  claim Listing.next_of_batches never called

  var listing = array.smallest_first(start, end)
  for taken in 0..count {
    invariant listing.steps_before_pass() >= count - taken

    _ = listing.next()
  }
}

// However faulty the comparison is, building doesn't panic or run forever.
fn build<T: Owned>(
  take items: List<T>,
  take is_less: fn(T, T) -> Bool,
  ties: Ties,
) -> RangeExtremes<T> {
  claim never panics
  claim terminates

  RangeExtremes(items, is_less, ties)
}

// Nor does any query that's given a range or a position inside the array.
fn make_every_query<T: Owned>(array: RangeExtremes<T>, start: Size, end: Size) {
  require start <= end <= array.size()
  claim never panics
  claim terminates

  _ = (array.min_position(start, end), array.max_position(start, end))
  if start < array.size() {
    _ = (array.previous_smaller(start), array.next_smaller(start), array.span_as_min(start))
    _ = (array.previous_larger(start), array.next_larger(start), array.span_as_max(start))
  }

  _ = (array.smallest_first(start, end), array.largest_first(start, end))
}

// Nor does one of a wrapped range.
fn make_wrapped_queries<T: Owned>(array: RangeExtremes<T>, start: Size, length: Size) {
  require start <= array.size(), length <= array.size()
  claim never panics
  claim terminates

  _ = (array.wrapped_min_position(start, length), array.wrapped_max_position(start, length))
}

// Nor does a listing, however far it has got. A caller needn't know anything else of it.
fn advance<T: Owned>(edit listing: Listing<T>) -> Size? {
  claim never panics
  claim terminates

  listing.next()
}

// A generic function is proved for the types that it's given, so these give it Ints and records.
pub fn with_ints(items: [Int], pairs: [(Int, Int)], ties: Ties) {
  make_every_call(build(copy items, is_listed(_, _, pairs), ties))
}

pub fn with_records(offers: [Offer], pairs: [(Int, Int)], ties: Ties) {
  make_every_call(build(copy offers, is_price_listed(_, _, pairs), ties))
}

fn make_every_call<T: Owned>(array: RangeExtremes<T>) {
  make_every_query(array, 0, array.size())
  make_wrapped_queries(array, array.size() / 2, array.size())
  _ = listed(array, 0, array.size())
  var listing = array.smallest_first(0, array.size())
  _ = advance(edit listing)
}

const dropout = -9999

// A dropout is never the answer, and no reading is passed over for one.
pub fn lowest_reading(items: [Int], start: Size, end: Size) -> Size? {
  require start <= end <= items.size
  claim (result is none) == every other in start..end { items[other] == dropout }
  claim if result is some(found) {
    start <= found < end
      and items[found] != dropout
      and (every other in start..found { items[other] == dropout or items[other] > items[found] })
      and every other in found..end { items[other] == dropout or items[other] >= items[found] }
  }

  ExtremesWithHoles.of(copy items, item => item == dropout).min_position(start, end)
}

// The highest is never a NaN, and there is one if the range has any number.
pub fn highest_number(items: [F64], start: Size, end: Size) -> Size? {
  require start <= end <= items.size
  claim (result is none) == every other in start..end { items[other].is_nan() }
  claim if result is some(found) {
    start <= found < end
      and not items[found].is_nan()
      and (every other in start..found { items[other].is_nan() or items[other] <= items[found] })
      and every other in found + 1..end { items[other].is_nan() or items[other] < items[found] }
  }

  ExtremesWithHoles.skipping_nans(copy items, :rightmost).max_position(start, end)
}

// Wherever a whole turn starts, it finds the highest reading, and meets none as high after it.
pub fn last_highest_of_turn(items: [Int], start: Size) -> Size? {
  require start <= items.size
  claim (result is none) == every item in items { item == dropout }
  claim if result is some(found) {
    found < items.size and items[found] != dropout and every other, item in items {
      is_later = if found >= start { other > found or other < start } else { found < other < start }
      item == dropout or item < items[found] or item == items[found] and not is_later
    }
  }

  array = ExtremesWithHoles.of(copy items, item => item == dropout, :rightmost)
  array.wrapped_max_position(start, items.size)
}

pub fn count_readings(items: [Int], start: Size, end: Size) -> Size {
  require start <= end <= items.size
  claim result == range_list(start, end).count(position => items[position] != dropout)

  ExtremesWithHoles.of(copy items, item => item == dropout).present_count(start, end)
}

// However faulty the comparison is, a listing has each present position of its range once, and no
// other.
fn listed_with_holes(array: ExtremesWithHoles<Int>, start: Size, end: Size) -> List<Size> {
  require start <= end <= array.size()
  claim every position: Size {
    result.count_of(position) == Int(start <= position < end and array.has(position))
  }

  var listing = array.smallest_first(start, end), positions = List<Size>()
  while listing.next() is some(found) {
    // `next` only says what it yields of a valid listing.
    invariant listing.is_valid()
    invariant every position: Size {
      positions.count_of(position) + listing.pending(position)
        == Int(start <= position < end and array.has(position))
    }

    positions.push(found)
  }

  positions
}

// Nor does building, a query or a listing panic or run forever, however the holes lie.
pub fn with_holes(items: [Int], missing: [Int], pairs: [(Int, Int)], ties: Ties) {
  // Each of these claims that it gives the comparison only present items. A proof can't follow
  // that through a parallel loop, so this says that there's no other way to the comparison.
  claim never uses Comparison.is_less except [
    range_extremes.Ranking.is_better_by_ordinal,
    range_extremes.Ranking.is_less_by_ordinal,
    range_extremes.Core.unbeaten,
  ]

  array = build_with_holes(copy items, missing, is_listed(_, _, pairs), ties)
  query_with_holes(array, 0, array.size())
  wrap_with_holes(array, array.size() / 2, array.size())
  _ = listed_with_holes(array, 0, array.size())
  var listing = array.smallest_first(0, array.size())
  _ = advance_with_holes(edit listing)
}

fn build_with_holes(
  take items: List<Int>,
  missing: [Int],
  take is_less: fn(Int, Int) -> Bool,
  ties: Ties,
) -> ExtremesWithHoles<Int> {
  claim never panics
  claim terminates

  ExtremesWithHoles(items, item => missing.has(item), is_less, ties)
}

fn query_with_holes(array: ExtremesWithHoles<Int>, start: Size, end: Size) {
  require start <= end <= array.size()
  claim never panics
  claim terminates

  _ = (array.min_position(start, end), array.max_position(start, end))
  _ = array.present_count(start, end)
  if start < array.size() {
    _ = array.is_missing(start)
    _ = (array.previous_smaller(start), array.next_smaller(start), array.span_as_min(start))
    _ = (array.previous_larger(start), array.next_larger(start), array.span_as_max(start))
  }

  _ = (array.smallest_first(start, end), array.largest_first(start, end))
}

fn wrap_with_holes(array: ExtremesWithHoles<Int>, start: Size, length: Size) {
  require start <= array.size(), length <= array.size()
  claim never panics
  claim terminates

  _ = (array.wrapped_min_position(start, length), array.wrapped_max_position(start, length))
}

fn advance_with_holes(edit listing: ListingWithHoles<Int>) -> Size? {
  claim never panics
  claim terminates

  listing.next()
}
