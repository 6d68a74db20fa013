// A frozen array that locates the minimum or maximum of any range in constant time, and lazily
// lists a range's best items in order.
//
// Every answer is a position in `items()`. A range includes its start and not its end, as a slice
// does, and a range or a position that's outside the array is the caller's mistake.
//
// This file has the calls of a RangeExtremes. Those of an array with missing items are in
// with_holes.stet, and both kinds leave the work to core.stet.

pub module

part batches
part bucket_terms
part buckets
part core
part lemmas
part listing
part pass
part pass_terms
part pieces
part ranking
part terms
part with_holes
part with_holes_terms

import ./comparison { Comparison }
import ./index/holes { Holes }
import ./index/masks { Extreme }
import ./index/orders { Order }
import ./index/winners { Winners }
import ./layout { Layout }
import ./returning { if_returns }

// Which of several equally good items wins.
pub type Ties = leftmost | rightmost

// The positions start..end.
pub data Span { start: Size, end: Size }

// The layout of an array without holes. A Listing's type names it, but a program doesn't need to.
pub type Whole = layout.Whole

// A frozen array that ranks every one of its items.
pub type RangeExtremes<T: Owned> { core: Core<T, Whole> }

// Freezes the items. `is_less(a, b)` says whether a is strictly smaller than b, so write it with
// `<` and not `<=`. Two items are tied if neither is less than the other.
pub fn RangeExtremes.new(
  take items: List<T>,
  take is_less: fn(T, T) -> Bool,
  ties: Ties = :leftmost,
) -> RangeExtremes<T> {
  claim identical(result.items(), (old items)[..]) and result.core.ranking.ties == ties
  claim identical(result.core.ranking.comparison, Comparison(old is_less))

  ranking = Ranking { items, layout: Whole {}, comparison: Comparison(is_less), ties }
  RangeExtremes { core: Core(ranking) }
}

// Freezes items that `<` can compare. As in `sort`, any that is or contains a NaN is the largest.
pub fn RangeExtremes.of<T: Owned + Ordered>(
  take items: List<T>,
  ties: Ties = :leftmost,
) -> RangeExtremes<T> {
  claim identical(result.items(), (old items)[..]) and result.core.ranking.ties == ties
  claim result.is_sound()

  RangeExtremes.new(items, is_less_with_nan_last, ties)
}

// Under a plain `<`, a NaN would tie with every item, and could hide a range's real minimum.
fn is_less_with_nan_last<T: Ordered>(a: T, b: T) -> Bool { a == a and (a < b or b != b) }

pub fn RangeExtremes.items(self) -> [T] { @core.ranking.items }

pub fn RangeExtremes.size(self) -> Size { @core.size() }

// No item of this array is missing. ExtremesWithHoles is for those that have some.
pub fn RangeExtremes.is_missing(self, position: Int) -> Bool {
  require 0 <= position < @size()
  claim not result

  false
}

// Returns the number of items in start..end, since they're all present.
pub fn RangeExtremes.present_count(self, start: Int, end: Int) -> Size {
  require 0 <= start <= end <= @size()
  claim result == end - start

  end - start
}

// Returns the position of the smallest item in start..end, or none if that range is empty. It makes
// at most three comparisons.
pub fn RangeExtremes.min_position(self, start: Int, end: Int) -> Size? {
  require 0 <= start <= end <= @size()
  claim (result is none) == (start == end)
  claim if result is some(found) { start <= found < end }
  claim if result is some(found) and @is_sound() { @core.is_best(:min, found, start, end) }
  claim Comparison.is_less.calls.size <= 3

  if start < end { @core.winner(:min, start, end) } else { none }
}

// Like min_position, for the largest item.
pub fn RangeExtremes.max_position(self, start: Int, end: Int) -> Size? {
  require 0 <= start <= end <= @size()
  claim (result is none) == (start == end)
  claim if result is some(found) { start <= found < end }
  claim if result is some(found) and @is_sound() { @core.is_best(:max, found, start, end) }
  claim Comparison.is_less.calls.size <= 3

  if start < end { @core.winner(:max, start, end) } else { none }
}

// Like min_position, for the `length` positions from `start`, where position 0 follows the last. A
// start at the array's size stands for 0. Ties follow the range's own order, so the leftmost is the
// first that's met from the start. It too makes at most three comparisons.
pub fn RangeExtremes.wrapped_min_position(self, start: Int, length: Int) -> Size? {
  require 0 <= start <= @size(), 0 <= length <= @size()
  claim (result is none) == (length == 0)
  claim if result is some(found) { is_met(@size(), start, length, found) }
  claim if result is some(found) and @is_sound() { @core.is_best_round(:min, found, start, length) }
  claim if start + length <= @size() { result == @min_position(start, start + length) }
  claim if start == @size() { result == @min_position(0, length) }
  claim Comparison.is_less.calls.size <= 3

  if length > 0 { @core.wrapped_winner(:min, start, length) } else { none }
}

// Like wrapped_min_position, for the largest item.
pub fn RangeExtremes.wrapped_max_position(self, start: Int, length: Int) -> Size? {
  require 0 <= start <= @size(), 0 <= length <= @size()
  claim (result is none) == (length == 0)
  claim if result is some(found) { is_met(@size(), start, length, found) }
  claim if result is some(found) and @is_sound() { @core.is_best_round(:max, found, start, length) }
  claim if start + length <= @size() { result == @max_position(start, start + length) }
  claim if start == @size() { result == @max_position(0, length) }
  claim Comparison.is_less.calls.size <= 3

  if length > 0 { @core.wrapped_winner(:max, start, length) } else { none }
}

// Returns the nearest position on the left whose item is strictly smaller, or none if there isn't
// one. This and the next three take time logarithmic in the distance that they search.
pub fn RangeExtremes.previous_smaller(self, position: Int) -> Size? {
  require 0 <= position < @size()
  claim if result is some(found) { found < position and @core.exceeds(:min, found, position) }
  claim if @is_sound() {
    @core.none_exceeds(:min, (result else -1) + 1, position, position)
  }

  @core.nearest_better(:min, position, :left)
}

// Returns the nearest position on the right whose item is strictly smaller.
pub fn RangeExtremes.next_smaller(self, position: Int) -> Size? {
  require 0 <= position < @size()
  claim if result is some(found) { found > position and @core.exceeds(:min, found, position) }
  claim if @is_sound() {
    @core.none_exceeds(:min, position + 1, result else @size(), position)
  }

  @core.nearest_better(:min, position, :right)
}

// Returns the nearest position on the left whose item is strictly larger.
pub fn RangeExtremes.previous_larger(self, position: Int) -> Size? {
  require 0 <= position < @size()
  claim if result is some(found) { found < position and @core.exceeds(:max, found, position) }
  claim if @is_sound() {
    @core.none_exceeds(:max, (result else -1) + 1, position, position)
  }

  @core.nearest_better(:max, position, :left)
}

// Returns the nearest position on the right whose item is strictly larger.
pub fn RangeExtremes.next_larger(self, position: Int) -> Size? {
  require 0 <= position < @size()
  claim if result is some(found) { found > position and @core.exceeds(:max, found, position) }
  claim if @is_sound() {
    @core.none_exceeds(:max, position + 1, result else @size(), position)
  }

  @core.nearest_better(:max, position, :right)
}

// Returns the widest range that an item dominates as its minimum: the widest for which min_position
// answers with this position. So it stops at a smaller item, or at an equal one that wins the tie.
// It takes time logarithmic in the range's length.
pub fn RangeExtremes.span_as_min(self, position: Int) -> Span {
  require 0 <= position < @size()
  claim result.start <= position < result.end <= @size()
  claim if @is_sound() { @core.is_widest(:min, position, result) }

  @core.span(:min, position)
}

// Like span_as_min, for the widest range that has the item as its maximum.
pub fn RangeExtremes.span_as_max(self, position: Int) -> Span {
  require 0 <= position < @size()
  claim result.start <= position < result.end <= @size()
  claim if @is_sound() { @core.is_widest(:max, position, result) }

  @core.span(:max, position)
}

// Lists the positions of start..end from the smallest item to the largest. Tied items come from
// left to right, or from right to left if ties go to the rightmost. However long the range is,
// taking k of them costs O(k log k) time in all, and O(k) memory.
pub fn RangeExtremes.smallest_first(self, start: Int, end: Int) -> Listing<T> {
  require 0 <= start <= end <= @size()
  claim every position: Int { result.pending(position) == Int(start <= position < end) }
  claim result.pending_count() == end - start
  claim result.is_valid() and identical(result.array, @core) and result.extreme == :min
  claim if @is_sound() { result.is_sound() }
  claim result.steps_before_pass() >= max((end - start) / 128, 512)

  @core.listing(:min, start, end)
}

// Like smallest_first, from the largest item to the smallest.
pub fn RangeExtremes.largest_first(self, start: Int, end: Int) -> Listing<T> {
  require 0 <= start <= end <= @size()
  claim every position: Int { result.pending(position) == Int(start <= position < end) }
  claim result.pending_count() == end - start
  claim result.is_valid() and identical(result.array, @core) and result.extreme == :max
  claim if @is_sound() { result.is_sound() }
  claim result.steps_before_pass() >= max((end - start) / 128, 512)

  @core.listing(:max, start, end)
}
