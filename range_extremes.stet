// A frozen array that locates the minimum or maximum of any range in constant time, and lazily
// lists a range's best items in order.
//
// Every answer is a position in `items()`. A range includes its start and not its end, as a slice
// does, and a range or a position that's outside the array is the caller's mistake.

pub module

part batches
part bucket_terms
part buckets
part lemmas
part listing
part pass
part pass_terms
part pieces
part terms
part with_holes
part with_holes_terms

import ./comparison { Comparison }
import ./index/holes { Holes }
import ./index/masks { Extreme }
import ./index/orders { Order }
import ./index/winners { Winners }
import ./layout { Layout }

// Which of several equally good items wins.
pub type Ties = leftmost | rightmost

// The positions start..end.
pub data Span { start: Size, end: Size }

// The layout of an array without holes. A Listing's type names it, but a program doesn't need to.
pub type Whole = layout.Whole

type Side = left | right

// The items, with all that's needed to rank any two of them.
//
// Only the present items are ranked. So to this, a Core and a Listing, a *position* counts those
// alone, and the layout says where that item is in `items`.
//
// The index always gives a tie to the later of two items. So it numbers them by *slots*, which are
// their positions if ties go to the rightmost, and otherwise count from the other end.
type Ranking<T: Owned, L: Layout> {
  items: List<T>,
  layout: L,
  comparison: Comparison<T>,
  ties: Ties,
} where layout.fits(items.size)

// The items and their index, which answer every query.
type Core<T: Owned, L: Layout> { ranking: Ranking<T, L>, winners: Winners }
  where winners.size == ranking.size()
  // The index was built from these items, with this comparison. Any program that has a claim has
  // to prove this, so it says no more. All that follows from it is in `index_is_right`.
  claim identical(some(@winners), @ranking.finished_index())

pub type RangeExtremes<T: Owned> { core: Core<T, Whole> }

// Freezes the items. `is_less(a, b)` says whether a is strictly smaller than b, so write it with
// `<` and not `<=`. Two items are tied if neither is less than the other.
pub fn RangeExtremes.new(
  take items: List<T>,
  take is_less: fn(T, T) -> Bool,
  ties: Ties = :leftmost,
) -> RangeExtremes<T> {
  claim identical(result.items(), (old items)[..]) and result.core.ranking.ties == ties
  claim identical(result.core.ranking.comparison, Comparison(old is_less))

  ranking = Ranking { items, layout: Whole {}, comparison: Comparison(is_less), ties }
  RangeExtremes { core: Core(ranking) }
}

// Freezes items that `<` can compare. As in `sort`, any that is or contains a NaN is the largest.
pub fn RangeExtremes.of<T: Owned + Ordered>(
  take items: List<T>,
  ties: Ties = :leftmost,
) -> RangeExtremes<T> {
  claim identical(result.items(), (old items)[..]) and result.core.ranking.ties == ties
  claim result.is_sound()

  RangeExtremes.new(items, is_less_with_nan_last, ties)
}

// Under a plain `<`, a NaN would tie with every item, and could hide a range's real minimum.
fn is_less_with_nan_last<T: Ordered>(a: T, b: T) -> Bool { a == a and (a < b or b != b) }

pub fn RangeExtremes.items(self) -> [T] { @core.ranking.items }

pub fn RangeExtremes.size(self) -> Size { @core.size() }

// No item of this array is missing. ExtremesWithHoles is for those that have some.
pub fn RangeExtremes.is_missing(self, position: Int) -> Bool {
  require 0 <= position < @size()
  claim not result

  false
}

// Returns the number of items in start..end, since they're all present.
pub fn RangeExtremes.present_count(self, start: Int, end: Int) -> Size {
  require 0 <= start <= end <= @size()
  claim result == end - start

  end - start
}

// Returns the position of the smallest item in start..end, or none if that range is empty. It makes
// at most three comparisons.
pub fn RangeExtremes.min_position(self, start: Int, end: Int) -> Size? {
  require 0 <= start <= end <= @size()
  claim (result is none) == (start == end)
  claim if result is some(found) { start <= found < end }
  claim if result is some(found) and @is_sound() { @core.is_best(:min, found, start, end) }
  claim Comparison.is_less.calls.size <= 3

  if start < end { @core.winner(:min, start, end) } else { none }
}

// Like min_position, for the largest item.
pub fn RangeExtremes.max_position(self, start: Int, end: Int) -> Size? {
  require 0 <= start <= end <= @size()
  claim (result is none) == (start == end)
  claim if result is some(found) { start <= found < end }
  claim if result is some(found) and @is_sound() { @core.is_best(:max, found, start, end) }
  claim Comparison.is_less.calls.size <= 3

  if start < end { @core.winner(:max, start, end) } else { none }
}

// Like min_position, for the `length` positions from `start`, where position 0 follows the last. A
// start at the array's size stands for 0. Ties follow the range's own order, so the leftmost is the
// first that's met from the start. It too makes at most three comparisons.
pub fn RangeExtremes.wrapped_min_position(self, start: Int, length: Int) -> Size? {
  require 0 <= start <= @size(), 0 <= length <= @size()
  claim (result is none) == (length == 0)
  claim if result is some(found) { is_met(@size(), start, length, found) }
  claim if result is some(found) and @is_sound() { @core.is_best_round(:min, found, start, length) }
  claim if start + length <= @size() { result == @min_position(start, start + length) }
  claim if start == @size() { result == @min_position(0, length) }
  claim Comparison.is_less.calls.size <= 3

  if length > 0 { @core.wrapped_winner(:min, start, length) } else { none }
}

// Like wrapped_min_position, for the largest item.
pub fn RangeExtremes.wrapped_max_position(self, start: Int, length: Int) -> Size? {
  require 0 <= start <= @size(), 0 <= length <= @size()
  claim (result is none) == (length == 0)
  claim if result is some(found) { is_met(@size(), start, length, found) }
  claim if result is some(found) and @is_sound() { @core.is_best_round(:max, found, start, length) }
  claim if start + length <= @size() { result == @max_position(start, start + length) }
  claim if start == @size() { result == @max_position(0, length) }
  claim Comparison.is_less.calls.size <= 3

  if length > 0 { @core.wrapped_winner(:max, start, length) } else { none }
}

// Returns the nearest position on the left whose item is strictly smaller, or none if there isn't
// one. This and the next three take time logarithmic in the distance that they search.
pub fn RangeExtremes.previous_smaller(self, position: Int) -> Size? {
  require 0 <= position < @size()
  claim if result is some(found) { found < position and @core.exceeds(:min, found, position) }
  claim if @is_sound() {
    @core.none_exceeds(:min, (result else -1) + 1, position, position)
  }

  @core.nearest_better(:min, position, :left)
}

// Returns the nearest position on the right whose item is strictly smaller.
pub fn RangeExtremes.next_smaller(self, position: Int) -> Size? {
  require 0 <= position < @size()
  claim if result is some(found) { found > position and @core.exceeds(:min, found, position) }
  claim if @is_sound() {
    @core.none_exceeds(:min, position + 1, result else @size(), position)
  }

  @core.nearest_better(:min, position, :right)
}

// Returns the nearest position on the left whose item is strictly larger.
pub fn RangeExtremes.previous_larger(self, position: Int) -> Size? {
  require 0 <= position < @size()
  claim if result is some(found) { found < position and @core.exceeds(:max, found, position) }
  claim if @is_sound() {
    @core.none_exceeds(:max, (result else -1) + 1, position, position)
  }

  @core.nearest_better(:max, position, :left)
}

// Returns the nearest position on the right whose item is strictly larger.
pub fn RangeExtremes.next_larger(self, position: Int) -> Size? {
  require 0 <= position < @size()
  claim if result is some(found) { found > position and @core.exceeds(:max, found, position) }
  claim if @is_sound() {
    @core.none_exceeds(:max, position + 1, result else @size(), position)
  }

  @core.nearest_better(:max, position, :right)
}

// Returns the widest range that an item dominates as its minimum: the widest for which min_position
// answers with this position. So it stops at a smaller item, or at an equal one that wins the tie.
// It takes time logarithmic in the range's length.
pub fn RangeExtremes.span_as_min(self, position: Int) -> Span {
  require 0 <= position < @size()
  claim result.start <= position < result.end <= @size()
  claim if @is_sound() { @core.is_widest(:min, position, result) }

  @core.span(:min, position)
}

// Like span_as_min, for the widest range that has the item as its maximum.
pub fn RangeExtremes.span_as_max(self, position: Int) -> Span {
  require 0 <= position < @size()
  claim result.start <= position < result.end <= @size()
  claim if @is_sound() { @core.is_widest(:max, position, result) }

  @core.span(:max, position)
}

// Lists the positions of start..end from the smallest item to the largest. Tied items come from
// left to right, or from right to left if ties go to the rightmost. However long the range is,
// taking k of them costs O(k log k) time in all, and O(k) memory.
pub fn RangeExtremes.smallest_first(self, start: Int, end: Int) -> Listing<T> {
  require 0 <= start <= end <= @size()
  claim every position: Int { result.pending(position) == Int(start <= position < end) }
  claim result.pending_count() == end - start
  claim result.is_valid() and identical(result.array, @core) and result.extreme == :min
  claim if @is_sound() { result.is_sound() }
  claim result.steps_before_pass() >= max((end - start) / 128, 512)

  @core.listing(:min, start, end)
}

// Like smallest_first, from the largest item to the smallest.
pub fn RangeExtremes.largest_first(self, start: Int, end: Int) -> Listing<T> {
  require 0 <= start <= end <= @size()
  claim every position: Int { result.pending(position) == Int(start <= position < end) }
  claim result.pending_count() == end - start
  claim result.is_valid() and identical(result.array, @core) and result.extreme == :max
  claim if @is_sound() { result.is_sound() }
  claim result.steps_before_pass() >= max((end - start) / 128, 512)

  @core.listing(:max, start, end)
}

fn Core.new(take ranking: Ranking<T, L>) -> Core<T, L> {
  claim identical(result.ranking, old ranking)

  // If only the type's claim called this, it would have to be proved for layouts that don't exist.
  winners = ranking.finished_index() else never
  Core { ranking, winners }
}

fn Core.size(self) -> Size { @ranking.size() }

simd fn Core.winner(self, extreme: Extreme, start: Size, end: Size) -> Size {
  require start < end <= @size()
  claim never panics
  claim start <= result < end
  claim if @is_sound() { @is_best(extreme, result, start, end) }
  claim if @is_sound() { @is_first(extreme, result, start, end) }

  proof index_is_right(self)
  slots = @ranking.mirror_range(start, end)
  found = @winners.winner(extreme, slots.start, slots.end - 1, (a, b) => @ranking.is_less_at(a, b))
  proof if @is_sound() {
    winner_is_best(self, extreme, @ranking.slot(found), start, end)
  }

  @ranking.mirror(found)
}

simd fn Core.wrapped_winner(self, extreme: Extreme, start: Size, length: Size) -> Size {
  require start <= @size(), 0 < length <= @size()
  claim never panics
  claim is_met(@size(), start, length, result)
  claim if @is_sound() { @is_best_round(extreme, result, start, length) }

  if start == @size() { return @winner(extreme, 0, length) }
  if start + length <= @size() { return @winner(extreme, start, start + length) }

  // Each part takes at most one comparison, which leaves one to choose between them.
  first = @winner_at_edge(extreme, start, @size())
  second = @winner_at_edge(extreme, 0, start + length - @size())
  proof if @is_sound() {
    better_part_wins(self, extreme, first, second, start, length)
  }

  match @ranking.ties {
    :leftmost => if @ranking.is_better(extreme, second, first) { second } else { first }
    :rightmost => if @ranking.is_better(extreme, first, second) { first } else { second }
  }
}

// Like `winner`, with at most one comparison, for a range that reaches an end of the array.
simd fn Core.winner_at_edge(self, extreme: Extreme, start: Size, end: Size) -> Size {
  require start < end <= @size(), start == 0 or end == @size()
  claim never panics
  claim start <= result < end
  claim if @is_sound() { @is_first(extreme, result, start, end) }

  proof index_is_right(self)
  slots = @ranking.mirror_range(start, end)
  found = @winners.winner_at_edge(extreme, slots.start, slots.end - 1, (a, b) => {
    @ranking.is_less_at(a, b)
  })

  @ranking.mirror(found)
}

simd fn Core.nearest_better(self, extreme: Extreme, position: Size, side: Side) -> Size? {
  require position < @size()
  claim never panics
  claim if result is some(found) {
    @exceeds(extreme, found, position)
      and if side is :left { found < position } else { found > position }
  }

  claim if @is_sound() {
    match side {
      :left => @none_exceeds(extreme, (result else -1) + 1, position, position)
      :right => @none_exceeds(extreme, position + 1, result else @size(), position)
    }
  }

  slot = @ranking.mirror(position)
  is_before = (side is :left) == (@ranking.ties is :rightmost)
  found = if is_before {
    @previous_better(extreme, slot)
  } else {
    @ranking.prefetch_item(position)
    @next_better(extreme, slot)
  }

  // These carry the answer over from slots to positions, whatever an importer's comparison is.
  spec low = if is_before { (found else -1) + 1 } else { slot + 1 }
  spec high = if is_before { Int(slot) } else { found else @size() }
  proof if @is_sound() { no_slot_exceeds(self, extreme, low, high, position) }
  proof if found is some(rival) { better_slot_exceeds(self, extreme, rival, position) }
  @ranking.mirror(try found)
}

simd fn Core.span(self, extreme: Extreme, position: Size) -> Span {
  require position < @size()
  claim never panics
  claim result.start <= position < result.end <= @size()
  claim if @is_sound() { @is_widest(extreme, position, result) }

  slot = @ranking.mirror(position)
  low = (@previous_better(extreme, slot) else -1) + 1
  high = @next_as_good(extreme, slot) else @size()

  // This carries the answer over from slots to positions.
  proof if @is_sound() { slots_are_widest(self, extreme, low, high, position) }
  @ranking.mirror_range(low, high)
}

// These three put the index's searches in terms of this array's own order. That's the one step that
// depends on an importer's comparison, and it's only sure to prove if it's taken by itself.
inline fn Core.previous_better(self, extreme: Extreme, slot: Size) -> Size? {
  spec order = @ranking.order()

  require slot < @size()
  claim if result is some(found) { found < slot and order.is_better(extreme, found, slot) }
  claim if @is_sound() { order.wins(extreme, slot, (result else -1) + 1, slot) }

  proof index_is_right(self)
  @winners.previous_better(extreme, slot, (a, b) => @ranking.is_less_at(a, b))
}

inline fn Core.next_better(self, extreme: Extreme, slot: Size) -> Size? {
  spec order = @ranking.order()

  require slot < @size()
  claim if result is some(found) {
    slot < found < @size() and order.is_better(extreme, found, slot)
  }

  claim if @is_sound() { order.none_better(extreme, slot, result else @size(), slot) }

  proof index_is_right(self)
  @winners.next_better(extreme, slot, (a, b) => @ranking.is_less_at(a, b))
}

inline fn Core.next_as_good(self, extreme: Extreme, slot: Size) -> Size? {
  spec order = @ranking.order()

  require slot < @size()
  claim if result is some(found) { slot < found < @size() }
  claim if @is_sound() {
    order.wins(extreme, slot, slot, (result else @size()) - 1)
      and order.prevails(extreme, result else slot, slot)
  }

  proof index_is_right(self)
  @winners.next_as_good(extreme, slot, (a, b) => @ranking.is_less_at(a, b))
}

fn Ranking.index(self) -> Winners {
  claim never panics
  claim result.size == @size() and result.has_reaches(@order())
  claim result.is_right(@order()) or not @order().is_proper()

  // Each side has code of its own, so that the build's inner loop doesn't ask about ties.
  size = @size()
  last = size - 1
  match @ties {
    :leftmost => Winners(size, (a, b) => @is_less(last - a, last - b), slot => @prefetch(slot))
    :rightmost => Winners(size, (a, b) => @is_less(a, b), slot => @prefetch(slot))
  }
}

// For the type's claim. To a proof, this is none if building doesn't return, so a program needn't
// show that its comparison does.
fn Ranking.finished_index(self) -> Winners? { @index() }

inline fn Ranking.size(self) -> Size { @layout.count(@items.size) }

inline fn Ranking.prefetch_item(self, position: Size) {
  @items.prefetch(@layout.position(position))
}

// Turns a position into its slot, or a slot into its position.
inline fn Ranking.mirror(self, at: Size) -> Size {
  if @ties is :leftmost { @size() - 1 - at } else { at }
}

// The same for a range.
inline fn Ranking.mirror_range(self, start: Size, end: Size) -> Span {
  if @ties is :leftmost {
    Span { start: @size() - end, end: @size() - start }
  } else {
    Span { start, end }
  }
}

// This and `prefetch` take slots, for the index.
inline fn Ranking.is_less_at(self, a: Size, b: Size) -> Bool {
  @is_better(:min, @mirror(a), @mirror(b))
}

inline fn Ranking.prefetch(self, slot: Size) { @prefetch_item(@mirror(slot)) }

// Whether the item at a is strictly nearer to the extreme than the item at b.
fn Ranking.is_better(self, extreme: Extreme, a: Size, b: Size) -> Bool {
  claim before Comparison<T>.is_less(_, x, y) { @is_present(x) and @is_present(y) }

  match extreme {
    :min => @comparison.is_less(@items[@layout.position(a)], @items[@layout.position(b)])
    :max => @comparison.is_less(@items[@layout.position(b)], @items[@layout.position(a)])
  }
}

// The same for a minimum, in the build's inner loop.
inline fn Ranking.is_less(self, a: Int, b: Int) -> Bool {
  claim before Comparison<T>.is_less(_, x, y) { @is_present(x) and @is_present(y) }

  @comparison.is_less(@items[@layout.position(a)], @items[@layout.position(b)])
}

// Whether position a wins against position b, on whichever side that is. Knowing which of them a
// tie favors settles it with one comparison, and that's chosen without a branch.
inline fn Core.beats(self, extreme: Extreme, a: Size, b: Size) -> Bool {
  require a < @size(), b < @size()
  claim if @is_sound() { result == @precedes(extreme, a, b) }

  proof if @is_sound() { scores_agree(self, extreme, a, b) }
  is_favored = @ranking.favors(a, b)
  is_swapped = is_favored == (extreme is :min)
  (x, y) = (if is_swapped { b } else { a }, if is_swapped { a } else { b })
  @ranking.is_better(:min, x, y) != is_favored
}

// Whether position a would win a tie against position b.
inline fn Ranking.favors(self, a: Size, b: Size) -> Bool {
  if @ties is :rightmost { a > b } else { a < b }
}
