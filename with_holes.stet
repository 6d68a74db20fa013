// An array that leaves its missing items out of every answer.
//
// Its core ranks just the present items, by their ordinals. Each query turns its positions into
// ordinals, asks the core, and turns the answer back. So no query passes over a hole, and the
// comparison can't be given one.
part of range_extremes

// It has the calls of a RangeExtremes. It's a type of its own so that a program can go on relying
// on every item of a RangeExtremes being present.
pub type ExtremesWithHoles<T: Owned> { core: Core<T, Holes> }

// Yields a range's present positions one by one, best first. It borrows the array that it came
// from.
pub type ListingWithHoles<T: Owned> { ordinals: Listing<T, Holes> }

// Freezes the items. `is_missing` is asked once about each, and isn't kept. `is_less` is as for
// RangeExtremes.new, but is never given a missing item.
pub fn ExtremesWithHoles.new(
  take items: List<T>,
  is_missing: fn(T) -> Bool,
  take is_less: fn(T, T) -> Bool,
  ties: Ties = :leftmost,
) -> ExtremesWithHoles<T> {
  claim identical(result.items(), (old items)[..]) and result.core.ranking.ties == ties
  claim every position, item in old items { result.has(position) == not is_missing(item) }
  claim identical(result.core.ranking.comparison, Comparison(old is_less))

  layout = Holes(items.size, position => is_missing(items[position]))
  ranking = Ranking { items, layout, comparison: Comparison(is_less), ties }
  ExtremesWithHoles { core: Core(ranking) }
}

// Freezes items that `<` can compare. A NaN that isn't missing is the largest, as in `sort`.
pub fn ExtremesWithHoles.of<T: Owned + Ordered>(
  take items: List<T>,
  is_missing: fn(T) -> Bool,
  ties: Ties = :leftmost,
) -> ExtremesWithHoles<T> {
  claim identical(result.items(), (old items)[..]) and result.core.ranking.ties == ties
  claim every position, item in old items { result.has(position) == not is_missing(item) }
  claim result.is_sound()

  ExtremesWithHoles.new(items, is_missing, is_less_with_nan_last, ties)
}

// The same, where an item is missing if it is or contains a NaN.
pub fn ExtremesWithHoles.skipping_nans<T: Owned + Ordered>(
  take items: List<T>,
  ties: Ties = :leftmost,
) -> ExtremesWithHoles<T> {
  claim identical(result.items(), (old items)[..]) and result.core.ranking.ties == ties
  claim every position, item in old items { result.has(position) == (item == item) }
  claim result.is_sound()

  ExtremesWithHoles.of(items, item => item != item, ties)
}

// Returns the items as they were given, with the missing ones in their places.
pub fn ExtremesWithHoles.items(self) -> [T] { @core.ranking.items }

pub fn ExtremesWithHoles.size(self) -> Size { @core.ranking.items.size }

pub fn ExtremesWithHoles.is_missing(self, position: Int) -> Bool {
  require 0 <= position < @size()
  claim result == not @has(position)
  claim Comparison.is_less never called

  @holes().is_missing(position)
}

// Returns the number of items in start..end that aren't missing, in constant time.
pub fn ExtremesWithHoles.present_count(self, start: Int, end: Int) -> Size {
  require 0 <= start <= end <= @size()
  claim result == range_list(start, end).count(position => @has(position))
  claim Comparison.is_less never called

  proof holes.count_is_right(@holes(), start, end)
  @holes().ordinal(end) - @holes().ordinal(start)
}

// Returns the position of the smallest present item in start..end, or none if that range has no
// present item. It makes at most three comparisons.
pub fn ExtremesWithHoles.min_position(self, start: Int, end: Int) -> Size? {
  require 0 <= start <= end <= @size()
  claim (result is none) == every position in start..end { not @has(position) }
  claim if result is some(found) { start <= found < end and @has(found) }
  claim if result is some(found) and @is_sound() { @is_best(:min, found, start, end) }
  claim Comparison.is_less.calls.size <= 3

  @winner(:min, start, end)
}

// Like min_position, for the largest present item.
pub fn ExtremesWithHoles.max_position(self, start: Int, end: Int) -> Size? {
  require 0 <= start <= end <= @size()
  claim (result is none) == every position in start..end { not @has(position) }
  claim if result is some(found) { start <= found < end and @has(found) }
  claim if result is some(found) and @is_sound() { @is_best(:max, found, start, end) }
  claim Comparison.is_less.calls.size <= 3

  @winner(:max, start, end)
}

// Like min_position, for a range that may wrap, as in RangeExtremes.wrapped_min_position.
pub fn ExtremesWithHoles.wrapped_min_position(self, start: Int, length: Int) -> Size? {
  require 0 <= start <= @size(), 0 <= length <= @size()
  claim (result is none) == every position in 0..@size() { not @meets(start, length, position) }
  claim if result is some(found) { @meets(start, length, found) }
  claim if result is some(found) and @is_sound() { @is_best_round(:min, found, start, length) }
  claim if start + length <= @size() { result == @min_position(start, start + length) }
  claim if start == @size() { result == @min_position(0, length) }
  claim Comparison.is_less.calls.size <= 3

  @wrapped_winner(:min, start, length)
}

// Like wrapped_min_position, for the largest present item.
pub fn ExtremesWithHoles.wrapped_max_position(self, start: Int, length: Int) -> Size? {
  require 0 <= start <= @size(), 0 <= length <= @size()
  claim (result is none) == every position in 0..@size() { not @meets(start, length, position) }
  claim if result is some(found) { @meets(start, length, found) }
  claim if result is some(found) and @is_sound() { @is_best_round(:max, found, start, length) }
  claim if start + length <= @size() { result == @max_position(start, start + length) }
  claim if start == @size() { result == @max_position(0, length) }
  claim Comparison.is_less.calls.size <= 3

  @wrapped_winner(:max, start, length)
}

// Returns the nearest position on the left whose item is present and strictly smaller. From a
// missing item, this and the next three return none.
pub fn ExtremesWithHoles.previous_smaller(self, position: Int) -> Size? {
  require 0 <= position < @size()
  claim if result is some(found) { found < position and @exceeds(:min, found, position) }
  claim if @is_sound() {
    @none_exceeds(:min, (result else -1) + 1, position, position)
  }

  @nearest_better(:min, position, :left)
}

// Returns the nearest position on the right whose item is present and strictly smaller.
pub fn ExtremesWithHoles.next_smaller(self, position: Int) -> Size? {
  require 0 <= position < @size()
  claim if result is some(found) { found > position and @exceeds(:min, found, position) }
  claim if @is_sound() {
    @none_exceeds(:min, position + 1, result else @size(), position)
  }

  @nearest_better(:min, position, :right)
}

// Returns the nearest position on the left whose item is present and strictly larger.
pub fn ExtremesWithHoles.previous_larger(self, position: Int) -> Size? {
  require 0 <= position < @size()
  claim if result is some(found) { found < position and @exceeds(:max, found, position) }
  claim if @is_sound() {
    @none_exceeds(:max, (result else -1) + 1, position, position)
  }

  @nearest_better(:max, position, :left)
}

// Returns the nearest position on the right whose item is present and strictly larger.
pub fn ExtremesWithHoles.next_larger(self, position: Int) -> Size? {
  require 0 <= position < @size()
  claim if result is some(found) { found > position and @exceeds(:max, found, position) }
  claim if @is_sound() {
    @none_exceeds(:max, position + 1, result else @size(), position)
  }

  @nearest_better(:max, position, :right)
}

// Returns the widest range for which min_position answers with this position, so it runs across
// missing items. For a missing item, it's the empty range at that position.
pub fn ExtremesWithHoles.span_as_min(self, position: Int) -> Span {
  require 0 <= position < @size()
  claim if @has(position) {
    result.start <= position < result.end <= @size()
  } else {
    result.start == position == result.end
  }

  claim if @has(position) and @is_sound() { @is_widest(:min, position, result) }

  @span(:min, position)
}

// Like span_as_min, for the widest range that has the item as its maximum.
pub fn ExtremesWithHoles.span_as_max(self, position: Int) -> Span {
  require 0 <= position < @size()
  claim if @has(position) {
    result.start <= position < result.end <= @size()
  } else {
    result.start == position == result.end
  }

  claim if @has(position) and @is_sound() { @is_widest(:max, position, result) }

  @span(:max, position)
}

// Lists the present positions of start..end from the smallest item to the largest. Taking k of them
// costs O(k log k) time in all, however many missing items they lie among.
pub fn ExtremesWithHoles.smallest_first(self, start: Int, end: Int) -> ListingWithHoles<T> {
  require 0 <= start <= end <= @size()
  claim every position: Int {
    result.pending(position) == Int(start <= position < end and @has(position))
  }

  claim result.ordinals.pending_count() == @present_count(start, end)
  claim result.is_valid() and identical(result.array(), self) and result.ordinals.extreme == :min
  claim if @is_sound() { result.is_sound() }

  @listing(:min, start, end)
}

// Like smallest_first, from the largest item to the smallest.
pub fn ExtremesWithHoles.largest_first(self, start: Int, end: Int) -> ListingWithHoles<T> {
  require 0 <= start <= end <= @size()
  claim every position: Int {
    result.pending(position) == Int(start <= position < end and @has(position))
  }

  claim result.ordinals.pending_count() == @present_count(start, end)
  claim result.is_valid() and identical(result.array(), self) and result.ordinals.extreme == :max
  claim if @is_sound() { result.is_sound() }

  @listing(:max, start, end)
}

pub ListingWithHoles<T> is Iterator {
  // Returns the best position that's left, or none once they've all been listed.
  fn next(edit self) -> Size? {
    claim if (old self).is_valid() { @is_valid() }
    claim if (old self).is_valid() {
      if result is some(found) {
        @array().has(found) and every position: Int {
          @pending(position) == (old self).pending(position) - Int(position == found)
        }
      } else {
        every position: Int {
          @pending(position) == 0 and (old self).pending(position) == 0
        }
      }
    }

    claim if (old self).is_valid() and result is some(found) { (old self).pending(found) > 0 }
    claim if (old self).is_valid() { @ordinals.counts_down(old @ordinals, result) }
    claim identical(@array(), (old self).array()) and @ordinals.extreme == old @ordinals.extreme
    claim if (old self).is_sound() { @is_sound() }
    claim if (old self).is_sound() and result is some(found) {
      every position: Int {
        (old self).pending(position) == 0
          or position == found
          or @array().outranks(@ordinals.extreme, found, position)
      }
    }

    ordinal = try @ordinals.next()
    proof holes.numbering_is_right(@holes())

    // This is for an importer that also stores a comparison that may panic.
    proof if (old self).is_sound() { positions_outrank(self, ordinal) }
    @holes().positions[ordinal]
  }
}

inline fn ListingWithHoles.holes(self) -> read Holes { @ordinals.array.ranking.layout }

inline fn ExtremesWithHoles.holes(self) -> read Holes { @core.ranking.layout }

simd fn ExtremesWithHoles.winner(self, extreme: Extreme, start: Size, end: Size) -> Size? {
  require start <= end <= @size()
  claim never panics
  claim (result is none) == every position in start..end { not @has(position) }
  claim if result is some(found) { start <= found < end and @has(found) }
  claim if result is some(found) and @is_sound() { @is_best(extreme, found, start, end) }

  proof holes.numbering_is_right(@holes())
  proof core_agrees(self)
  (low, high) = (@holes().ordinal(start), @holes().ordinal(end))
  if low < high { @holes().positions[@core.winner(extreme, low, high)] } else { none }
}

fn ExtremesWithHoles.wrapped_winner(self, extreme: Extreme, start: Size, length: Size) -> Size? {
  require start <= @size(), length <= @size()
  claim never panics
  claim (result is none) == every position in 0..@size() { not @meets(start, length, position) }
  claim if result is some(found) { @meets(start, length, found) }
  claim if result is some(found) and @is_sound() { @is_best_round(extreme, found, start, length) }

  proof holes.numbering_is_right(@holes())
  proof core_agrees(self)
  if start + length <= @size() { return @winner(extreme, start, start + length) }

  // The range's present items are a wrapped range of the core.
  (low, high) = (@holes().ordinal(start), @holes().ordinal(start + length - @size()))
  count = @core.size() - low + high

  // The positions that the range leaves out have low - high present items, so count isn't too many.
  proof holes.count_is_right(@holes(), start + length - @size(), start)
  if count > 0 {
    @holes().positions[@core.wrapped_winner(extreme, low, count)]
  } else {
    none
  }
}

simd fn ExtremesWithHoles.nearest_better(
  self,
  extreme: Extreme,
  position: Size,
  side: Side,
) -> Size? {
  require position < @size()
  claim never panics
  claim if result is some(found) {
    @exceeds(extreme, found, position)
      and if side is :left { found < position } else { found > position }
  }

  claim if @is_sound() {
    match side {
      :left => @none_exceeds(extreme, (result else -1) + 1, position, position)
      :right => @none_exceeds(extreme, position + 1, result else @size(), position)
    }
  }

  proof holes.numbering_is_right(@holes())
  proof core_agrees(self)
  if @is_missing(position) { return none }
  @holes().positions[try @core.nearest_better(extreme, @holes().ordinal(position), side)]
}

simd fn ExtremesWithHoles.span(self, extreme: Extreme, position: Size) -> Span {
  require position < @size()
  claim never panics
  claim if @has(position) {
    result.start <= position < result.end <= @size()
  } else {
    result.start == position == result.end
  }

  claim if @has(position) and @is_sound() { @is_widest(extreme, position, result) }

  proof holes.numbering_is_right(@holes())
  proof core_agrees(self)
  if @is_missing(position) { return Span { start: position, end: position } }

  // It takes in the holes at each end, up to the present items that stopped it.
  positions = @holes().positions
  ordinals = @core.span(extreme, @holes().ordinal(position))
  Span {
    start: if ordinals.start > 0 { positions[ordinals.start - 1] + 1 } else { 0 },
    end: if ordinals.end < positions.size { positions[ordinals.end] } else { @size() },
  }
}

fn ExtremesWithHoles.listing(
  self,
  extreme: Extreme,
  start: Size,
  end: Size,
) -> ListingWithHoles<T> {
  require start <= end <= @size()
  claim every position: Int {
    result.pending(position) == Int(start <= position < end and @has(position))
  }

  claim result.ordinals.pending_count() == @present_count(start, end)
  claim result.is_valid() and identical(result.array(), self) and result.ordinals.extreme == extreme
  claim if @is_sound() { result.is_sound() }

  proof holes.numbering_is_right(@holes())
  proof core_agrees(self)
  (low, high) = (@holes().ordinal(start), @holes().ordinal(end))
  ListingWithHoles { ordinals: @core.listing(extreme, low, high) }
}
