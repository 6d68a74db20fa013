// Answers the queries of both kinds of array, by putting each to the index in index/. It takes
// and returns ordinals, which ranking.stet explains.
part of range_extremes

type Side = left | right

// Whether a range is known to reach an end of the array.
type Location = anywhere | at_edge

// The items and their index, which answer every query.
type Core<T: Owned, L: Layout> { ranking: Ranking<T, L>, winners: Winners }
  where winners.size == ranking.size()
  // The index was built from these items, with this comparison. Any program that has a claim has
  // to prove this, so it says no more. All that follows from it is in `index_is_right`.
  claim identical(some(@winners), if_returns(() => @ranking.index()))

fn Core.new(take ranking: Ranking<T, L>) -> Core<T, L> {
  claim identical(result.ranking, old ranking)

  // If only the type's claim called this, it would have to be proved for layouts that don't exist.
  winners = if_returns(() => ranking.index()) else never
  Core { ranking, winners }
}

fn Core.size(self) -> Size { @ranking.size() }

// Each of these two has its own copy of `find_winner`, so that a query needn't ask which it is.
simd fn Core.winner(self, extreme: Extreme, start: Size, end: Size) -> Size {
  require start < end <= @size()

  @find_winner(extreme, start, end, :anywhere)
}

simd fn Core.winner_at_edge(self, extreme: Extreme, start: Size, end: Size) -> Size {
  require start < end <= @size(), start == 0 or end == @size()

  @find_winner(extreme, start, end, :at_edge)
}

// Returns the best ordinal in start..end. That takes at most two comparisons, or one at an edge.
inline fn Core.find_winner(
  self,
  extreme: Extreme,
  start: Size,
  end: Size,
  location: Location,
) -> Size {
  require start < end <= @size(), location is :anywhere or start == 0 or end == @size()
  claim never panics
  claim start <= result < end
  claim if @is_sound() { @is_best(extreme, result, start, end) }
  claim if @is_sound() { @is_first(extreme, result, start, end) }

  proof index_is_right(self)
  slots = @ranking.mirror_range(start, end)
  (first, last) = (slots.start, slots.end - 1)
  found = match location {
    :anywhere => @winners.winner(extreme, first, last, (a, b) => @ranking.is_less_by_slot(a, b))
    :at_edge => {
      @winners.winner_at_edge(extreme, first, last, (a, b) => @ranking.is_less_by_slot(a, b))
    }
  }

  proof if @is_sound() {
    winner_is_best(self, extreme, @ranking.ordinal(found), start, end)
  }

  @ranking.mirror(found)
}

simd fn Core.wrapped_winner(self, extreme: Extreme, start: Size, length: Size) -> Size {
  require start <= @size(), 0 < length <= @size()
  claim never panics
  claim is_met(@size(), start, length, result)
  claim if @is_sound() { @is_best_round(extreme, result, start, length) }

  if start == @size() { return @winner(extreme, 0, length) }
  if start + length <= @size() { return @winner(extreme, start, start + length) }

  // Each part takes at most one comparison, which leaves one to choose between them.
  first = @winner_at_edge(extreme, start, @size())
  second = @winner_at_edge(extreme, 0, start + length - @size())
  proof if @is_sound() {
    better_part_wins(self, extreme, first, second, start, length)
  }

  match @ranking.ties {
    :leftmost => if @ranking.is_better_by_ordinal(extreme, second, first) { second } else { first }
    :rightmost => if @ranking.is_better_by_ordinal(extreme, first, second) { first } else { second }
  }
}

simd fn Core.nearest_better(self, extreme: Extreme, ordinal: Size, side: Side) -> Size? {
  require ordinal < @size()
  claim never panics
  claim if result is some(found) {
    @exceeds(extreme, found, ordinal)
      and if side is :left { found < ordinal } else { found > ordinal }
  }

  claim if @is_sound() {
    match side {
      :left => @none_exceeds(extreme, (result else -1) + 1, ordinal, ordinal)
      :right => @none_exceeds(extreme, ordinal + 1, result else @size(), ordinal)
    }
  }

  slot = @ranking.mirror(ordinal)
  is_before = (side is :left) == (@ranking.ties is :rightmost)
  found = if is_before {
    @previous_better(extreme, slot)
  } else {
    @ranking.prefetch_by_ordinal(ordinal)
    @next_better(extreme, slot)
  }

  // These carry the answer over from slots to ordinals, whatever an importer's comparison is.
  spec low = if is_before { (found else -1) + 1 } else { slot + 1 }
  spec high = if is_before { Int(slot) } else { found else @size() }
  proof if @is_sound() { no_slot_exceeds(self, extreme, low, high, ordinal) }
  proof if found is some(rival) { better_slot_exceeds(self, extreme, rival, ordinal) }
  @ranking.mirror(try found)
}

simd fn Core.span(self, extreme: Extreme, ordinal: Size) -> Span {
  require ordinal < @size()
  claim never panics
  claim result.start <= ordinal < result.end <= @size()
  claim if @is_sound() { @is_widest(extreme, ordinal, result) }

  slot = @ranking.mirror(ordinal)
  low = (@previous_better(extreme, slot) else -1) + 1
  high = @next_as_good(extreme, slot) else @size()

  // This carries the answer over from slots to ordinals.
  proof if @is_sound() { slots_are_widest(self, extreme, low, high, ordinal) }
  @ranking.mirror_range(low, high)
}

// These three put the index's searches in terms of this array's own order. That's the one step that
// depends on an importer's comparison, and it's only sure to prove if it's taken by itself.
inline fn Core.previous_better(self, extreme: Extreme, slot: Size) -> Size? {
  spec order = @ranking.order()

  require slot < @size()
  claim if result is some(found) { found < slot and order.is_better(extreme, found, slot) }
  claim if @is_sound() { order.wins(extreme, slot, (result else -1) + 1, slot) }

  proof index_is_right(self)
  @winners.previous_better(extreme, slot, (a, b) => @ranking.is_less_by_slot(a, b))
}

inline fn Core.next_better(self, extreme: Extreme, slot: Size) -> Size? {
  spec order = @ranking.order()

  require slot < @size()
  claim if result is some(found) {
    slot < found < @size() and order.is_better(extreme, found, slot)
  }

  claim if @is_sound() { order.none_better(extreme, slot, result else @size(), slot) }

  proof index_is_right(self)
  @winners.next_better(extreme, slot, (a, b) => @ranking.is_less_by_slot(a, b))
}

inline fn Core.next_as_good(self, extreme: Extreme, slot: Size) -> Size? {
  spec order = @ranking.order()

  require slot < @size()
  claim if result is some(found) { slot < found < @size() }
  claim if @is_sound() {
    order.wins(extreme, slot, slot, (result else @size()) - 1)
      and order.prevails(extreme, result else slot, slot)
  }

  proof index_is_right(self)
  @winners.next_as_good(extreme, slot, (a, b) => @ranking.is_less_by_slot(a, b))
}

// Whether ordinal a wins against ordinal b, on whichever side that is. Knowing which of them a
// tie favors settles it with one comparison, and that's chosen without a branch.
inline fn Core.beats(self, extreme: Extreme, a: Size, b: Size) -> Bool {
  require a < @size(), b < @size()
  claim if @is_sound() { result == @precedes(extreme, a, b) }

  proof if @is_sound() { scores_agree(self, extreme, a, b) }
  is_favored = @ranking.favors(a, b)
  is_swapped = is_favored == (extreme is :min)
  (x, y) = (if is_swapped { b } else { a }, if is_swapped { a } else { b })
  @ranking.is_better_by_ordinal(:min, x, y) != is_favored
}
