// The terms that the package's claims are written in. Those for an answer follow the README's
// words, and call none of the code that answers a query. None is compiled.
//
// They take a core's ordinals, which in a RangeExtremes are the same as its positions.
part of range_extremes

// Whether the comparison is a proper one for these items, as a sort needs it to be. It has to
// return for any two of them, though it may panic for others.
pub spec fn RangeExtremes.is_ordered(self) -> Bool { @core.is_sound() }

// Whether the answers can be relied on. The type claims that the index was built with the array's
// comparison, so that only has to be a proper one.
pub spec fn RangeExtremes.is_sound(self) -> Bool { @is_ordered() }

spec fn Core.is_sound(self) -> Bool {
  if L.has_holes { return @ranking.orders_present_items() }

  (every a in @ranking.items {
    every b in @ranking.items { @ranking.comparison.is_less(a, b) returns _ }
  }) and is_strict_weak_order(@ranking.items, (a, b) => @ranking.comparison.says_less(a, b))
}

// The same for items that have holes among them, and so aren't a slice.
spec fn Ranking.orders_present_items(self) -> Bool {
  opaque
  (every a in 0..@size() {
    every b in 0..@size() {
      @comparison.is_less(@items[@layout.position(a)], @items[@layout.position(b)]) returns _
    }
  }) and @order().is_strict_weak()
}

// Whether the item at a is strictly smaller than the item at b, or for :max, strictly larger.
spec fn Core.exceeds(self, extreme: Extreme, a: Int, b: Int) -> Bool {
  0 <= a < @size() and 0 <= b < @size() and match extreme {
    :min => @ranking.comparison.is_less(
      @ranking.items[@ranking.layout.position(a)],
      @ranking.items[@ranking.layout.position(b)],
    )
    :max => @ranking.comparison.is_less(
      @ranking.items[@ranking.layout.position(b)],
      @ranking.items[@ranking.layout.position(a)],
    )
  }
}

// Whether a has the better item, or is tied with b and on the side that wins ties.
spec fn Core.outranks(self, extreme: Extreme, a: Int, b: Int) -> Bool {
  is_favored = match @ranking.ties {
    :leftmost => a < b
    :rightmost => a > b
  }

  @exceeds(extreme, a, b) or is_favored and not @exceeds(extreme, b, a)
}

// Whether a full scan of start..end would find this ordinal.
spec fn Core.is_best(self, extreme: Extreme, ordinal: Int, start: Int, end: Int) -> Bool {
  start <= ordinal < end
    and every other in start..end { other == ordinal or @outranks(extreme, ordinal, other) }
}

// How many steps it takes to get from `start` to `at`, going round an array of `size` items. This
// and the next two serve for positions and for ordinals alike.
spec fn steps_round(size: Int, start: Int, at: Int) -> Int {
  if at >= start { at - start } else { size - start + at }
}

// Whether `at` is one of the `length` that are met from `start`.
spec fn is_met(size: Int, start: Int, length: Int, at: Int) -> Bool {
  0 <= at < size and steps_round(size, start, at) < length
}

// Whether a wins a tie against b, in a wrapped range from `start`.
spec fn is_favored_from(ties: Ties, size: Int, start: Int, a: Int, b: Int) -> Bool {
  match ties {
    :leftmost => steps_round(size, start, a) < steps_round(size, start, b)
    :rightmost => steps_round(size, start, a) > steps_round(size, start, b)
  }
}

// Whether a full scan of a wrapped range would find this ordinal.
spec fn Core.is_best_round(self, extreme: Extreme, ordinal: Int, start: Int, length: Int) -> Bool {
  is_met(@size(), start, length, ordinal) and every other in 0..@size() {
    if other != ordinal and is_met(@size(), start, length, other) {
      @exceeds(extreme, ordinal, other)
        or is_favored_from(@ranking.ties, @size(), start, ordinal, other)
          and not @exceeds(extreme, other, ordinal)
    }
  }
}

// Whether no item in start..end is strictly better than the one at `ordinal`.
spec fn Core.none_exceeds(self, extreme: Extreme, start: Int, end: Int, ordinal: Int) -> Bool {
  every other in start..end { not @exceeds(extreme, other, ordinal) }
}

// Whether an ordinal is the best of a span, and of no range that reaches outside that span.
spec fn Core.is_widest(self, extreme: Extreme, ordinal: Int, span: Span) -> Bool {
  @is_best(extreme, ordinal, span.start, span.end)
    and (span.start == 0 or not @outranks(extreme, ordinal, span.start - 1))
    and (span.end == @size() or not @outranks(extreme, ordinal, span.end))
}

// Whether a listing is in working order, as each one is at first, and after each call of `next`.
// That's so whatever the comparison says. What it has left is in its pieces or in its batches, and
// no two pieces overlap. Its types say that all of that is inside its range.
pub spec fn Listing.is_valid(self) -> Bool {
  (if @batches is some(batches) {
    batches.is_valid() and @heap_steps == 0 and @pieces.heap.size == 0 and @spent is none
  }) and every ordinal: Int { @in_pieces(ordinal) <= 1 }
}

// How many more times a listing will yield a position. Inside a ListingWithHoles, that's an
// ordinal.
pub spec fn Listing.pending(self, position: Int) -> Int {
  claim result >= 0

  @in_pieces(position) + if @batches is some(batches) { batches.pending(position) } else { 0 }
}

// How many more ordinals a listing will yield in all. To show from `pending` that there's another,
// a program's proof would have to guess which.
spec fn Listing.pending_count(self) -> Int {
  opaque
  @pending_before(@array.size())
}

spec fn Listing.pending_before(self, end: Int) -> Int {
  decreases max(end, 0)
  claim result >= 0

  if end <= 0 { 0 } else { @pending_before(end - 1) + @pending(end - 1) }
}

// Whether a listing has one ordinal fewer to come than it had, or had none if it yielded none.
spec fn Listing.counts_down(self, earlier: Listing<T, L>, yielded: Size?) -> Bool {
  if yielded is none {
    @pending_count() == 0 and earlier.pending_count() == 0
  } else {
    0 <= @pending_count() == earlier.pending_count() - 1
  }
}

// How many more positions a listing can yield before it may pass over its whole range.
pub spec fn Listing.steps_before_pass(self) -> Int { @heap_steps }

spec fn Listing.in_pieces(self, ordinal: Int) -> Int {
  holders(@pieces.items(), ordinal) + Int(@spent is some(piece) and piece.keeps(ordinal))
}

// The number of pieces that have an ordinal.
spec fn holders(pieces: [Piece], ordinal: Int) -> Int { pieces.count(piece => piece.has(ordinal)) }

spec fn Piece.has(self, ordinal: Int) -> Bool { @start <= ordinal < @end }

// Whether a piece still has an ordinal, once its winner has been yielded.
spec fn Piece.keeps(self, ordinal: Int) -> Bool { @has(ordinal) and ordinal != @winner }

// Whether the last batch left nothing behind.
spec fn Batches.is_valid(self) -> Bool {
  every ordinal: Int { not (@is_last and is_set(@left, ordinal - @start())) }
}

spec fn Batches.pending(self, ordinal: Int) -> Int {
  Int(@is_left(ordinal)) + @ready.ordinals.count(other => other == ordinal)
}

spec fn Batches.is_left(self, ordinal: Int) -> Bool {
  bit = ordinal - @start()
  0 <= bit < 64 * @left.size and ((@left[bit / 64] >> (bit % 64)) & 1) != 0
}

// Whether the listing is valid, the array is sound, each piece has its real winner, the best of
// those comes first, and the current batch is in order. It's opaque because a program's proof only
// has to pass it from call to call, and is much slower if it looks inside.
pub spec fn Listing.is_sound(self) -> Bool {
  opaque

  claim if result { @is_valid() }

  @is_valid()
    and @array.is_sound()
    and (every piece in @pieces.items() {
      @array.is_first(@extreme, piece.winner, piece.start, piece.end)
    })
    and @array.is_heaped(@extreme, @pieces.items())
    and if @batches is some(batches) {
      @array.is_in_order(@extreme, batches.ready.ordinals, batches)
    } else {
      true
    }
}

spec fn Core.is_heaped(self, extreme: Extreme, pieces: [Piece]) -> Bool {
  is_heap(pieces, (a, b) => @precedes(extreme, a.winner, b.winner))
}

// Whether a batch has its best last, and all of it precedes all that's left.
spec fn Core.is_in_order(self, extreme: Extreme, batch: [Size], batches: Batches) -> Bool {
  @is_best_last(extreme, batch) and every ordinal in batch {
    every other in batches.start()..batches.end() {
      not batches.is_left(other) or @precedes(extreme, ordinal, other)
    }
  }
}
