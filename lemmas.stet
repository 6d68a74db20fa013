// Carries what the index proves about slots and scores over to ordinals and the user's comparison.
// None of this is compiled.
part of range_extremes

spec fn Ranking.slot(self, ordinal: Int) -> Int {
  if @ties is :leftmost { @size() - 1 - ordinal } else { ordinal }
}

spec fn Ranking.ordinal(self, slot: Int) -> Int {
  if @ties is :leftmost { @size() - 1 - slot } else { slot }
}

// The comparison's answer for every two slots.
spec fn Ranking.order(self) -> Order {
  opaque

  claim result.size() == @size() and result.is_square()
  claim every a in 0..@size() {
    every b in 0..@size() {
      result.is_less(a, b) == @comparison.says_less(
        @items[@layout.position(@ordinal(a))],
        @items[@layout.position(@ordinal(b))],
      )
    }
  }

  by_slot = range_list(0, @size()).map(slot => @items[@layout.position(@ordinal(slot))])
  Order { answers: by_slot.map(a => by_slot.map(b => @comparison.says_less(a, b))) }
}

// The lower an ordinal's score is, the nearer its item is to the extreme.
spec fn Core.score(self, extreme: Extreme, ordinal: Int) -> Int {
  @ranking.order().score(extreme, @ranking.slot(ordinal))
}

// Whether a has the lower score, or wins the tie. Unlike `outranks`, this is plainly an order.
spec fn Core.precedes(self, extreme: Extreme, a: Int, b: Int) -> Bool {
  a != b and @ranking.order().prevails(extreme, @ranking.slot(a), @ranking.slot(b))
}

// Whether an ordinal precedes all the others in start..end.
spec fn Core.is_first(self, extreme: Extreme, ordinal: Int, start: Int, end: Int) -> Bool {
  every other in start..end { other == ordinal or @precedes(extreme, ordinal, other) }
}

// Whether one of the candidates does.
spec fn Core.has_first(
  self,
  extreme: Extreme,
  candidates: [Size; 3],
  start: Int,
  end: Int,
) -> Bool {
  every other in start..end {
    not (@precedes(extreme, other, candidates[0])
      and @precedes(extreme, other, candidates[1])
      and @precedes(extreme, other, candidates[2]))
  }
}

// Whether this is what's left of an earlier listing once it has yielded its best, or found none.
spec fn Listing.follows(self, earlier: Listing<T, L>, yielded: Size?) -> Bool {
  is_ordered = @is_valid() and (not earlier.is_sound() or @is_sound())
  found = yielded
    else return is_ordered
      and every ordinal: Int { @pending(ordinal) == 0 and earlier.pending(ordinal) == 0 }

  is_ordered
    and found < @array.size()
    and (every ordinal: Int {
      @pending(ordinal) == earlier.pending(ordinal) - Int(ordinal == found)
    })
    and (not earlier.is_sound() or every ordinal: Int {
      @pending(ordinal) == 0 or @array.precedes(@extreme, found, ordinal)
    })
}

proof fn index_is_right<T: Owned, L: Layout>(array: Core<T, L>) {
  claim array.winners.has_reaches(array.ranking.order())
  claim if array.is_sound() { array.winners.is_right(array.ranking.order()) }

  if array.is_sound() { orders.strict_weak_is_proper(array.ranking.order()) }
}

// An importer's comparison may panic, and a proof then knows nothing of a call until it's shown to
// return. Those in proved.stet can't panic, so this project's proof doesn't show where this is
// needed. The scripts in test/ and slow/ do, since many programs in importers/ have one that can.
proof fn comparisons_return<T: Owned, L: Layout>(array: Core<T, L>, extreme: Extreme) {
  claim if array.is_sound() {
    every a in 0..array.size() {
      every b in 0..array.size() {
        array.ranking.is_better_by_ordinal(:min, a, b) returns _
          and array.ranking.is_better_by_ordinal(extreme, a, b) returns _
          and array.ranking.is_less_by_slot(a, b) returns _
          and array.beats(extreme, a, b) returns _
          and array.is_worse(extreme, a, b) returns _
      }
    }
  }
}

proof fn scores_agree<T: Owned, L: Layout>(array: Core<T, L>, extreme: Extreme, a: Int, b: Int) {
  require array.is_sound(), 0 <= a < array.size(), 0 <= b < array.size()
  claim array.exceeds(extreme, a, b) == (array.score(extreme, a) < array.score(extreme, b))
  claim array.exceeds(extreme, b, a) == (array.score(extreme, b) < array.score(extreme, a))
  claim array.outranks(extreme, a, b) == array.precedes(extreme, a, b)

  index_is_right(array)
  orders.scores_decide(array.ranking.order(), array.ranking.slot(a), array.ranking.slot(b))
}

proof fn scores_agree_around<T: Owned, L: Layout>(
  array: Core<T, L>,
  extreme: Extreme,
  ordinal: Int,
) {
  require 0 <= ordinal < array.size()
  claim array.winners.has_reaches(array.ranking.order())
  claim if array.is_sound() { array.winners.is_right(array.ranking.order()) }
  claim every other in 0..array.size() {
    if array.is_sound() {
      array.exceeds(extreme, other, ordinal)
          == (array.score(extreme, other) < array.score(extreme, ordinal))
        and array.outranks(extreme, ordinal, other) == array.precedes(extreme, ordinal, other)
    }
  } by {
    scores_agree(array, extreme, ordinal, other)
  }

  index_is_right(array)
}

proof fn better_slot_exceeds<T: Owned, L: Layout>(
  array: Core<T, L>,
  extreme: Extreme,
  slot: Int,
  ordinal: Int,
) {
  require 0 <= slot < array.size(), 0 <= ordinal < array.size()
  require array.ranking.order().is_better(extreme, slot, array.ranking.slot(ordinal))
  claim array.exceeds(extreme, array.ranking.ordinal(slot), ordinal)
}

// If an ordinal wins the slots low..high, and loses to the next on each side, those are its span.
proof fn slots_are_widest<T: Owned, L: Layout>(
  array: Core<T, L>,
  extreme: Extreme,
  low: Size,
  high: Size,
  ordinal: Int,
) {
  spec (order, slot) = (array.ranking.order(), array.ranking.slot(ordinal))

  require array.is_sound(), high <= array.size(), order.wins(extreme, slot, low, high - 1)
  require low == 0 or order.is_better(extreme, low - 1, slot)
  require high == array.size() or order.prevails(extreme, high, slot)

  claim array.is_widest(extreme, ordinal, array.ranking.mirror_range(low, high))

  scores_agree_around(array, extreme, ordinal)
}

// If none of the slots low..high has a better score than an ordinal, no item there exceeds it.
proof fn no_slot_exceeds<T: Owned, L: Layout>(
  array: Core<T, L>,
  extreme: Extreme,
  low: Int,
  high: Int,
  ordinal: Int,
) {
  require array.is_sound(), 0 <= ordinal < array.size()
  require array.ranking.order().none_better(extreme, low, high, array.ranking.slot(ordinal))
  claim if array.ranking.ties is :rightmost {
    array.none_exceeds(extreme, low, high, ordinal)
  } else {
    array.none_exceeds(extreme, array.size() - high, array.size() - low, ordinal)
  }

  scores_agree_around(array, extreme, ordinal)
}

proof fn winner_is_best<T: Owned, L: Layout>(
  array: Core<T, L>,
  extreme: Extreme,
  found: Int,
  start: Int,
  end: Int,
) {
  require array.is_sound(), 0 <= start <= found < end <= array.size()
  require array.is_first(extreme, found, start, end)
  claim array.is_best(extreme, found, start, end)

  prove every other in start..end { other == found or array.outranks(extreme, found, other) } by {
    scores_agree(array, extreme, found, other)
  }
}

// A wrapped range is won by the better of its two parts' winners.
proof fn better_part_wins<T: Owned, L: Layout>(
  array: Core<T, L>,
  extreme: Extreme,
  first: Int,
  second: Int,
  start: Int,
  length: Int,
) {
  spec end = start + length - array.size()
  spec does_first_win = match array.ranking.ties {
    :leftmost => not array.exceeds(extreme, second, first)
    :rightmost => array.exceeds(extreme, first, second)
  }

  require array.is_sound(), 0 <= second < end <= start <= first < array.size()
  require array.is_first(extreme, first, start, array.size()),
    array.is_first(extreme, second, 0, end)

  claim array.is_best_round(extreme, if does_first_win { first } else { second }, start, length)

  found = if does_first_win { first } else { second }
  prove every other in 0..array.size() {
    array.exceeds(extreme, found, other)
        == (array.score(extreme, found) < array.score(extreme, other))
      and array.exceeds(extreme, other, found)
        == (array.score(extreme, other) < array.score(extreme, found))
  } by {
    scores_agree(array, extreme, found, other)
  }
}

// Whether `is_ahead` returns for any two of the pieces, and says whether the first's winner
// precedes. returning.stet explains `not (if … returns …)`.
spec fn Core.is_followed(
  self,
  extreme: Extreme,
  pieces: [Piece],
  is_ahead: fn(Piece, Piece) -> Bool,
) -> Bool {
  every a in pieces {
    every b in pieces {
      not (if is_ahead(a, b) returns answer { answer != @precedes(extreme, a.winner, b.winner) })
    }
  }
}

proof fn pieces_are_ordered<T: Owned, L: Layout>(
  array: Core<T, L>,
  extreme: Extreme,
  pieces: [Piece],
  is_ahead: fn(Piece, Piece) -> Bool,
) {
  require array.is_followed(extreme, pieces, is_ahead)
  claim every a in pieces {
    every b in pieces {
      is_ahead(a, b) == array.precedes(extreme, a.winner, b.winner)
    }
  }

  claim is_strict_weak_order(pieces, is_ahead)
  claim is_heap(pieces, is_ahead) == array.is_heaped(extreme, pieces)
}

// If no piece's winner precedes an ordinal that's in none of them, it precedes all that they hold.
proof fn best_winner_precedes<T: Owned, L: Layout>(
  array: Core<T, L>,
  extreme: Extreme,
  best: Int,
  pieces: [Piece],
) {
  require holders(pieces, best) == 0
  require every piece in pieces {
    array.is_first(extreme, piece.winner, piece.start, piece.end)
  }

  require every piece in pieces { not array.precedes(extreme, piece.winner, best) }
  claim every ordinal: Int {
    holders(pieces, ordinal) == 0 or array.precedes(extreme, best, ordinal)
  } by {
    prove every piece in pieces {
      not piece.has(ordinal) or array.precedes(extreme, best, ordinal)
    }
  }
}

// A listing has yielded its best ordinal once its heap's best piece is spent.
proof fn best_piece_is_spent<T: Owned, L: Layout>(
  listing: Listing<T, L>,
  earlier: Listing<T, L>,
  piece: Piece,
) {
  spec (array, extreme) = (listing.array, listing.extreme)
  spec (before, after) = (earlier.pieces.items(), listing.pieces.items())

  require earlier.is_valid(), earlier.spent is none, earlier.batches is none
  require identical(array, earlier.array), extreme == earlier.extreme
  require listing.pieces.range == earlier.pieces.range, listing.batches is none
  require listing.spent == piece, is_permutation(after + [piece], before)
  require if array.is_sound() and array.is_heaped(extreme, before) {
    array.is_heaped(extreme, after)
      and every other in before { not array.precedes(extreme, other.winner, piece.winner) }
  }

  claim listing.follows(earlier, piece.winner)

  // The heap has lost just that piece's ordinals.
  prove every ordinal: Int {
    holders(before, ordinal) == holders(after, ordinal) + Int(piece.has(ordinal))
  }

  prove holders(after, piece.winner) == 0

  // The piece's winner precedes the rest of that piece, and all of the others.
  if earlier.is_sound() {
    unfold earlier.is_sound()
    prove array.is_first(extreme, piece.winner, piece.start, piece.end)
    best_winner_precedes(array, extreme, piece.winner, after)
    prove listing.is_sound()
  }
}

// These three add up what `pending` says of each ordinal, for a new listing and after a step.
proof fn range_is_counted<T: Owned, L: Layout>(
  listing: Listing<T, L>,
  start: Int,
  end: Int,
  limit: Size,
) {
  require 0 <= start <= end
  require every ordinal: Int { listing.pending(ordinal) == Int(start <= ordinal < end) }
  decreases limit
  claim listing.pending_before(limit) == min(limit, end) - min(limit, start)

  if limit > 0 { range_is_counted(listing, start, end, limit - 1) }
}

proof fn count_falls<T: Owned, L: Layout>(
  listing: Listing<T, L>,
  earlier: Listing<T, L>,
  found: Size,
  limit: Size,
) {
  require every ordinal: Int {
    listing.pending(ordinal) == earlier.pending(ordinal) - Int(ordinal == found)
  }

  decreases limit
  claim listing.pending_before(limit) == earlier.pending_before(limit) - Int(found < limit)

  if limit > 0 { count_falls(listing, earlier, found, limit - 1) }
}

proof fn count_follows<T: Owned, L: Layout>(
  listing: Listing<T, L>,
  earlier: Listing<T, L>,
  yielded: Size?,
) {
  spec size = listing.array.size()

  require earlier.array.size() == size
  require if yielded is some(found) {
    found < size and every ordinal: Int {
      listing.pending(ordinal) == earlier.pending(ordinal) - Int(ordinal == found)
    }
  } else {
    every ordinal: Int {
      listing.pending(ordinal) == 0 and earlier.pending(ordinal) == 0
    }
  }

  claim listing.counts_down(earlier, yielded)

  if yielded is some(found) {
    count_falls(listing, earlier, found, size)
  } else {
    // Neither has any left, so each counts as an empty range.
    range_is_counted(listing, 0, 0, size)
    range_is_counted(earlier, 0, 0, size)
  }
}
