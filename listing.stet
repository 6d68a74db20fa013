// Lists a range lazily. What's left of the range is kept as pieces, in a heap that's ordered by
// their winners. The best piece gives up its winner, and the parts on either side of that go back
// in. Each step of a large heap waits for memory, so a long listing goes over to batches.
part of range_extremes

// The heap lists this share of a range, or at least this many ordinals. By then it has cost about
// as much as a pass over the whole range does.
const heap_share = 128
const fewest_heap_steps = 512

// Yields a range's positions one by one, best first. It borrows the array that it came from.
//
// Inside, it deals in a core's ordinals. Without holes those are the positions, and with holes a
// ListingWithHoles turns them into positions.
//
// Its bounds are in its types: the `where` here and on Batches, and the claims of Pieces and Batch.
// So no step can panic, whatever else a program knows of it. That it yields each ordinal once rests
// on `is_valid`, and its order on `is_sound`. If those were the type's claims too, every program
// that has a claim of its own would have to prove all of this code again.
pub type Listing<T: Owned, L: Layout = Whole> {
  array: read Core<T, L>,
  extreme: Extreme,
  // How many more ordinals the heap is to yield.
  heap_steps: Size,
  // The piece whose winner was yielded last. It isn't split until another ordinal is asked for.
  spent: Piece? = none,
  // The other ordinals that haven't been yielded, as ranges that don't overlap.
  pieces: Pieces,
  // Once there are batches, they have all that's left.
  batches: Box<Batches>? = none,
}
  where pieces.range.start <= pieces.range.end <= array.size(),
    if spent is some(piece) { piece.is_inside(pieces.range) },
    if batches is some(rest) { rest.ready.range == pieces.range }

fn Core.listing(self, extreme: Extreme, start: Size, end: Size) -> Listing<T, L> {
  require start <= end <= @size()
  claim every ordinal: Int { result.pending(ordinal) == Int(start <= ordinal < end) }
  claim result.pending_count() == end - start
  claim result.is_valid() and identical(result.array, self) and result.extreme == extreme
  claim if @is_sound() { result.is_sound() }
  claim result.steps_before_pass() >= max((end - start) / 128, 512)

  range = Span { start, end }
  var listing = Listing {
    array: self,
    extreme,
    heap_steps: heap_steps(range),
    pieces: Pieces(range),
  }

  listing.pieces.reserve(16)
  if start < end { listing.add(start, end, [@winner(extreme, start, end); 3]) }
  proof range_is_counted(listing, start, end, @size())
  listing
}

fn heap_steps(range: Span) -> Size {
  max((range.end - range.start) / heap_share, fewest_heap_steps)
}

pub Listing<T, L> is Iterator {
  // Returns the best position that's left, or none once they've all been listed.
  fn next(edit self) -> Size? {
    claim if (old self).is_valid() { @is_valid() }
    claim if (old self).is_valid() {
      if result is some(found) {
        every ordinal: Int {
          @pending(ordinal) == (old self).pending(ordinal) - Int(ordinal == found)
        }
      } else {
        every ordinal: Int { @pending(ordinal) == 0 and (old self).pending(ordinal) == 0 }
      }
    }

    claim if (old self).is_valid() and result is some(found) { (old self).pending(found) > 0 }
    claim if (old self).is_valid() { @counts_down(old self, result) }
    claim if result is some(found) { found < @array.size() }
    claim identical(@array, old @array) and @extreme == old @extreme
    claim @steps_before_pass() >= (old self).steps_before_pass() - 1
    claim if (old self).steps_before_pass() > 0 { Listing.next_of_batches never called }
    claim if (old self).is_sound() { @is_sound() }
    claim if (old self).is_sound() and result is some(found) {
      every ordinal: Int {
        (old self).pending(ordinal) == 0
          or ordinal == found
          or @array.outranks(@extreme, found, ordinal)
      }
    }

    if @spent.take() is some(spent) { @split(spent) }
    prove if (old self).is_valid() { @is_valid() and @spent is none }
    yielded = if @heap_steps > 0 { @next_of_heap() } else { @next_of_batches() }
    proof if (old self).is_valid() { count_follows(self, old self, yielded) }
    found = try yielded
    proof if (old self).is_sound() { scores_agree_around(@array, @extreme, found) }
    found
  }
}

inline fn Listing.next_of_heap(edit self) -> Size? {
  spec is_valid = (old self).is_valid() and old @spent is none

  require @heap_steps > 0
  claim never panics
  claim if result is some(found) { found < @array.size() }
  claim if is_valid { @follows(old self, result) }

  spec before = @pieces.items()
  spec is_exact = @array.is_sound() and @array.is_heaped(@extreme, before)

  // This is for an importer whose comparison may panic.
  proof comparisons_return(@array, @extreme)
  piece = try @pieces.pop(@array, @extreme)

  // This shows that keeping the piece can't panic.
  prove piece.is_inside(@pieces.range)

  // Only this step needs the comparison, and it's only sure to prove if it assumes no more.
  prove if is_exact {
    @array.is_heaped(@extreme, @pieces.items())
      and every other in before { not @array.precedes(@extreme, other.winner, piece.winner) }
  }

  @spent = piece
  @heap_steps -= 1
  proof if is_valid { best_piece_is_spent(self, old self, piece) }
  piece.winner
}

fn Listing.next_of_batches(edit self) -> Size? {
  spec is_valid = (old self).is_valid() and old @heap_steps == 0 and old @spent is none

  claim never panics
  claim if result is some(found) { found < @array.size() }
  claim if is_valid { @follows(old self, result) }

  if not @pieces.heap.is_empty() {
    // This shows that the range isn't empty.
    prove @pieces.items()[0].is_inside(@pieces.range)
    @batches = Box.of(Batches(@pieces.range, @pieces.heap.unordered(), heap_steps(@pieces.range)))
    @pieces = Pieces(@pieces.range)
  }

  edit batches = @batches else return none
  batches.next(@array, @extreme)
}

// Puts back the parts on either side of a piece's winner. The items that both will compare are
// fetched before either needs them, so that there's only one wait for memory.
simd fn Listing.split(edit self, piece: Piece) {
  spec is_valid = (old self).is_valid() and old @batches is none and every ordinal: Int {
    not piece.keeps(ordinal) or (old self).in_pieces(ordinal) == 0
  }

  require piece.is_inside(@pieces.range)
  claim never panics
  claim if is_valid {
    @is_valid() and every ordinal: Int {
      @in_pieces(ordinal) == (old self).in_pieces(ordinal) + Int(piece.keeps(ordinal))
    }
  }

  claim if is_valid and (old self).is_sound() { @is_sound() }

  Piece { start, winner, end } = piece
  left = if start < winner { @candidates(start, winner) } else { [winner; 3] }
  right = if winner + 1 < end { @candidates(winner + 1, end) } else { [winner; 3] }
  if start < winner { @add(start, winner, left) }
  if winner + 1 < end { @add(winner + 1, end, right) }
}

inline fn Listing.candidates(self, start: Size, end: Size) -> [Size; 3] {
  require start < end <= @array.size()
  claim never panics
  claim every found in result { start <= found < end }
  claim if @array.is_sound() { @array.has_first(@extreme, result, start, end) }

  ranking = @array.ranking
  proof index_is_right(@array)
  range = ranking.mirror_range(start, end)
  slots = @array.winners.candidates(@extreme, range.start, range.end - 1)

  // This shows that looking them up among holes can't panic.
  prove every slot in slots { slot < ranking.size() }
  for slot in slots { ranking.prefetch_by_slot(slot) }
  [ranking.mirror(slots[0]), ranking.mirror(slots[1]), ranking.mirror(slots[2])]
}

inline fn Listing.add(edit self, start: Size, end: Size, candidates: [Size; 3]) {
  spec is_valid = (old self).is_valid()
    and old @batches is none
    and every ordinal in start..end { (old self).in_pieces(ordinal) == 0 }

  require @pieces.range.start <= start, end <= @pieces.range.end
  require candidates.all(found => start <= found < end)
  claim never panics
  claim if is_valid {
    @is_valid() and every ordinal: Int {
      @in_pieces(ordinal) == (old self).in_pieces(ordinal) + Int(start <= ordinal < end)
    }
  }

  claim if is_valid
      and (old self).is_sound()
      and @array.has_first(@extreme, candidates, start, end) {
    @is_sound()
  }

  ranking = @array.ranking
  var winner = candidates[1]
  for rival in [candidates[0], candidates[2]] {
    if rival != candidates[1] {
      winner = if @array.beats(@extreme, rival, winner) { rival } else { winner }
    }
  }

  prove if is_valid and @array.is_sound() and @array.has_first(@extreme, candidates, start, end) {
    @array.is_first(@extreme, winner, start, end)
  }

  @array.winners.prefetch(ranking.mirror(winner))
  piece = Piece { start, winner, end }

  // This is for an importer whose comparison may panic, and for the lookups among holes.
  proof comparisons_return(@array, @extreme)
  @pieces.push(@array, @extreme, piece)
}
