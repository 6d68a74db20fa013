// Lists a range lazily. What's left of the range is kept as pieces, in a heap that's ordered by
// their winners. The best piece gives up its winner, and the parts on either side of that go back
// in. Each step of a large heap waits for memory, so a long listing goes over to batches.
part of range_extremes

// The heap lists this share of a range, or at least this many positions. By then it has cost about
// as much as a pass over the whole range does.
const heap_share = 128
const fewest_heap_steps = 512

// Yields a range's positions one by one, best first. It borrows the array that it came from.
//
// What it keeps true is in `is_valid`. If that were the type's claim, every program that has a
// claim of its own would have to prove all of this code again.
pub type Listing<T: Owned, L: Layout = Whole> {
  array: read Core<T, L>,
  extreme: Extreme,
  range: Span,
  // How many more positions the heap is to yield.
  heap_steps: Size,
  // The piece whose winner was yielded last. It isn't split until another position is asked for.
  spent: Piece? = none,
  // The other positions that haven't been yielded, as ranges that don't overlap.
  pieces: Heap<Piece>,
  // Once there are batches, they have all that's left.
  batches: Box<Batches>? = none,
}

type Piece { start: Size, winner: Size, end: Size }

fn Core.listing(self, extreme: Extreme, start: Size, end: Size) -> Listing<T, L> {
  require start <= end <= @size()
  claim every position: Int { result.pending(position) == Int(start <= position < end) }
  claim result.is_valid() and identical(result.array, self) and result.extreme == extreme
  claim if @is_sound() { result.is_sound() }
  claim result.steps_before_pass() >= max((end - start) / 128, 512)

  range = Span { start, end }
  var listing = Listing {
    array: self,
    extreme,
    range,
    heap_steps: heap_steps(range),
    pieces: Heap(),
  }

  listing.pieces.reserve(16)
  if start < end { listing.add(start, end, [@winner(extreme, start, end); 3]) }
  listing
}

fn heap_steps(range: Span) -> Size {
  max((range.end - range.start) / heap_share, fewest_heap_steps)
}

pub Listing<T, L> is Iterator {
  // Returns the best position that's left, or none once they've all been listed.
  fn next(edit self) -> Size? {
    claim if (old self).is_valid() { @is_valid() }
    claim if (old self).is_valid() {
      if result is some(found) {
        every position: Int {
          @pending(position) == (old self).pending(position) - Int(position == found)
        }
      } else {
        every position: Int {
          @pending(position) == 0 and (old self).pending(position) == 0
        }
      }
    }

    claim if (old self).is_valid() and result is some(found) { found < @array.size() }
    claim identical(@array, old @array) and @extreme == old @extreme
    claim @steps_before_pass() >= (old self).steps_before_pass() - 1
    claim if (old self).steps_before_pass() > 0 { Listing.next_of_batches never called }
    claim if (old self).is_sound() { @is_sound() }
    claim if (old self).is_sound() and result is some(found) {
      every position: Int {
        (old self).pending(position) == 0
          or position == found
          or @array.outranks(@extreme, found, position)
      }
    }

    if @spent.take() is some(spent) { @split(spent) }

    // These show that what follows can't panic.
    prove if (old self).is_valid() { @is_valid() and @spent is none }
    prove if (old self).is_valid() {
      every piece in @pieces.items() { piece.winner < @array.ranking.size() }
    }

    found = try if @heap_steps > 0 { @next_of_heap() } else { @next_of_batches() }
    proof if (old self).is_sound() { scores_agree_around(@array, @extreme, found) }
    found
  }
}

inline fn Listing.next_of_heap(edit self) -> Size? {
  spec is_valid = (old self).is_valid() and old @heap_steps > 0 and old @spent is none

  claim if is_valid { @follows(old self, result) }

  // This is for an importer whose comparison may panic.
  proof comparisons_return(@array, @extreme)
  proof if is_valid and @is_sound() { pieces_are_ordered(@array, @extreme, @pieces.items()) }

  // This shows that the heap's comparisons can't panic.
  prove if is_valid {
    every piece in @pieces.items() { piece.winner < @array.ranking.size() }
  }

  spec before = @pieces.items()

  // If the closure read these through self, the prover would lose track of the array's size.
  (array, extreme) = (@array, @extreme)
  piece = try @pieces.pop((a, b) => array.beats(extreme, a.winner, b.winner))

  // Such an importer can't find these steps by itself.
  prove if is_valid and (old self).is_sound() {
    is_heap(@pieces.items(), (a, b) => @array.beats(@extreme, a.winner, b.winner))
      and every other in before { not @array.precedes(@extreme, other.winner, piece.winner) }
  } by {
    pieces_return(@array, @extreme, before)
    prove is_minimum(piece, before, (a, b) => @array.beats(@extreme, a.winner, b.winner))
  }

  prove if is_valid { holders(@pieces.items(), piece.winner) == 0 }
  prove if is_valid and (old self).is_sound() {
    every other in @pieces.items() { not @array.precedes(@extreme, other.winner, piece.winner) }
  }

  prove if is_valid and (old self).is_sound() {
    every position: Int {
      holders(@pieces.items(), position) == 0 or @array.precedes(@extreme, piece.winner, position)
    }
  }

  @spent = piece
  @heap_steps -= 1

  // An importer with holes, whose comparison may panic, needs the parts of `follows` one by one.
  prove if L.has_holes and is_valid { @is_valid() and piece.winner < @array.size() }
  prove if L.has_holes and is_valid {
    every position: Int {
      @pending(position) == (old self).pending(position) - Int(position == piece.winner)
    }
  }

  prove if L.has_holes and is_valid and (old self).is_sound() { @is_sound() }
  piece.winner
}

fn Listing.next_of_batches(edit self) -> Size? {
  spec is_valid = (old self).is_valid() and old @heap_steps == 0 and old @spent is none

  claim if is_valid { @follows(old self, result) }

  if not @pieces.is_empty() {
    @batches = Box.of(Batches(@range, @pieces.unordered(), heap_steps(@range)))
    @pieces = Heap()
  }

  edit batches = @batches else return none
  batches.next(@array, @extreme)
}

// Puts back the parts on either side of a piece's winner. The items that both will compare are
// fetched before either needs them, so that there's only one wait for memory.
simd fn Listing.split(edit self, piece: Piece) {
  spec is_valid = (old self).is_valid()
    and piece.is_inside(old @range)
    and old @batches is none
    and every position: Int {
      not piece.keeps(position) or (old self).in_pieces(position) == 0
    }

  claim if is_valid {
    @is_valid() and every position: Int {
      @in_pieces(position) == (old self).in_pieces(position) + Int(piece.keeps(position))
    }
  }

  claim if is_valid and (old self).is_sound() { @is_sound() }

  Piece { start, winner, end } = piece
  left = if start < winner { @candidates(start, winner) } else { [winner; 3] }
  right = if winner + 1 < end { @candidates(winner + 1, end) } else { [winner; 3] }
  if start < winner { @add(start, winner, left) }
  if winner + 1 < end { @add(winner + 1, end, right) }
}

inline fn Listing.candidates(self, start: Size, end: Size) -> [Size; 3] {
  require start < end <= @array.size()
  claim never panics
  claim every found in result { start <= found < end }
  claim if @array.is_sound() { @array.has_first(@extreme, result, start, end) }

  ranking = @array.ranking
  proof index_is_right(@array)
  range = ranking.mirror_range(start, end)
  slots = @array.winners.candidates(@extreme, range.start, range.end - 1)
  for slot in slots { ranking.prefetch(slot) }
  [ranking.mirror(slots[0]), ranking.mirror(slots[1]), ranking.mirror(slots[2])]
}

inline fn Listing.add(edit self, start: Size, end: Size, candidates: [Size; 3]) {
  spec is_valid = (old self).is_valid()
    and old @range.start <= start
    and end <= old @range.end
    and old @batches is none
    and (every found in candidates { start <= found < end })
    and every position in start..end { (old self).in_pieces(position) == 0 }

  claim if is_valid {
    @is_valid() and every position: Int {
      @in_pieces(position) == (old self).in_pieces(position) + Int(start <= position < end)
    }
  }

  claim if is_valid
      and (old self).is_sound()
      and @array.has_first(@extreme, candidates, start, end) {
    @is_sound()
  }

  ranking = @array.ranking
  var winner = candidates[1]
  for rival in [candidates[0], candidates[2]] {
    if rival != candidates[1] {
      winner = if @array.beats(@extreme, rival, winner) { rival } else { winner }
    }
  }

  prove if is_valid and @array.is_sound() and @array.has_first(@extreme, candidates, start, end) {
    @array.is_first(@extreme, winner, start, end)
  }

  @array.winners.prefetch(ranking.mirror(winner))
  piece = Piece { start, winner, end }
  proof if is_valid and @is_sound() {
    pieces_are_ordered(@array, @extreme, @pieces.items() + [piece])
  }

  // This is for an importer whose comparison may panic, and for the lookups among holes.
  proof comparisons_return(@array, @extreme)
  @pieces.push(piece, (a, b) => @array.beats(@extreme, a.winner, b.winner))
}
