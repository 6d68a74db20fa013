// Lists a range lazily. What's left of the range is kept as pieces, in a heap that's ordered by
// their winners. The best piece gives up its winner, and the parts on either side of that go back
// in. Each step of a large heap waits for memory, so a long listing goes over to batches.
part of range_extremes

// The heap lists this share of a range, or at least this many positions. By then it has cost about
// as much as a pass over the whole range does.
const heap_share = 128
const fewest_heap_steps = 512

// Yields a range's positions one by one, best first. It borrows the array that it came from.
pub type Listing<T: Owned> {
  array: read RangeExtremes<T>,
  extreme: Extreme,
  range: Span,
  // How many more positions the heap is to yield.
  heap_steps: Size,
  // The piece whose winner was yielded last. It isn't split until another position is asked for.
  spent: Piece? = none,
  // The other positions that haven't been yielded, as ranges that don't overlap.
  pieces: Heap<Piece>,
  // Once there are batches, they have all that's left.
  batches: Box<Batches>? = none,
}
  claim @range.start <= @range.end <= @array.size()
  claim every piece in @pieces.items() { piece.is_inside(@range) }
  claim if @spent is some(piece) { piece.is_inside(@range) }
  claim if @batches is some(batches) {
    batches.end == @range.end and @heap_steps == 0 and @pieces.size == 0 and @spent is none
  }

type Piece { start: Size, winner: Size, end: Size }
  claim @start <= @winner < @end

fn RangeExtremes.listing(self, extreme: Extreme, start: Size, end: Size) -> Listing<T> {
  proved require start <= end <= @size()
  claim every position: Int { result.pending(position) == Int(start <= position < end) }
  claim identical(result.array, self) and result.extreme == extreme
  tested claim if @is_sound() { result.is_sound() }

  range = Span { start, end }
  var listing = Listing {
    array: self,
    extreme,
    range,
    heap_steps: heap_steps(range),
    pieces: Heap(),
  }

  listing.pieces.reserve(16)
  if start < end { listing.add(start, end, [@winner(extreme, start, end); 3]) }
  listing
}

fn heap_steps(range: Span) -> Size {
  max((range.end - range.start) / heap_share, fewest_heap_steps)
}

pub Listing<T> is Iterator {
  // Returns the best position that's left, or none once they've all been listed.
  fn next(edit self) -> Size? {
    tested claim if result is some(found) {
      every position: Int {
        @pending(position) == (old self).pending(position) - Int(position == found)
      }
    } else {
      every position: Int {
        @pending(position) == 0 and (old self).pending(position) == 0
      }
    }

    claim identical(@array, old @array) and @extreme == old @extreme
    tested claim if (old self).is_sound() { @is_sound() }
    tested claim if (old self).is_sound() and result is some(found) {
      every position: Int {
        (old self).pending(position) == 0
          or position == found
          or @array.outranks(@extreme, found, position)
      }
    }

    if @spent.take() is some(spent) { @split(spent) }
    if @heap_steps == 0 { return @next_of_batches() }

    piece = try @pieces.pop((a, b) => @array.beats(@extreme, a.winner, b.winner))
    @spent = piece
    @heap_steps -= 1
    piece.winner
  }
}

fn Listing.next_of_batches(edit self) -> Size? {
  proved require @heap_steps == 0 and @spent is none

  if not @pieces.is_empty() {
    @batches = Box.of(Batches(@range, @pieces.unordered(), heap_steps(@range)))
    @pieces = Heap()
  }

  edit batches = @batches else return none
  batches.next(@array, @extreme)
}

// Puts back the parts on either side of a piece's winner. The items that both will compare are
// fetched before either needs them, so that there's only one wait for memory.
simd fn Listing.split(edit self, piece: Piece) {
  proved require piece.is_inside(@range) and @batches is none

  Piece { start, winner, end } = piece
  left = if start < winner { @candidates(start, winner) } else { [winner; 3] }
  right = if winner + 1 < end { @candidates(winner + 1, end) } else { [winner; 3] }
  if start < winner { @add(start, winner, left) }
  if winner + 1 < end { @add(winner + 1, end, right) }
}

inline fn Listing.candidates(self, start: Size, end: Size) -> [Size; 3] {
  proved require start < end <= @array.size()
  claim every found in result { start <= found < end }

  ranking = @array.ranking
  range = ranking.mirror_range(start, end)
  slots = @array.winners.candidates(@extreme, range.start, range.end - 1)
  for slot in slots { ranking.prefetch(slot) }
  [ranking.mirror(slots[0]), ranking.mirror(slots[1]), ranking.mirror(slots[2])]
}

inline fn Listing.add(edit self, start: Size, end: Size, candidates: [Size; 3]) {
  proved require @range.start <= start and end <= @range.end and @batches is none
  proved require every found in candidates { start <= found < end }

  ranking = @array.ranking
  var winner = candidates[1]
  for rival in [candidates[0], candidates[2]] {
    if rival != candidates[1] {
      winner = if @array.beats(@extreme, rival, winner) { rival } else { winner }
    }
  }

  @array.winners.prefetch(ranking.mirror(winner))
  @pieces.push(Piece { start, winner, end }, (a, b) => @array.beats(@extreme, a.winner, b.winner))
}
