// The two lists of ordinals that a listing keeps. Each claims that they're inside its range, so
// no step of a listing can panic, whatever else a program knows of it.
//
// A program that has any claim has to prove each function that changes one, with all of that
// function's own claims. So they're changed only here, by functions that claim nothing more. Nor
// may those take a closure, or the program would have to prove their callers too.
part of range_extremes

type Piece { start: Size, winner: Size, end: Size }

inline fn Piece.is_inside(self, range: Span) -> Bool {
  range.start <= @start <= @winner < @end <= range.end
}

type Pieces { range: Span, heap: Heap<Piece> }
  claim every piece in @heap.items() { piece.is_inside(@range) }

fn Pieces.new(range: Span) -> Pieces { Pieces { range, heap: Heap() } }

fn Pieces.reserve(edit self, count: Size) { @heap.reserve(count) }

inline fn Pieces.push<T: Owned, L: Layout>(
  edit self,
  array: Core<T, L>,
  extreme: Extreme,
  piece: Piece,
) {
  require @range.end <= array.size(), piece.is_inside(@range)

  array.push_piece(extreme, edit @heap, piece, (a, b) => array.beats(extreme, a.winner, b.winner))
}

// Removes the piece with the best winner.
inline fn Pieces.pop<T: Owned, L: Layout>(
  edit self,
  array: Core<T, L>,
  extreme: Extreme,
) -> Piece? {
  require @range.end <= array.size()

  // This shows that the heap's comparisons can't panic.
  prove every piece in @items() { piece.winner < array.ranking.size() }
  array.pop_piece(extreme, edit @heap, (a, b) => array.beats(extreme, a.winner, b.winner))
}

spec fn Pieces.items(self) -> [Piece] { @heap.items() }

type Batch { end: Size, ordinals: List<Size> }
  claim every ordinal in @ordinals { ordinal < @end }

// allow(slow-guard): one look at each ordinal costs little beside sorting them.
fn Batch.new(end: Size, take ordinals: List<Size>) -> Batch {
  require ordinals.all(ordinal => ordinal < end)

  Batch { end, ordinals }
}

inline fn Batch.pop(edit self) -> Size? { @ordinals.pop() }
