// The heap that holds what's left of a listing's range.
//
// A push takes three functions, and so does a pop. They have to stay apart for an importer's proof:
// - `Listing.add` and `Listing.next_of_heap` claim what the step does to the listing.
// - `Pieces.push` and `Pieces.pop` keep the type's claim, and claim nothing more. A program that
//   has any claim has to prove each function that changes a Pieces, with all of that function's own
//   claims. Nor may they take a closure, or the program would have to prove their callers too.
// - `push_in_order` and `pop_in_order` claim what the step does to the heap's order. That's only
//   sure to prove for an importer's comparison if it's apart from showing that the closure follows
//   the array's order.
part of range_extremes

// The ordinals start..end, and the best of them.
type Piece { start: Size, winner: Size, end: Size }

inline fn Piece.is_inside(self, range: Span) -> Bool {
  range.start <= @start <= @winner < @end <= range.end
}

type Pieces { range: Span, heap: Heap<Piece> }
  claim every piece in @heap.items() { piece.is_inside(@range) }

fn Pieces.new(range: Span) -> Pieces { Pieces { range, heap: Heap() } }

fn Pieces.reserve(edit self, count: Size) { @heap.reserve(count) }

inline fn Pieces.push<T: Owned, L: Layout>(
  edit self,
  array: Core<T, L>,
  extreme: Extreme,
  piece: Piece,
) {
  require @range.end <= array.size(), piece.is_inside(@range)

  push_in_order(
    array,
    extreme,
    edit @heap,
    piece,
    (a, b) => array.beats(extreme, a.winner, b.winner),
  )
}

inline fn push_in_order<T: Owned, L: Layout>(
  array: Core<T, L>,
  extreme: Extreme,
  edit pieces: Heap<Piece>,
  piece: Piece,
  is_ahead: fn(Piece, Piece) -> Bool,
) {
  spec before = (old pieces).items()
  spec after = before + [piece]
  spec is_exact = array.is_followed(extreme, after, is_ahead) and array.is_heaped(extreme, before)

  claim is_permutation(pieces.items(), after)
  claim if is_exact { array.is_heaped(extreme, pieces.items()) }

  // These are what Heap.push asks for.
  proof if is_exact { pieces_are_ordered(array, extreme, after, is_ahead) }
  prove if is_exact { is_heap(before, is_ahead) }
  pieces.push(piece, is_ahead)

  // These carry the heap's order back to the array's.
  prove if is_exact { is_heap(pieces.items(), is_ahead) }
  proof if is_exact { pieces_are_ordered(array, extreme, pieces.items(), is_ahead) }
}

// Removes the piece with the best winner.
inline fn Pieces.pop<T: Owned, L: Layout>(
  edit self,
  array: Core<T, L>,
  extreme: Extreme,
) -> Piece? {
  require @range.end <= array.size()

  // This shows that the heap's comparisons can't panic.
  prove every piece in @items() { piece.winner < array.ranking.size() }
  pop_in_order(array, extreme, edit @heap, (a, b) => array.beats(extreme, a.winner, b.winner))
}

inline fn pop_in_order<T: Owned, L: Layout>(
  array: Core<T, L>,
  extreme: Extreme,
  edit pieces: Heap<Piece>,
  is_ahead: fn(Piece, Piece) -> Bool,
) -> Piece? {
  spec before = (old pieces).items()
  spec is_exact = array.is_followed(extreme, before, is_ahead) and array.is_heaped(extreme, before)

  claim if result is some(best) {
    is_permutation(pieces.items() + [best], before)
  } else {
    before.size == 0 and identical(pieces, old pieces)
  }

  // In the body, these steps would slow a program's proof that the heap's comparisons can't panic.
  claim if is_exact {
    array.is_heaped(extreme, pieces.items())
      and if result is some(best) {
        every other in before { not array.precedes(extreme, other.winner, best.winner) }
      }
  } by {
    // This is what Heap.pop asks for.
    pieces_are_ordered(array, extreme, before, is_ahead)

    // An importer whose comparison may panic can't find this step by itself.
    prove if result is some(best) { is_minimum(best, before, is_ahead) }

    // This carries the heap's order back to the array's.
    pieces_are_ordered(array, extreme, pieces.items(), is_ahead)
  }

  pieces.pop(is_ahead)
}

spec fn Pieces.items(self) -> [Piece] { @heap.items() }
