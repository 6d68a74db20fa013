// Lists a range lazily. What's left of the range is kept as pieces, in a heap that's ordered by
// their winners. The best piece gives up its winner, and the parts on either side of that go back
// in.
part of range_extremes

// Yields a range's positions one by one, best first. It borrows the array that it came from.
pub type Listing<T: Owned> {
  array: read RangeExtremes<T>,
  extreme: Extreme,
  // The positions that haven't been yielded, as ranges that don't overlap.
  pieces: Heap<Piece>,
}
  claim every piece in @pieces.items() { piece.end <= @array.size() }

type Piece { start: Size, winner: Size, end: Size }
  claim @start <= @winner < @end

fn RangeExtremes.listing(self, extreme: Extreme, start: Size, end: Size) -> Listing<T> {
  require start <= end <= @size()
  tested claim every position: Int { result.pending(position) == Int(start <= position < end) }
  claim identical(result.array, self) and result.extreme == extreme
  tested claim if @is_sound() { result.is_sound() }

  var listing = Listing { array: self, extreme, pieces: Heap() }
  listing.add(start, end)
  listing
}

pub Listing<T> is Iterator {
  // Returns the best position that's left, or none once they've all been listed.
  fn next(edit self) -> Size? {
    tested claim if result is some(found) {
      every position: Int {
        @pending(position) == (old self).pending(position) - Int(position == found)
      }
    } else {
      every position: Int {
        @pending(position) == 0 and (old self).pending(position) == 0
      }
    }

    claim identical(@array, old @array) and @extreme == old @extreme
    tested claim if (old self).is_sound() { @is_sound() }
    tested claim if (old self).is_sound() and result is some(found) {
      every position: Int {
        (old self).pending(position) == 0
          or position == found
          or @array.outranks(@extreme, found, position)
      }
    }

    // This and the `inline` on beats show that the heap's comparisons can't panic.
    prove every piece in @pieces.items() { piece.winner < @array.ranking.items.size }
    piece = try @pieces.pop((a, b) => @array.ranking.beats(@extreme, a.winner, b.winner))
    proof if (old self).is_sound() { first_piece_wins(old self, piece) }

    // Stating this before the piece is split keeps the proof quick.
    prove if (old self).is_sound() { @is_sound() }
    @add(piece.start, piece.winner)
    @add(piece.winner + 1, piece.end)
    piece.winner
  }
}

fn Listing.add(edit self, start: Size, end: Size) {
  require start <= end <= @array.size()
  tested claim every position: Int {
    @pending(position) == (old self).pending(position) + Int(start <= position < end)
  }

  claim identical(@array, old @array) and @extreme == old @extreme
  tested claim if (old self).is_sound() { @is_sound() }

  if start == end { return }

  piece = Piece { start, winner: @array.winner(@extreme, start, end), end }
  @pieces.push(piece, (a, b) => @array.ranking.beats(@extreme, a.winner, b.winner))
}

// A winner that no piece's winner beats outranks everything that's left.
proof fn first_piece_wins<T: Owned>(listing: Listing<T>, first: Piece) {
  spec array = listing.array

  require listing.is_sound(), first.end <= array.size()
  require every piece in listing.pieces.items() {
    not array.ranking.beats(listing.extreme, piece.winner, first.winner)
  }

  tested claim every position: Int {
    listing.pending(position) == 0
      or position == first.winner
      or array.outranks(listing.extreme, first.winner, position)
  }
}
