// Facts about the order of positions, which the proofs of `new` and of a listing rest on.
part of range_extremes

// Settling ties by position turns a proper comparison into an order with no ties at all.
proof fn ranking_is_consistent<T: Owned>(ranking: Ranking<T>, extreme: Extreme) {
  require is_strict_weak_order(ranking.items, (a, b) => ranking.is_less(a, b))
  claim is_consistent(ranking.items.size, (a, b) => ranking.overtakes(extreme, a, b))
  prove every c in 0..ranking.items.size {
    every b in 0..c {
      every a in 0..b {
        if ranking.overtakes(extreme, a, b) == ranking.overtakes(extreme, b, c) {
          ranking.overtakes(extreme, a, c) == ranking.overtakes(extreme, a, b)
        }
      }
    }
  }
}

// So the heap has the proper comparison that it needs.
proof fn pieces_are_ordered<T: Owned>(array: RangeExtremes<T>, extreme: Extreme, pieces: [Piece]) {
  require array.is_sound(), every piece in pieces { piece.end <= array.size() }
  claim is_strict_weak_order(pieces, (a, b) => array.ranking.beats(extreme, a.winner, b.winner))
}

// A winner that no piece's winner beats outranks everything that's left.
proof fn first_piece_wins<T: Owned>(listing: Listing<T>, first: Piece) {
  spec array = listing.array

  require listing.is_sound(), first.end <= array.size()
  require every piece in listing.pieces.items() {
    not array.ranking.beats(listing.extreme, piece.winner, first.winner)
  }

  claim every position: Int {
    listing.pending(position) == 0
      or position == first.winner
      or array.outranks(listing.extreme, first.winner, position)
  }

  prove every piece in listing.pieces.items() {
    piece.winner == first.winner or array.outranks(listing.extreme, first.winner, piece.winner)
  }

  prove every piece in listing.pieces.items() {
    every position in piece.start..piece.end {
      position == first.winner or array.outranks(listing.extreme, first.winner, position)
    }
  }
}
