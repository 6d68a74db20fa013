// Compares an array's items, for its core and for the index. An item has three numbers:
//
// - Its *position* is where the user put it in `items`. The public calls take and return these.
// - Its *ordinal* counts only the present items. A Core and a Listing use these, and the layout
//   gives an ordinal's position. In an array without holes, the two are the same.
// - Its *slot* is what the index uses. That always gives a tie to the later slot. So a slot is the
//   ordinal if ties go to the rightmost, and otherwise counts from the other end.
part of range_extremes

// The items, with all that's needed to rank any two present ones.
type Ranking<T: Owned, L: Layout> {
  items: List<T>,
  layout: L,
  comparison: Comparison<T>,
  ties: Ties,
} where layout.fits(items.size)

fn Ranking.index(self) -> Winners {
  claim never panics
  claim result.size == @size() and result.has_reaches(@order())
  claim result.is_right(@order()) or not @order().is_proper()

  // Each side has code of its own, so that the build's inner loop doesn't ask about ties.
  size = @size()
  last = size - 1
  match @ties {
    :leftmost => Winners(
      size,
      (a, b) => @is_less_by_ordinal(last - a, last - b),
      slot => @prefetch_by_slot(slot),
    )
    :rightmost =>
      Winners(size, (a, b) => @is_less_by_ordinal(a, b), slot => @prefetch_by_slot(slot))
  }
}

// The number of present items.
inline fn Ranking.size(self) -> Size { @layout.count(@items.size) }

inline fn Ranking.prefetch_by_ordinal(self, ordinal: Size) {
  @items.prefetch(@layout.position(ordinal))
}

// Turns an ordinal into its slot, or a slot into its ordinal.
inline fn Ranking.mirror(self, at: Size) -> Size {
  if @ties is :leftmost { @size() - 1 - at } else { at }
}

// The same for a range.
inline fn Ranking.mirror_range(self, start: Size, end: Size) -> Span {
  if @ties is :leftmost {
    Span { start: @size() - end, end: @size() - start }
  } else {
    Span { start, end }
  }
}

inline fn Ranking.is_less_by_slot(self, a: Size, b: Size) -> Bool {
  @is_better_by_ordinal(:min, @mirror(a), @mirror(b))
}

inline fn Ranking.prefetch_by_slot(self, slot: Size) { @prefetch_by_ordinal(@mirror(slot)) }

// Whether the item at a is strictly nearer to the extreme than the item at b.
fn Ranking.is_better_by_ordinal(self, extreme: Extreme, a: Size, b: Size) -> Bool {
  claim before Comparison<T>.is_less(_, x, y) { @is_present(x) and @is_present(y) }

  match extreme {
    :min => @comparison.is_less(@items[@layout.position(a)], @items[@layout.position(b)])
    :max => @comparison.is_less(@items[@layout.position(b)], @items[@layout.position(a)])
  }
}

// The same for a minimum, in the build's inner loop.
inline fn Ranking.is_less_by_ordinal(self, a: Int, b: Int) -> Bool {
  claim before Comparison<T>.is_less(_, x, y) { @is_present(x) and @is_present(y) }

  @comparison.is_less(@items[@layout.position(a)], @items[@layout.position(b)])
}

// Whether ordinal a would win a tie against ordinal b.
inline fn Ranking.favors(self, a: Size, b: Size) -> Bool {
  if @ties is :rightmost { a > b } else { a < b }
}
