// Compares an array's items, for its core and for the index.
part of range_extremes

// The items, with all that's needed to rank any two of them.
//
// Only the present items are ranked. So to this, a Core and a Listing, a *position* counts those
// alone, and the layout says where that item is in `items`.
//
// The index always gives a tie to the later of two items. So it numbers them by *slots*, which are
// their positions if ties go to the rightmost, and otherwise count from the other end.
type Ranking<T: Owned, L: Layout> {
  items: List<T>,
  layout: L,
  comparison: Comparison<T>,
  ties: Ties,
} where layout.fits(items.size)

fn Ranking.index(self) -> Winners {
  claim never panics
  claim result.size == @size() and result.has_reaches(@order())
  claim result.is_right(@order()) or not @order().is_proper()

  // Each side has code of its own, so that the build's inner loop doesn't ask about ties.
  size = @size()
  last = size - 1
  match @ties {
    :leftmost => Winners(size, (a, b) => @is_less(last - a, last - b), slot => @prefetch(slot))
    :rightmost => Winners(size, (a, b) => @is_less(a, b), slot => @prefetch(slot))
  }
}

// For the type's claim. To a proof, this is none if building doesn't return, so a program needn't
// show that its comparison does.
fn Ranking.finished_index(self) -> Winners? { @index() }

inline fn Ranking.size(self) -> Size { @layout.count(@items.size) }

inline fn Ranking.prefetch_item(self, position: Size) {
  @items.prefetch(@layout.position(position))
}

// Turns a position into its slot, or a slot into its position.
inline fn Ranking.mirror(self, at: Size) -> Size {
  if @ties is :leftmost { @size() - 1 - at } else { at }
}

// The same for a range.
inline fn Ranking.mirror_range(self, start: Size, end: Size) -> Span {
  if @ties is :leftmost {
    Span { start: @size() - end, end: @size() - start }
  } else {
    Span { start, end }
  }
}

// This and `prefetch` take slots, for the index.
inline fn Ranking.is_less_at(self, a: Size, b: Size) -> Bool {
  @is_better(:min, @mirror(a), @mirror(b))
}

inline fn Ranking.prefetch(self, slot: Size) { @prefetch_item(@mirror(slot)) }

// Whether the item at a is strictly nearer to the extreme than the item at b.
fn Ranking.is_better(self, extreme: Extreme, a: Size, b: Size) -> Bool {
  claim before Comparison<T>.is_less(_, x, y) { @is_present(x) and @is_present(y) }

  match extreme {
    :min => @comparison.is_less(@items[@layout.position(a)], @items[@layout.position(b)])
    :max => @comparison.is_less(@items[@layout.position(b)], @items[@layout.position(a)])
  }
}

// The same for a minimum, in the build's inner loop.
inline fn Ranking.is_less(self, a: Int, b: Int) -> Bool {
  claim before Comparison<T>.is_less(_, x, y) { @is_present(x) and @is_present(y) }

  @comparison.is_less(@items[@layout.position(a)], @items[@layout.position(b)])
}

// Whether position a would win a tie against position b.
inline fn Ranking.favors(self, a: Size, b: Size) -> Bool {
  if @ties is :rightmost { a > b } else { a < b }
}
