// The terms that the claims about an array with holes are written in. They speak of the positions
// that the user gave, and call none of the code that answers a query. None is compiled.
part of range_extremes

// Whether a position is in the array, and its item is present.
pub spec fn ExtremesWithHoles.has(self, position: Int) -> Bool { @holes().has(position) }

// Whether the answers can be relied on. The comparison has to be a proper one for the present
// items: it returns for any two of them, and is a strict weak order.
pub spec fn ExtremesWithHoles.is_sound(self) -> Bool {
  comparison = @core.ranking.comparison
  every a, first in @items() {
    every b, second in @items() {
      if @has(a) and @has(b) {
        comparison.is_less(first, second) returns _
          and (not comparison.says_less(first, second)
            or not comparison.says_less(second, first) and every c, third in @items() {
              not @has(c)
                or comparison.says_less(first, third)
                or comparison.says_less(third, second)
            })
      }
    }
  }
}

// Whether the items at a and b are both present, and the first is strictly smaller, or for :max,
// strictly larger.
spec fn ExtremesWithHoles.exceeds(self, extreme: Extreme, a: Int, b: Int) -> Bool {
  @has(a) and @has(b) and match extreme {
    :min => @core.ranking.comparison.is_less(@items()[a], @items()[b])
    :max => @core.ranking.comparison.is_less(@items()[b], @items()[a])
  }
}

// Whether a has the better of two present items, or is tied with b and on the side that wins ties.
spec fn ExtremesWithHoles.outranks(self, extreme: Extreme, a: Int, b: Int) -> Bool {
  is_favored = match @core.ranking.ties {
    :leftmost => a < b
    :rightmost => a > b
  }

  @exceeds(extreme, a, b) or is_favored and not @exceeds(extreme, b, a)
}

// Whether a full scan of the present items in start..end would find this position.
spec fn ExtremesWithHoles.is_best(
  self,
  extreme: Extreme,
  position: Int,
  start: Int,
  end: Int,
) -> Bool {
  start <= position < end and @has(position) and every other in start..end {
    other == position or not @has(other) or @outranks(extreme, position, other)
  }
}

// The same for a wrapped range.
spec fn ExtremesWithHoles.is_best_round(
  self,
  extreme: Extreme,
  position: Int,
  start: Int,
  length: Int,
) -> Bool {
  @meets(start, length, position) and every other in 0..@size() {
    if other != position and @meets(start, length, other) {
      @exceeds(extreme, position, other)
        or is_favored_from(@core.ranking.ties, @size(), start, position, other)
          and not @exceeds(extreme, other, position)
    }
  }
}

// Whether a position is in a wrapped range, and its item is present.
spec fn ExtremesWithHoles.meets(self, start: Int, length: Int, position: Int) -> Bool {
  is_met(@size(), start, length, position) and @has(position)
}

// Whether no present item in start..end is strictly better than the one at `position`.
spec fn ExtremesWithHoles.none_exceeds(
  self,
  extreme: Extreme,
  start: Int,
  end: Int,
  position: Int,
) -> Bool {
  every other in start..end { not @exceeds(extreme, other, position) }
}

// Whether a position is the best of a span, and of no range that reaches outside that span.
spec fn ExtremesWithHoles.is_widest(self, extreme: Extreme, position: Int, span: Span) -> Bool {
  @is_best(extreme, position, span.start, span.end)
    and (span.start == 0 or @stops(extreme, span.start - 1, position))
    and (span.end == @size() or @stops(extreme, span.end, position))
}

// Whether a rival is present, and the item at `position` doesn't win against it.
spec fn ExtremesWithHoles.stops(self, extreme: Extreme, rival: Int, position: Int) -> Bool {
  @has(rival) and not @outranks(extreme, position, rival)
}

// These three are as for a Listing.
pub spec fn ListingWithHoles.is_valid(self) -> Bool { @ordinals.is_valid() }

pub spec fn ListingWithHoles.is_sound(self) -> Bool { @ordinals.is_sound() }

pub spec fn ListingWithHoles.pending(self, position: Int) -> Int {
  if @holes().has(position) { @ordinals.pending(@holes().before(position)) } else { 0 }
}

spec fn ListingWithHoles.array(self) -> ExtremesWithHoles<T> {
  ExtremesWithHoles { core: @ordinals.array }
}

// Whether an item is one of those that are present. Without holes, there's nothing to rule out.
spec fn Ranking.is_present(self, item: T) -> Bool {
  not L.has_holes
    or any ordinal in 0..@size() { identical(@items[@layout.position(ordinal)], item) }
}

// A comparison that's proper for the present items is proper for the core, which has only those.
proof fn core_agrees<T: Owned>(array: ExtremesWithHoles<T>) {
  claim if array.is_sound() { array.core.is_sound() }

  holes.numbering_is_right(array.holes())
}

// A sound listing's comparison returns for its present items, and if one ordinal outranks another,
// so do their positions. Only this part of `next` needs the comparison, and it's only sure to prove
// for an importer's if it's taken by itself.
proof fn positions_outrank<T: Owned>(listing: ListingWithHoles<T>, ordinal: Size) {
  spec (array, extreme) = (listing.array(), listing.ordinals.extreme)
  spec found = listing.holes().positions[ordinal]

  require listing.is_sound(), ordinal < array.core.size()

  claim every a, first in array.items() {
    every b, second in array.items() {
      if array.has(a) and array.has(b) {
        array.core.ranking.comparison.is_less(first, second) returns _
      }
    }
  }

  claim every other: Int {
    if array.has(other) and array.core.outranks(extreme, ordinal, array.holes().before(other)) {
      array.outranks(extreme, found, other)
    }
  }

  // A listing's soundness is opaque, which hides that the array's comparison returns.
  unfold listing.ordinals.is_sound()
  prove array.core.is_sound()

  // Ordinals are in the same order as their positions.
  holes.numbering_is_right(array.holes())
}
