// What makes an index right, and what follows from that. None of this is compiled.
part of winners

// Whether the masks have each item's reach. That holds for a faulty comparison too.
pub spec fn Winners.has_reaches(self, order: Order) -> Bool {
  order.size() == @size and describe(@blocks, order)
}

// Whether the comparison is a proper one, and the whole index agrees with it.
pub spec fn Winners.is_right(self, order: Order) -> Bool {
  @has_reaches(order)
    and order.is_proper()
    and (every leaders in @leaders { leaders.is_valid() })
    and are_leaders(@leaders[0], order, :min)
    and are_leaders(@leaders[1], order, :max)
}

// Whether a query of first..=last can be relied on.
spec fn Winners.covers(self, order: Order, first: Int, last: Int) -> Bool {
  @is_right(order) and 0 <= first <= last < @size
}

// Whether the index was built with this comparison, and has this slot.
spec fn Winners.knows(self, order: Order, slot: Int, is_less: fn(Size, Size) -> Bool) -> Bool {
  @has_reaches(order) and order.is_of(is_less) and slot < @size
}

// Whether the comparison has an answer for every two slots, and doesn't panic or run forever.
spec fn always_returns(is_less: fn(Size, Size) -> Bool, size: Size) -> Bool {
  every a in 0..size {
    every b in 0..size { has_answer(is_less, a, b) }
  }
}

// The same for one pair. returning.stet explains `not (if … returns …)`.
spec fn has_answer(is_less: fn(Size, Size) -> Bool, a: Size, b: Size) -> Bool {
  not (if if_returns(() => is_less(a, b)) returns some(_) { false })
}

spec fn describe(blocks: [Masks], order: Order) -> Bool {
  every block, masks in blocks { masks.describes(order, block * block_size) }
}

// Whether these are the places of the blocks' winners.
spec fn are_winners(offsets: [Place], order: Order, extreme: Extreme) -> Bool {
  every block, offset in offsets {
    order.wins(
      extreme,
      block * block_size + offset,
      block * block_size,
      block_last(block, order.size()),
    )
  }
}

spec fn are_leaders(leaders: Leaders, order: Order, extreme: Extreme) -> Bool {
  opaque
  leaders.follows(order, extreme) and every block in 0..leaders.size() {
    order.wins(extreme, leaders.leader(block), block * block_size, block_last(block, order.size()))
  }
}

spec fn block_last(block: Int, size: Int) -> Int { min((block + 1) * block_size, size) - 1 }

spec fn are_near(first: Int, last: Int) -> Bool { last / block_size - first / block_size <= 1 }

// The leader of the best block of a run wins all of that run's items.
proof fn best_leader_wins(winners: Winners, extreme: Extreme, best: Int, head: Int, tail: Int) {
  spec leaders = winners.leaders[Int(extreme)]
  spec (first, last) = (head * block_size, block_last(tail, winners.size))

  claim every order: Order {
    if winners.is_right(order) and leaders.is_best(best, head, tail) {
      order.wins(extreme, leaders.leader(best), first, last)
    }
  } by {
    if winners.is_right(order) and leaders.is_best(best, head, tail) {
      best_prevails(leaders, order, extreme, best, head, tail)
      prove every other in first..last + 1 {
        order.prevails(extreme, leaders.leader(best), other)
      } by {
        prove order.prevails(extreme, leaders.leader(other / block_size), other)
      }
    }
  }
}

// A block's masks say which of its items survive to a slot in that block or the next.
proof fn masks_tell(winners: Winners, order: Order, extreme: Extreme, block: Int, last: Int) {
  spec base = block * block_size

  require winners.has_reaches(order),
    0 <= base <= last < winners.size,
    last <= base + masks.farthest

  claim every item in base..min(last, base + block_size) {
    (order.reach(extreme, item) >= last)
      == (winners.blocks[block].recorded(extreme, item - base) >= last - base)
  }
}

// A range inside a block is won by the first item that the masks say survives to its end.
proof fn first_recorded_wins(
  block: Masks,
  order: Order,
  extreme: Extreme,
  base: Int,
  found: Int,
  first: Int,
  last: Int,
) {
  require order.is_proper(), block.describes(order, base)
  require 0 <= base <= first, last < min(base + block_size, order.size())
  require block.is_first_survivor(extreme, found - base, first - base, last - base)
  claim order.wins(extreme, found, first, last)

  orders.first_survivor_wins(order, extreme, found, first, last)
}

// Whether the index is right, and an item that's as good as a hit is always a hit too.
spec fn Winners.guides(self, extreme: Extreme, matches: fn(Size) -> Bool) -> Bool {
  any order: Order { @is_right(order) and order.is_threshold(extreme, matches) }
}

// A block has a hit only if its leader is one, and a run only if its best block's is.
proof fn leaders_guide(winners: Winners, extreme: Extreme, matches: fn(Size) -> Bool) {
  spec leaders = winners.leaders[Int(extreme)]

  require winners.guides(extreme, matches)

  claim every slot in 0..winners.size {
    not is_hit(matches, slot) or is_hit(matches, leaders.leader(slot / block_size))
  }

  claim every best in 0..leaders.size() {
    every last in best..leaders.size() {
      every first in 0..best + 1 {
        if leaders.is_best(best, first, last) {
          is_hit(matches, leaders.leader(best))
            or every block in first..last + 1 { not is_hit(matches, leaders.leader(block)) }
        }
      }
    }
  } by {
    prove every order: Order {
      if winners.is_right(order) and leaders.is_best(best, first, last) {
        every block in first..last + 1 {
          order.prevails(extreme, leaders.leader(best), leaders.leader(block))
        }
      }
    } by {
      if winners.is_right(order) and leaders.is_best(best, first, last) {
        best_prevails(leaders, order, extreme, best, first, last)
      }
    }
  }
}

// A range inside a block has a hit only if its winner is one.
proof fn masks_guide(winners: Winners, extreme: Extreme, matches: fn(Size) -> Bool, block: Size) {
  spec base = block * block_size

  require winners.guides(extreme, matches), block < winners.blocks.size

  claim every last in base..min(base + block_size, winners.size) {
    every first in base..last + 1 {
      is_hit(matches, base + winners.blocks[block].winner(extreme, first - base, last - base))
        or has_no_hit(matches, first, last + 1)
    }
  } by {
    best = base + winners.blocks[block].winner(extreme, first - base, last - base)
    prove every order: Order {
      if winners.is_right(order) { order.wins(extreme, best, first, last) }
    } by {
      if winners.is_right(order) {
        first_recorded_wins(winners.blocks[block], order, extreme, base, best, first, last)
      }
    }
  }
}
