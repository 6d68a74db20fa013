// What makes an index right, and what follows from that. None of this is compiled.
part of winners

// Whether the masks have each item's reach. That holds for a faulty comparison too.
pub spec fn Winners.has_reaches(self) -> Bool {
  @order.size() == @size and describe(@blocks, @order)
}

// Whether the comparison is a proper one, and the whole index agrees with it.
pub spec fn Winners.is_right(self) -> Bool {
  @has_reaches()
    and @order.is_proper()
    and are_leaders(@leaders[0], @order, :min)
    and are_leaders(@leaders[1], @order, :max)
}

// Whether a query of first..=last can be relied on.
spec fn Winners.covers(self, first: Int, last: Int) -> Bool {
  @is_right() and 0 <= first <= last < @size
}

spec fn describe(blocks: [Masks], order: Order) -> Bool {
  every block, masks in blocks { masks.describes(order, block * block_size) }
}

spec fn are_leaders(leaders: Leaders, order: Order, extreme: Extreme) -> Bool {
  opaque
  leaders.follows(order, extreme) and every block in 0..leaders.size() {
    order.wins(extreme, leaders.leader(block), block * block_size, block_last(block, order.size()))
  }
}

// Whether there's a leader for each block, and it's one of the items.
spec fn fit(leaders: Leaders, size: Int) -> Bool {
  leaders.size() == block_count(size)
    and every block in 0..leaders.size() { leaders.leader(block) < size }
}

spec fn block_count(size: Int) -> Int { (size + block_size - 1) / block_size }

spec fn block_last(block: Int, size: Int) -> Int { min((block + 1) * block_size, size) - 1 }

spec fn are_near(first: Int, last: Int) -> Bool { last / block_size - first / block_size <= 1 }

// The leader of the best block of a run wins all of that run's items.
proof fn best_leader_wins(winners: Winners, extreme: Extreme, best: Int, head: Int, tail: Int) {
  spec (order, leaders) = (winners.order, winners.leaders[Int(extreme)])
  spec (first, last) = (head * block_size, block_last(tail, winners.size))

  require winners.is_right(), leaders.is_best(best, head, tail)

  claim order.wins(extreme, leaders.leader(best), first, last)

  best_prevails(leaders, order, extreme, best, head, tail)
  prove every other in first..last + 1 { order.prevails(extreme, leaders.leader(best), other) } by {
    prove order.prevails(extreme, leaders.leader(other / block_size), other)
  }
}

// A block's masks say which of its items survive to a position in that block or the next.
proof fn masks_tell(winners: Winners, extreme: Extreme, block: Int, last: Int) {
  spec base = block * block_size

  require winners.has_reaches(), 0 <= base <= last < winners.size, last <= base + masks.farthest

  claim every item in base..min(last, base + block_size) {
    (winners.order.reach(extreme, item) >= last)
      == (winners.blocks[block].recorded(extreme, item - base) >= last - base)
  }
}

// A range inside a block is won by the first item that the masks say survives to its end.
proof fn first_recorded_wins(
  block: Masks,
  order: Order,
  extreme: Extreme,
  base: Int,
  found: Int,
  first: Int,
  last: Int,
) {
  require order.is_proper(), block.describes(order, base)
  require 0 <= base <= first, last < min(base + block_size, order.size())
  require block.is_first_survivor(extreme, found - base, first - base, last - base)
  claim order.wins(extreme, found, first, last)

  orders.first_survivor_wins(order, extreme, found, first, last)
}

// For each block, whether its leader is a hit.
spec fn leader_hits(leaders: Leaders, hits: [Bool]) -> [Bool] {
  opaque

  claim result.size == leaders.size()
  claim every block, hit in result { hit == is_hit(hits, leaders.leader(block)) }

  range_list(0, leaders.size()).map(block => is_hit(hits, leaders.leader(block)))
}

// The hits of one block, by their offsets.
spec fn block_hits(hits: [Bool], block: Size) -> [Bool] {
  hits[min(block * block_size, hits.size)..min((block + 1) * block_size, hits.size)]
}

// A block has a hit only if its leader is one, and a run only if its best block's is.
proof fn leaders_guide(winners: Winners, extreme: Extreme, hits: [Bool]) {
  spec (order, leaders) = (winners.order, winners.leaders[Int(extreme)])
  spec by_block = leader_hits(leaders, hits)

  require winners.is_right(), hits.size == winners.size, order.is_threshold(extreme, hits)

  claim every position, hit in hits { not hit or is_hit(by_block, position / block_size) }

  claim every last in 0..leaders.size() {
    every first in 0..last + 1 {
      if leaders.best(first, last) returns best {
        is_hit(by_block, best) or has_no_hit(by_block, first, last + 1)
      }
    }
  } by {
    if leaders.best(first, last) returns best {
      best_prevails(leaders, order, extreme, best, first, last)
    }
  }
}

// A range inside a block has a hit only if its winner is one.
proof fn masks_guide(winners: Winners, extreme: Extreme, hits: [Bool], block: Size) {
  spec (base, own) = (block * block_size, block_hits(hits, block))

  require winners.is_right(), hits.size == winners.size, winners.order.is_threshold(extreme, hits)
  require block < winners.blocks.size

  claim every last in 0..own.size {
    every first in 0..last + 1 {
      if winners.blocks[block].winner(extreme, first, last) returns best {
        is_hit(own, best) or has_no_hit(own, first, last + 1)
      }
    }
  } by {
    if winners.blocks[block].winner(extreme, first, last) returns best {
      first_recorded_wins(
        winners.blocks[block],
        winners.order,
        extreme,
        base,
        base + best,
        base + first,
        base + last,
      )
    }
  }
}
