// Finds the minimum or maximum of any range of slots with at most two comparisons, and usually
// with none. A tie goes to the later slot.
//
// It knows the items only by their *slots*, which ranking.stet explains. `is_less(a, b)` compares
// those at two slots, and all calls on one Winners must be given the same function.
part rivals, winner_terms

import parallel
import ../returning { if_returns }
import ./bits
import ./leaders { Leaders, Place, best_prevails }
import ./masks { Extreme, Masks, block_size, chunk_blocks, is_better }
import ./orders { Order, order_of }
import ./search { has_no_hit, is_hit }

// Up to about this many blocks' masks stay in a processor's own cache, and are quick to read.
const cached_blocks = 1 << 15

pub type Winners {
  pub readonly size: Size,
  blocks: List<Masks>,
  // Those for minimums, and then those for maximums.
  leaders: [Leaders; 2],
} where blocks.size == size.ceil_div(block_size), leaders[0].fit(size), leaders[1].fit(size)

// `prefetch` is told of a slot some time before it's compared.
//
// Its guards depend on the closures. Unless it's inline, an importer's `claim never panics` doesn't
// follow those through `both_complete`.
pub inline fn Winners.new(
  size: Size,
  is_less: pure fn(Size, Size) -> Bool,
  prefetch: pure fn(Size),
) -> Winners {
  spec table = order_of(size, is_less)

  claim result.size == size
  claim every order: Order {
    if order.size() == size and order.is_of(is_less) {
      result.has_reaches(order) and (result.is_right(order) or not order.is_proper())
    }
  } by {
    if order.size() == size and order.is_of(is_less) { orders.is_the_table(order, size, is_less) }
  }

  var blocks = List.filled(size.ceil_div(block_size), Masks())
  blocks.parallel_chunks(chunk_blocks, (first, edit chunk) => {
    invariant every done in 0..min(first, blocks.size) {
      blocks[done].describes(table, done * block_size)
    }

    masks.fill(edit chunk, first * block_size, size, is_less)
  })

  // Threads cost more than they save on a small array.
  (lows, highs) = if blocks.size <= chunk_blocks {
    (lead(blocks, size, :min, is_less, prefetch), lead(blocks, size, :max, is_less, prefetch))
  } else {
    parallel.both_complete(
      () => lead(blocks, size, :min, is_less, prefetch),
      () => lead(blocks, size, :max, is_less, prefetch),
    )
  }

  Winners { size, blocks, leaders: [lows, highs] }
}

fn lead(
  blocks: [Masks],
  size: Size,
  extreme: Extreme,
  is_less: fn(Size, Size) -> Bool,
  prefetch: fn(Size),
) -> Leaders {
  spec order = order_of(size, is_less)

  require blocks.size == size.ceil_div(block_size)
  claim result.fit(size) and result.is_valid()
  claim if order.is_proper() and describe(blocks, order) { are_leaders(result, order, extreme) }

  Leaders(block_winners(blocks, size, extreme), extreme, size, is_less, prefetch)
}

// Returns where each block's winner is in that block.
fn block_winners(blocks: [Masks], size: Size, extreme: Extreme) -> List<Place> {
  require blocks.size == size.ceil_div(block_size)
  claim never panics
  claim result.size == blocks.size
    and every block, offset in result { block * block_size + offset < size }
  claim every order: Order {
    if order.size() == size and order.is_proper() and describe(blocks, order) {
      are_winners(result, order, extreme)
    }
  } by {
    if order.size() == size and order.is_proper() and describe(blocks, order) {
      prove every block, offset in result {
        order.wins(
          extreme,
          block * block_size + offset,
          block * block_size,
          block_last(block, size),
        )
      } by {
        (base, last) = (block * block_size, block_last(block, size))
        first_recorded_wins(blocks[block], order, extreme, base, base + offset, base, last)
      }
    }
  }

  List.filled_by(blocks.size, block => {
    Place(blocks[block].winner(extreme, 0, min(size - block * block_size, block_size) - 1))
  })
}

// Returns the winner of first..=last. Call it from a `simd fn`, or its scan will be slow.
pub inline fn Winners.winner(
  self,
  extreme: Extreme,
  first: Size,
  last: Size,
  is_less: fn(Size, Size) -> Bool,
) -> Size {
  claim if first <= last { first <= result <= last }
  claim every order: Order {
    if @covers(order, first, last) and order.is_of(is_less) {
      order.wins(extreme, result, first, last)
    }
  }

  // If the best of the blocks that cover the range is inside it, no mask has to be fetched.
  (head, tail) = (first / block_size, last / block_size)
  leaders = @leaders[Int(extreme)]
  if tail - head <= 1 {
    if @blocks.size > cached_blocks {
      best = leaders.better_of_two(head, tail)
      proof best_leader_wins(self, extreme, best, head, tail)
      found = leaders.slot(best)
      if is_within(found, first, last) { return found }
    }

    return @winner_nearby(extreme, first, last)
  }

  best = leaders.best(head, tail)
  proof best_leader_wins(self, extreme, best, head, tail)
  found = leaders.slot(best)
  if is_within(found, first, last) { found } else { @best_candidate(extreme, first, last, is_less) }
}

// This takes one branch where a chain of comparisons would take two.
inline fn is_within(slot: Size, first: Size, last: Size) -> Bool {
  claim result == (first <= slot <= last)

  ((slot - first) | (last - slot)) >= 0
}

simd fn Winners.best_candidate(
  self,
  extreme: Extreme,
  first: Size,
  last: Size,
  is_less: fn(Size, Size) -> Bool,
) -> Size {
  claim if first <= last { first <= result <= last }
  claim every order: Order {
    if @covers(order, first, last) and order.is_of(is_less) {
      order.wins(extreme, result, first, last)
    }
  }

  [early, middle, late] = @candidates(extreme, first, last)
  var best = middle
  if late != middle { best = @better(extreme, best, late, is_less) }
  if early != middle { best = @better(extreme, early, best, is_less) }
  best
}

// Like `winner`, with at most one comparison, for a range that reaches an end of the array.
//
// `winner` may have to compare all three `candidates`, but this can leave out the middle one. Say
// that the range starts at slot 0, so it has the whole of its first block. The leaders already know
// whether that block's winner beats the middle's. If it does, `early` is that winner, and if it
// doesn't, `early` repeats the middle's. Either way, `early` is as good as the middle. The same
// goes for `late`, if the range ends at the last slot.
pub inline fn Winners.winner_at_edge(
  self,
  extreme: Extreme,
  first: Size,
  last: Size,
  is_less: fn(Size, Size) -> Bool,
) -> Size {
  claim if first <= last { first <= result <= last }
  claim every order: Order {
    if @covers(order, first, last) and order.is_of(is_less) and (first == 0 or last == @size - 1) {
      order.wins(extreme, result, first, last)
    }
  }

  found = @candidates(extreme, first, last)
  [early, _, late] = found

  // This is why the middle one isn't needed. A proof only sometimes finds it by itself.
  prove every order: Order {
    if @covers(order, first, last) {
      (first > 0 or order.prevails(extreme, early, found[1]))
        and (last < @size - 1 or order.prevails(extreme, late, found[1]))
    }
  } by {
    unfold are_leaders(@leaders[Int(extreme)], order, extreme)
  }

  if early == late { early } else { @better(extreme, early, late, is_less) }
}

// Returns the better of two candidates, which between them beat all that's in between. If they're
// close, as they always are in sorted items, the masks spare a wait for the items.
inline fn Winners.better(
  self,
  extreme: Extreme,
  earlier: Size,
  later: Size,
  is_less: fn(Size, Size) -> Bool,
) -> Size {
  claim if earlier <= later { earlier <= result <= later }
  claim every order: Order {
    if @covers(order, earlier, later) and order.is_of(is_less) {
      order.prevails(extreme, result, earlier) and order.prevails(extreme, result, later)
    }
  }

  if later / block_size - earlier / block_size <= 1 {
    return @winner_nearby(extreme, earlier, later)
  }

  if is_better(extreme, earlier, later, is_less) { earlier } else { later }
}

// Returns slots in first..=last, one of which is its winner, without a comparison. They're from
// its first block, its middle and its last block. An end that can't win repeats the middle's.
pub inline fn Winners.candidates(self, extreme: Extreme, first: Size, last: Size) -> [Size; 3] {
  claim if first <= last {
    every found in result { first <= found <= last }
  }

  claim if first <= last { result[0] <= result[1] <= result[2] }
  claim every order: Order {
    if @covers(order, first, last) {
      every other in first..last + 1 {
        order.prevails(extreme, result[0], other)
          or order.prevails(extreme, result[1], other)
          or order.prevails(extreme, result[2], other)
      }
    }
  }

  (head, tail) = (first / block_size, last / block_size)
  if tail - head <= 1 { return [@winner_nearby(extreme, first, last); 3] }

  leaders = @leaders[Int(extreme)]
  middle = leaders.best(head + 1, tail - 1)

  // An end that's left out is one that the middle's best block would be the best of too.
  spec low = if leaders.last(head) >= tail - 1 { head + 1 } else { head }
  spec high = if leaders.last(middle) >= tail { tail } else { tail - 1 }
  proof best_leader_wins(self, extreme, middle, low, high)

  var found = [leaders.slot(middle); 3]
  if leaders.survives(head, tail - 1) {
    found[0] = @winner_in_block(extreme, first, (head + 1) * block_size - 1)
  }

  if not leaders.survives(middle, tail) {
    found[2] = @winner_in_block(extreme, tail * block_size, last)
  }

  found
}

// Starts to fetch the masks that a range will need if it ends near a slot.
pub inline fn Winners.prefetch(self, slot: Size) { @blocks.prefetch(slot / block_size) }

// Returns the winner of a range that's in one block, or in two neighboring ones.
inline fn Winners.winner_nearby(self, extreme: Extreme, first: Size, last: Size) -> Size {
  claim if first <= last and are_near(first, last) { first <= result <= last }
  claim every order: Order {
    if @covers(order, first, last) and are_near(first, last) {
      order.wins(extreme, result, first, last)
    }
  }

  (head, tail) = (first / block_size, last / block_size)
  if head == tail { return @winner_in_block(extreme, first, last) }

  // Both are worked out, so that the processor needn't wait for the masks to know what comes next.
  all_survivors = @blocks[head].survivors(extreme, block_size + last % block_size)
  proof bits.lowest_from(all_survivors, first % block_size)
  survivors = all_survivors >> (first % block_size)
  in_head = first + survivors.trailing_zeros()
  in_tail = @winner_in_block(extreme, tail * block_size, last)
  prove every order: Order {
    if @covers(order, first, last) and are_near(first, last) {
      order.wins(extreme, if survivors != 0 { in_head } else { in_tail }, first, last)
    }
  } by {
    if @covers(order, first, last) and are_near(first, last) {
      masks_tell(self, order, extreme, head, last)
      if survivors != 0 {
        orders.first_survivor_wins(order, extreme, in_head, first, last)
      } else {
        orders.winner_extends(order, extreme, in_tail, first, tail * block_size, last)
      }
    }
  }

  if survivors != 0 { in_head } else { in_tail }
}

inline fn Winners.winner_in_block(self, extreme: Extreme, first: Size, last: Size) -> Size {
  claim if first <= last and first / block_size == last / block_size { first <= result <= last }
  claim every order: Order {
    if @covers(order, first, last) and first / block_size == last / block_size {
      order.wins(extreme, result, first, last)
    }
  } by {
    if @covers(order, first, last) and first / block_size == last / block_size {
      block = first / block_size
      first_recorded_wins(@blocks[block], order, extreme, block * block_size, result, first, last)
    }
  }

  block = first / block_size
  block * block_size + @blocks[block].winner(extreme, first % block_size, last % block_size)
}
