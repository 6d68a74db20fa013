// Finds the minimum or maximum of any range of positions with at most two comparisons, and usually
// with none. A tie goes to the later position.
//
// It knows nothing of the items. `is_less(a, b)` compares those at two positions, and all calls on
// one Winners must be given the same function.
part rivals

import parallel
import ./leaders { Leaders, Place }
import ./masks { Extreme, Masks, block_size, chunk_blocks, is_better }
import ./search

// Up to about this many blocks' masks stay in a processor's own cache, and are quick to read.
const cached_blocks = 1 << 15

// `leaders` has those for minimums, and then those for maximums.
pub type Winners { pub readonly size: Size, blocks: List<Masks>, leaders: [Leaders; 2] }

// `prefetch` is told of a position some time before it's compared.
pub fn Winners.new(
  size: Size,
  is_less: pure fn(Size, Size) -> Bool,
  prefetch: pure fn(Size),
) -> Winners {
  claim result.size == size

  var blocks = List.filled(size.ceil_div(block_size), Masks())
  blocks.parallel_chunks(chunk_blocks, (first, edit chunk) => {
    masks.fill(edit chunk, first * block_size, size, is_less)
  })

  // Threads cost more than they save on a small array.
  (lows, highs) = if blocks.size <= chunk_blocks {
    (lead(blocks, size, :min, is_less, prefetch), lead(blocks, size, :max, is_less, prefetch))
  } else {
    parallel.both_complete(
      () => lead(blocks, size, :min, is_less, prefetch),
      () => lead(blocks, size, :max, is_less, prefetch),
    )
  }

  Winners { size, blocks, leaders: [lows, highs] }
}

fn lead(
  blocks: [Masks],
  size: Size,
  extreme: Extreme,
  is_less: fn(Size, Size) -> Bool,
  prefetch: fn(Size),
) -> Leaders {
  offsets = List.filled_by(blocks.size, block => {
    Place(blocks[block].winner(extreme, 0, min(size - block * block_size, block_size) - 1))
  })

  Leaders(offsets, extreme, is_less, prefetch)
}

// Returns the winner of first..=last. Call it from a `simd fn`, or its scan will be slow.
pub inline fn Winners.winner(
  self,
  extreme: Extreme,
  first: Size,
  last: Size,
  is_less: fn(Size, Size) -> Bool,
) -> Size {
  claim if first <= last { first <= result <= last }

  // If the best of the blocks that cover the range is inside it, no mask has to be fetched.
  (head, tail) = (first / block_size, last / block_size)
  leaders = @leaders[Int(extreme)]
  if tail - head <= 1 {
    if @blocks.size > cached_blocks {
      found = leaders.position(leaders.better_of_two(head, tail))
      if is_within(found, first, last) { return found }
    }

    return @winner_nearby(extreme, first, last)
  }

  found = leaders.position(leaders.best(head, tail))
  if is_within(found, first, last) { found } else { @best_candidate(extreme, first, last, is_less) }
}

// This takes one branch where a chain of comparisons would take two.
inline fn is_within(position: Size, first: Size, last: Size) -> Bool {
  claim result == (first <= position <= last)

  ((position - first) | (last - position)) >= 0
}

simd fn Winners.best_candidate(
  self,
  extreme: Extreme,
  first: Size,
  last: Size,
  is_less: fn(Size, Size) -> Bool,
) -> Size {
  claim if first <= last { first <= result <= last }

  [early, middle, late] = @candidates(extreme, first, last)
  var best = middle
  if late != middle { best = @better(extreme, best, late, is_less) }
  if early != middle { best = @better(extreme, early, best, is_less) }
  best
}

// Returns the better of two candidates, which between them beat all that's in between. If they're
// close, as they always are in sorted items, the masks spare a wait for the items.
inline fn Winners.better(
  self,
  extreme: Extreme,
  earlier: Size,
  later: Size,
  is_less: fn(Size, Size) -> Bool,
) -> Size {
  claim if earlier <= later { earlier <= result <= later }

  if later / block_size - earlier / block_size <= 1 {
    return @winner_nearby(extreme, earlier, later)
  }

  if is_better(extreme, earlier, later, is_less) { earlier } else { later }
}

// Returns positions in first..=last, one of which is its winner, without a comparison. They're from
// its first block, its middle and its last block. An end that can't win repeats the middle's.
pub inline fn Winners.candidates(self, extreme: Extreme, first: Size, last: Size) -> [Size; 3] {
  claim if first <= last {
    every found in result { first <= found <= last }
  }

  (head, tail) = (first / block_size, last / block_size)
  if tail - head <= 1 { return [@winner_nearby(extreme, first, last); 3] }

  leaders = @leaders[Int(extreme)]
  middle = leaders.best(head + 1, tail - 1)
  var found = [leaders.position(middle); 3]
  if leaders.survives(head, tail - 1) {
    found[0] = @winner_in_block(extreme, first, (head + 1) * block_size - 1)
  }

  if not leaders.survives(middle, tail) {
    found[2] = @winner_in_block(extreme, tail * block_size, last)
  }

  found
}

// Starts to fetch the masks that a range will need if it ends near a position.
pub inline fn Winners.prefetch(self, position: Size) { @blocks.prefetch(position / block_size) }

// Returns the winner of a range that's in one block, or in two neighboring ones.
inline fn Winners.winner_nearby(self, extreme: Extreme, first: Size, last: Size) -> Size {
  claim if first <= last and last / block_size - first / block_size <= 1 { first <= result <= last }

  (head, tail) = (first / block_size, last / block_size)
  if head == tail { return @winner_in_block(extreme, first, last) }

  // Both are worked out, so that the processor needn't wait for the masks to know what comes next.
  survivors =
    @blocks[head].survivors(extreme, block_size + last % block_size) >> (first % block_size)
  in_head = first + survivors.trailing_zeros()
  in_tail = @winner_in_block(extreme, tail * block_size, last)
  if survivors != 0 { in_head } else { in_tail }
}

inline fn Winners.winner_in_block(self, extreme: Extreme, first: Size, last: Size) -> Size {
  claim if first <= last and first / block_size == last / block_size { first <= result <= last }

  block = first / block_size
  block * block_size + @blocks[block].winner(extreme, first % block_size, last % block_size)
}
