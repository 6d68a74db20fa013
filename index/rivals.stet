// Finds the nearest items that a given one doesn't beat. The masks have those that are close by,
// as most are. For the rest, a search finds the block by its leader, and then the item within it.
part of winners

// Returns the last position before `position` whose item is strictly better.
pub inline fn Winners.previous_better(
  self,
  extreme: Extreme,
  position: Size,
  is_less: fn(Size, Size) -> Bool,
) -> Size? {
  (block, offset) = (position / block_size, position % block_size)
  here = @blocks[block].survivors(extreme, offset) & ((u64(1) << offset) - 1)
  if here != 0 { return block * block_size + here.bit_width() - 1 }
  if block == 0 { return none }

  before = @blocks[block - 1].survivors(extreme, block_size + offset)
  if before != 0 { return (block - 1) * block_size + before.bit_width() - 1 }

  @last_match_before(extreme, block - 1, other => is_better(extreme, other, position, is_less))
}

// Returns the first position after `position` whose item is at least as good.
pub inline fn Winners.next_as_good(
  self,
  extreme: Extreme,
  position: Size,
  is_less: fn(Size, Size) -> Bool,
) -> Size? {
  if position + 1 == @size { return none }

  block = position / block_size
  reach = @blocks[block].reach(extreme, position % block_size)
  if reach < masks.farthest { return block * block_size + reach + 1 }

  @first_match_from(extreme, block + 2, other => not is_better(extreme, position, other, is_less))
}

// Returns the first position after `position` whose item is strictly better.
pub inline fn Winners.next_better(
  self,
  extreme: Extreme,
  position: Size,
  is_less: fn(Size, Size) -> Bool,
) -> Size? {
  rival = try @next_as_good(extreme, position, is_less)
  if is_better(extreme, rival, position, is_less) { return rival }
  @next_better_after_tie(extreme, position, rival, is_less)
}

simd fn Winners.next_better_after_tie(
  self,
  extreme: Extreme,
  position: Size,
  tie: Size,
  is_less: fn(Size, Size) -> Bool,
) -> Size? {
  block = tie / block_size
  base = block * block_size
  best = @blocks[block].winner(extreme, tie - base, min(@size - base, block_size) - 1)
  if is_better(extreme, base + best, position, is_less) {
    return base + search.first_match_up_to(
      tie - base,
      best,
      (low, high) => @blocks[block].winner(extreme, low, high),
      offset => is_better(extreme, base + offset, position, is_less),
    )
  }

  @first_match_from(extreme, block + 1, other => is_better(extreme, other, position, is_less))
}

// Returns the first match from the start of a block on.
simd fn Winners.first_match_from(
  self,
  extreme: Extreme,
  start_block: Size,
  matches: fn(Size) -> Bool,
) -> Size? {
  leaders = @leaders[Int(extreme)]
  block = try search.first_match(
    start_block,
    @blocks.size,
    (low, high) => leaders.best(low, high),
    other => matches(leaders.position(other)),
  )

  base = block * block_size
  base + search.first_match_up_to(
    0,
    leaders.position(block) - base,
    (low, high) => @blocks[block].winner(extreme, low, high),
    offset => matches(base + offset),
  )
}

// Returns the last match before the start of a block.
simd fn Winners.last_match_before(
  self,
  extreme: Extreme,
  end_block: Size,
  matches: fn(Size) -> Bool,
) -> Size? {
  leaders = @leaders[Int(extreme)]
  block = try search.last_match(
    end_block,
    (low, high) => leaders.best(low, high),
    other => matches(leaders.position(other)),
  )

  base = block * block_size
  base + search.last_match_from(
    leaders.position(block) - base,
    block_size - 1,
    (low, high) => @blocks[block].winner(extreme, low, high),
    offset => matches(base + offset),
  )
}
