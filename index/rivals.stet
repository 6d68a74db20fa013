// Finds the nearest items that a given one doesn't beat. The masks have those that are close by,
// as most are. For the rest, a search finds the block by its leader, and then the item within it.
part of winners

// Returns the last position before `position` whose item is strictly better.
pub inline fn Winners.previous_better(
  self,
  extreme: Extreme,
  position: Size,
  is_less: fn(Size, Size) -> Bool,
) -> Size? {
  claim every order: Order {
    if @knows(order, position, is_less) and result is some(found) {
      found < position and order.is_better(extreme, found, position)
    }
  }

  claim every order: Order {
    if @knows(order, position, is_less) and @is_right(order) and always_returns(is_less, @size) {
      order.wins(extreme, position, (result else -1) + 1, position)
    }
  }

  block = position / block_size
  nearby = @last_survivor(extreme, position)
  spec start = if nearby is some(found) { found + 1 } else { max(block - 1, 0) * block_size }
  prove every order: Order {
    if @is_right(order) and position < @size { order.wins(extreme, position, start, position) }
  } by {
    if @is_right(order) and position < @size {
      orders.winner_extends(order, extreme, position, start, position, position)
    }
  }

  if nearby is some(found) {
    prove every order: Order {
      if @has_reaches(order) and position < @size { order.is_better(extreme, found, position) }
    } by {
      if @has_reaches(order) and position < @size {
        orders.last_survivor_is_better(order, extreme, found, position)
      }
    }

    return found
  }

  if block == 0 { return none }
  @last_match_before(extreme, block - 1, other => is_better(extreme, other, position, is_less))
}

// Returns the last item that survives to a position, from its block or the one before.
inline fn Winners.last_survivor(self, extreme: Extreme, position: Size) -> Size? {
  claim if result is some(found) { found < position }
  claim every order: Order {
    if @has_reaches(order) and position < @size {
      if result is some(found) {
        order.reach(extreme, found) >= position
          and order.none_reach(extreme, found + 1, position, position)
      } else {
        order.none_reach(
          extreme,
          max(position / block_size - 1, 0) * block_size,
          position,
          position,
        )
      }
    }
  } by {
    if @has_reaches(order) and position < @size {
      masks_tell(self, order, extreme, position / block_size, position)

      // The block before records who survives into this one.
      if position >= block_size {
        masks_tell(self, order, extreme, position / block_size - 1, position)
      }
    }
  }

  (block, offset) = (position / block_size, position % block_size)
  here = @blocks[block].survivors(extreme, offset)
  if bits.highest_below(here, offset) is some(found) { return block * block_size + found }
  if block == 0 { return none }

  before = @blocks[block - 1].survivors(extreme, block_size + offset)
  (block - 1) * block_size + try bits.highest_below(before, block_size)
}

// Returns the first position after `position` whose item is at least as good.
pub inline fn Winners.next_as_good(
  self,
  extreme: Extreme,
  position: Size,
  is_less: fn(Size, Size) -> Bool,
) -> Size? {
  claim every order: Order {
    if @knows(order, position, is_less) and result is some(found) { position < found < @size }
  }

  claim every order: Order {
    if @knows(order, position, is_less) and @is_right(order) and always_returns(is_less, @size) {
      order.wins(extreme, position, position, (result else @size) - 1)
        and order.prevails(extreme, result else position, position)
    }
  } by {
    if @knows(order, position, is_less) and @is_right(order) {
      orders.reach_follows_scores(order, extreme, position)
    }
  }

  if position + 1 == @size { return none }

  block = position / block_size
  reach = @blocks[block].reach(extreme, position % block_size)
  prove every order: Order {
    if @has_reaches(order) and position < @size {
      if reach < masks.farthest {
        block * block_size + reach == order.reach(extreme, position) < @size - 1
      } else {
        order.reach(extreme, position) >= min(block * block_size + masks.farthest, @size - 1)
      }
    }
  } by {
    if @has_reaches(order) and position < @size {
      unfold @blocks[block].describes(order, block * block_size)
    }
  }

  if reach < masks.farthest { return block * block_size + reach + 1 }

  prove every order: Order {
    if @is_right(order) and position < @size {
      order.wins(extreme, position, position, min((block + 2) * block_size, @size) - 1)
    }
  } by {
    if @is_right(order) and position < @size {
      orders.reach_follows_scores(order, extreme, position)
    }
  }

  found =
    @first_match_from(extreme, block + 2, other => not is_better(extreme, position, other, is_less))
  prove every order: Order {
    if @knows(order, position, is_less) and @is_right(order) and always_returns(is_less, @size) {
      every other in (block + 2) * block_size..(found else @size) {
        order.is_better(extreme, position, other)
      }
    }
  }

  prove every order: Order {
    if @knows(order, position, is_less) and found is some(rival) {
      not order.is_better(extreme, position, rival)
    }
  }

  found
}

// Returns the first position after `position` whose item is strictly better.
pub inline fn Winners.next_better(
  self,
  extreme: Extreme,
  position: Size,
  is_less: fn(Size, Size) -> Bool,
) -> Size? {
  claim every order: Order {
    if @knows(order, position, is_less) and result is some(found) {
      position < found < @size and order.is_better(extreme, found, position)
    }
  }

  claim every order: Order {
    if @knows(order, position, is_less) and @is_right(order) and always_returns(is_less, @size) {
      order.none_better(extreme, position, result else @size, position)
    }
  }

  rival = try @next_as_good(extreme, position, is_less)
  if is_better(extreme, rival, position, is_less) { return rival }
  found =
    @first_match_at_or_after(extreme, rival, other => is_better(extreme, other, position, is_less))

  // The prover doesn't find this step by itself for every comparison.
  prove every order: Order {
    if @knows(order, position, is_less) and @is_right(order) and always_returns(is_less, @size) {
      every other in rival..(found else @size) { not order.is_better(extreme, other, position) }
    }
  }

  found
}

// Returns the first match from a position on.
simd fn Winners.first_match_at_or_after(
  self,
  extreme: Extreme,
  start: Size,
  matches: fn(Size) -> Bool,
) -> Size? {
  spec is_valid = start < @size
  spec is_exact = is_valid and @guides(extreme, matches)

  claim if is_valid and result is some(found) { start <= found < @size and is_hit(matches, found) }
  claim if is_exact { has_no_hit(matches, start, result else @size) }

  block = start / block_size
  best = @winner_in_block(extreme, start, min((block + 1) * block_size, @size) - 1)
  if matches(best) { return @first_match_in_block(extreme, start, best, matches) }

  @first_match_from(extreme, block + 1, matches)
}

// Returns the first match from the start of a block on.
simd fn Winners.first_match_from(
  self,
  extreme: Extreme,
  start_block: Size,
  matches: fn(Size) -> Bool,
) -> Size? {
  spec is_exact = @guides(extreme, matches)

  claim if result is some(found) {
    start_block * block_size <= found < @size and is_hit(matches, found)
  }

  claim if is_exact {
    has_no_hit(matches, start_block * block_size, result else @size)
  }

  leaders = @leaders[Int(extreme)]
  proof if is_exact { leaders_guide(self, extreme, matches) }
  prove if is_exact {
    every block in 0..@blocks.size {
      is_hit(other => matches(leaders.position(other)), block)
        == is_hit(matches, leaders.leader(block))
    }
  }

  block = try search.first_match(
    start_block,
    @blocks.size,
    (low, high) => leaders.best(low, high),
    other => matches(leaders.position(other)),
  )

  @first_match_in_block(extreme, block * block_size, leaders.position(block), matches)
}

// Returns the first match in start..=known, which is in one block, where `known` is one.
inline fn Winners.first_match_in_block(
  self,
  extreme: Extreme,
  start: Size,
  known: Size,
  matches: fn(Size) -> Bool,
) -> Size {
  spec is_valid =
    is_hit(matches, known) and start <= known < @size and start / block_size == known / block_size
  spec is_exact = is_valid and @guides(extreme, matches)

  claim if is_valid { start <= result <= known and is_hit(matches, result) }
  claim if is_exact { has_no_hit(matches, start, result) }

  block = start / block_size
  base = block * block_size
  proof if is_exact { masks_guide(self, extreme, matches, block) }
  search.first_match_up_to(
    start,
    known,
    (low, high) => base + @blocks[block].winner(extreme, low - base, high - base),
    matches,
  )
}

// Returns the last match before the start of a block.
simd fn Winners.last_match_before(
  self,
  extreme: Extreme,
  end_block: Size,
  matches: fn(Size) -> Bool,
) -> Size? {
  spec is_valid = end_block < @blocks.size
  spec is_exact = is_valid and @guides(extreme, matches)

  claim if is_valid and result is some(found) {
    found < end_block * block_size and is_hit(matches, found)
  }

  claim if is_exact {
    has_no_hit(matches, (result else -1) + 1, end_block * block_size)
  }

  leaders = @leaders[Int(extreme)]
  proof if is_exact { leaders_guide(self, extreme, matches) }
  block = try search.last_match(
    end_block,
    (low, high) => leaders.best(low, high),
    other => matches(leaders.position(other)),
  )

  base = block * block_size
  proof if is_exact { masks_guide(self, extreme, matches, block) }
  search.last_match_from(
    leaders.position(block),
    base + block_size - 1,
    (low, high) => base + @blocks[block].winner(extreme, low - base, high - base),
    matches,
  )
}
