// Finds the nearest items that a given one doesn't beat. The masks have those that are close by,
// as most are. For the rest, a search finds the block by its leader, and then the item within it.
part of winners

// Returns the last slot before `slot` whose item is strictly better.
pub inline fn Winners.previous_better(
  self,
  extreme: Extreme,
  slot: Size,
  is_less: fn(Size, Size) -> Bool,
) -> Size? {
  claim every order: Order {
    if @knows(order, slot, is_less) and result is some(found) {
      found < slot and order.is_better(extreme, found, slot)
    }
  }

  claim every order: Order {
    if @knows(order, slot, is_less) and @is_right(order) and always_returns(is_less, @size) {
      order.wins(extreme, slot, (result else -1) + 1, slot)
    }
  }

  block = slot / block_size
  nearby = @last_survivor(extreme, slot)
  spec start = if nearby is some(found) { found + 1 } else { max(block - 1, 0) * block_size }
  prove every order: Order {
    if @is_right(order) and slot < @size { order.wins(extreme, slot, start, slot) }
  } by {
    if @is_right(order) and slot < @size {
      orders.winner_extends(order, extreme, slot, start, slot, slot)
    }
  }

  if nearby is some(found) {
    prove every order: Order {
      if @has_reaches(order) and slot < @size { order.is_better(extreme, found, slot) }
    } by {
      if @has_reaches(order) and slot < @size {
        orders.last_survivor_is_better(order, extreme, found, slot)
      }
    }

    return found
  }

  if block == 0 { return none }
  @last_match_before(extreme, block - 1, other => is_better(extreme, other, slot, is_less))
}

// Returns the last item that survives to a slot, from its block or the one before.
inline fn Winners.last_survivor(self, extreme: Extreme, slot: Size) -> Size? {
  claim if result is some(found) { found < slot }
  claim every order: Order {
    if @has_reaches(order) and slot < @size {
      if result is some(found) {
        order.reach(extreme, found) >= slot and order.none_reach(extreme, found + 1, slot, slot)
      } else {
        order.none_reach(extreme, max(slot / block_size - 1, 0) * block_size, slot, slot)
      }
    }
  } by {
    if @has_reaches(order) and slot < @size {
      masks_tell(self, order, extreme, slot / block_size, slot)

      // The block before records who survives into this one.
      if slot >= block_size {
        masks_tell(self, order, extreme, slot / block_size - 1, slot)
      }
    }
  }

  (block, offset) = (slot / block_size, slot % block_size)
  here = @blocks[block].survivors(extreme, offset)
  if bits.highest_below(here, offset) is some(found) { return block * block_size + found }
  if block == 0 { return none }

  before = @blocks[block - 1].survivors(extreme, block_size + offset)
  (block - 1) * block_size + try bits.highest_below(before, block_size)
}

// Returns the first slot after `slot` whose item is at least as good.
pub inline fn Winners.next_as_good(
  self,
  extreme: Extreme,
  slot: Size,
  is_less: fn(Size, Size) -> Bool,
) -> Size? {
  claim every order: Order {
    if @knows(order, slot, is_less) and result is some(found) { slot < found < @size }
  }

  claim every order: Order {
    if @knows(order, slot, is_less) and @is_right(order) and always_returns(is_less, @size) {
      order.wins(extreme, slot, slot, (result else @size) - 1)
        and order.prevails(extreme, result else slot, slot)
    }
  } by {
    if @knows(order, slot, is_less) and @is_right(order) {
      orders.reach_follows_scores(order, extreme, slot)
    }
  }

  if slot + 1 == @size { return none }

  block = slot / block_size
  reach = @blocks[block].reach(extreme, slot % block_size)
  prove every order: Order {
    if @has_reaches(order) and slot < @size {
      if reach < masks.farthest {
        block * block_size + reach == order.reach(extreme, slot) < @size - 1
      } else {
        order.reach(extreme, slot) >= min(block * block_size + masks.farthest, @size - 1)
      }
    }
  } by {
    if @has_reaches(order) and slot < @size {
      unfold @blocks[block].describes(order, block * block_size)
    }
  }

  if reach < masks.farthest { return block * block_size + reach + 1 }

  prove every order: Order {
    if @is_right(order) and slot < @size {
      order.wins(extreme, slot, slot, min((block + 2) * block_size, @size) - 1)
    }
  } by {
    if @is_right(order) and slot < @size { orders.reach_follows_scores(order, extreme, slot) }
  }

  found =
    @first_match_from(extreme, block + 2, other => not is_better(extreme, slot, other, is_less))
  prove every order: Order {
    if @knows(order, slot, is_less) and @is_right(order) and always_returns(is_less, @size) {
      every other in (block + 2) * block_size..(found else @size) {
        order.is_better(extreme, slot, other)
      }
    }
  }

  prove every order: Order {
    if @knows(order, slot, is_less) and found is some(rival) {
      not order.is_better(extreme, slot, rival)
    }
  }

  found
}

// Returns the first slot after `slot` whose item is strictly better.
pub inline fn Winners.next_better(
  self,
  extreme: Extreme,
  slot: Size,
  is_less: fn(Size, Size) -> Bool,
) -> Size? {
  claim every order: Order {
    if @knows(order, slot, is_less) and result is some(found) {
      slot < found < @size and order.is_better(extreme, found, slot)
    }
  }

  claim every order: Order {
    if @knows(order, slot, is_less) and @is_right(order) and always_returns(is_less, @size) {
      order.none_better(extreme, slot, result else @size, slot)
    }
  }

  rival = try @next_as_good(extreme, slot, is_less)
  if is_better(extreme, rival, slot, is_less) { return rival }
  found =
    @first_match_at_or_after(extreme, rival, other => is_better(extreme, other, slot, is_less))

  // The prover doesn't find this step by itself for every comparison.
  prove every order: Order {
    if @knows(order, slot, is_less) and @is_right(order) and always_returns(is_less, @size) {
      every other in rival..(found else @size) { not order.is_better(extreme, other, slot) }
    }
  }

  found
}

// Returns the first match from a slot on.
simd fn Winners.first_match_at_or_after(
  self,
  extreme: Extreme,
  start: Size,
  matches: fn(Size) -> Bool,
) -> Size? {
  spec is_valid = start < @size
  spec is_exact = is_valid and @guides(extreme, matches)

  claim if is_valid and result is some(found) { start <= found < @size and is_hit(matches, found) }
  claim if is_exact { has_no_hit(matches, start, result else @size) }

  block = start / block_size
  best = @winner_in_block(extreme, start, min((block + 1) * block_size, @size) - 1)
  if matches(best) { return @first_match_in_block(extreme, start, best, matches) }

  @first_match_from(extreme, block + 1, matches)
}

// Returns the first match from the start of a block on.
simd fn Winners.first_match_from(
  self,
  extreme: Extreme,
  start_block: Size,
  matches: fn(Size) -> Bool,
) -> Size? {
  spec is_exact = @guides(extreme, matches)

  claim if result is some(found) {
    start_block * block_size <= found < @size and is_hit(matches, found)
  }

  claim if is_exact {
    has_no_hit(matches, start_block * block_size, result else @size)
  }

  leaders = @leaders[Int(extreme)]
  proof if is_exact { leaders_guide(self, extreme, matches) }
  prove if is_exact {
    every block in 0..@blocks.size {
      is_hit(other => matches(leaders.slot(other)), block) == is_hit(matches, leaders.leader(block))
    }
  }

  block = try search.first_match(
    start_block,
    @blocks.size,
    (low, high) => leaders.best(low, high),
    other => matches(leaders.slot(other)),
  )

  @first_match_in_block(extreme, block * block_size, leaders.slot(block), matches)
}

// Returns the first match in start..=known, which is in one block, where `known` is one.
inline fn Winners.first_match_in_block(
  self,
  extreme: Extreme,
  start: Size,
  known: Size,
  matches: fn(Size) -> Bool,
) -> Size {
  spec is_valid =
    is_hit(matches, known) and start <= known < @size and start / block_size == known / block_size
  spec is_exact = is_valid and @guides(extreme, matches)

  claim if is_valid { start <= result <= known and is_hit(matches, result) }
  claim if is_exact { has_no_hit(matches, start, result) }

  block = start / block_size
  base = block * block_size
  proof if is_exact { masks_guide(self, extreme, matches, block) }
  search.first_match_up_to(
    start,
    known,
    (low, high) => base + @blocks[block].winner(extreme, low - base, high - base),
    matches,
  )
}

// Returns the last match before the start of a block.
simd fn Winners.last_match_before(
  self,
  extreme: Extreme,
  end_block: Size,
  matches: fn(Size) -> Bool,
) -> Size? {
  spec is_valid = end_block < @blocks.size
  spec is_exact = is_valid and @guides(extreme, matches)

  claim if is_valid and result is some(found) {
    found < end_block * block_size and is_hit(matches, found)
  }

  claim if is_exact {
    has_no_hit(matches, (result else -1) + 1, end_block * block_size)
  }

  leaders = @leaders[Int(extreme)]
  proof if is_exact { leaders_guide(self, extreme, matches) }
  block = try search.last_match(
    end_block,
    (low, high) => leaders.best(low, high),
    other => matches(leaders.slot(other)),
  )

  base = block * block_size
  proof if is_exact { masks_guide(self, extreme, matches, block) }
  search.last_match_from(
    leaders.slot(block),
    base + block_size - 1,
    (low, high) => base + @blocks[block].winner(extreme, low - base, high - base),
    matches,
  )
}
