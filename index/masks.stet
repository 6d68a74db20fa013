// Bit masks that describe the order within a block, so that the winner of any range inside one
// block is found without a comparison.
//
// Each position has a mask, with a bit for each position of its block up to itself. A bit is set if
// nothing up to the mask's own position has overtaken that one. So the winner of a range is the
// first such survivor from the range's start on, in the mask of the range's last position.
part mask_lemmas

import ./order { is_consistent, wins }

pub const block_size = 32

// Returns the mask of each position. `overtakes(earlier, later)` says whether the later of two
// positions wins. It's called fewer than twice for each position.
pub fn build(size: Size, overtakes: fn(Size, Size) -> Bool) -> List<u32> {
  claim result.size == size and is_well_formed(result)
  claim if is_consistent(size, overtakes) { is_right(result, overtakes) }

  var masks = List<u32>(), survivors: u32 = 0
  masks.reserve(size)
  for position in 0..size {
    invariant masks.size == position and is_well_formed(masks)
    invariant if position > 0 { survivors == masks[position - 1] }
    invariant if is_consistent(size, overtakes) { is_right(masks, overtakes) }

    offset = position % block_size
    survivors = if offset == 0 {
      1
    } else {
      next_mask(survivors, position - offset, offset, overtakes)
    }

    masks.push(survivors)
  }

  masks
}

// Returns the mask of the position base + offset, given the mask of the one before it.
fn next_mask(previous: u32, base: Size, offset: Int, overtakes: fn(Size, Size) -> Bool) -> u32 {
  spec was_right = is_consistent(base + offset + 1, overtakes)
    and has_winners(previous, base, offset - 1, overtakes)

  proved require 1 <= offset < block_size
    and base + offset < 1 << 56
    and (previous >> (offset - 1)) == 1
  claim (result >> offset) == 1
  claim if was_right { has_winners(result, base, offset, overtakes) }

  // Each survivor beats all the later ones, so those that are overtaken are the last few.
  var survivors = previous
  proof every_range_has_a_survivor(previous, offset - 1)
  while survivors != 0 {
    invariant (survivors >> offset) == 0
    invariant every first in 0..offset {
      if (survivors >> first) != 0 {
        first_survivor(survivors, first) == first_survivor(previous, first)
      } else {
        overtakes(base + first_survivor(previous, first), base + offset)
      }
    }

    decreases survivors

    last = 31 - survivors.leading_zeros()
    if not overtakes(base + last, base + offset) { break }
    proof dropping_the_last(survivors, last)
    survivors ^= u32(1) << last
  }

  proof adding_a_last(survivors, offset)
  prove if was_right {
    every first in 0..offset {
      (survivors >> first) == 0
        or not overtakes(base + first_survivor(previous, first), base + offset)
    }
  }

  survivors | (u32(1) << offset)
}

// Returns the winner of first..=last, which are in one block.
pub fn winner(masks: [u32], first: Size, last: Size) -> Size {
  require first <= last < masks.size, first / block_size == last / block_size
  claim result == first - first % block_size + first_survivor(masks[last], first % block_size)
  claim if is_well_formed(masks) { first <= result <= last }

  first + (masks[last] >> (first % block_size)).trailing_zeros()
}

// The claims above are written in terms of these definitions, which are never compiled.

// Whether each mask's highest bit is that of its own position. That holds for any comparison.
pub spec fn is_well_formed(masks: [u32]) -> Bool {
  every position, mask in masks { (mask >> (position % block_size)) == 1 }
}

// Whether the masks give the winner of every range that's inside one block.
pub spec fn is_right(masks: [u32], overtakes: fn(Size, Size) -> Bool) -> Bool {
  every position, mask in masks {
    has_winners(mask, position - position % block_size, position % block_size, overtakes)
  }
}

// Whether a mask gives the winner of every range in its block that ends at the offset `last`.
spec fn has_winners(mask: u32, base: Int, last: Int, overtakes: fn(Size, Size) -> Bool) -> Bool {
  require 0 <= last < block_size

  every first in 0..=last {
    wins(base + first_survivor(mask, first), base + first, base + last + 1, overtakes)
  }
}

// The lowest bit that's set from `offset` on.
pub spec fn first_survivor(mask: u32, offset: Int) -> Int {
  require 0 <= offset < block_size

  offset + (mask >> offset).trailing_zeros()
}
