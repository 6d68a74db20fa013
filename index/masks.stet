// Bit masks that describe the order within a block, so that the winner of any range inside one
// block is found without a comparison.
//
// Each position has a mask, with a bit for each position of its block up to itself. A bit is set if
// nothing up to the mask's own position has overtaken that one. So the winner of a range is the
// first such survivor from the range's start on, in the mask of the range's last position.

pub const block_size = 32

// Returns the mask of each position. `overtakes(earlier, later)` says whether the later of two
// positions wins. It's called fewer than twice for each position.
pub fn build(size: Size, overtakes: fn(Size, Size) -> Bool) -> List<u32> {
  var masks = List<u32>(), survivors: u32 = 0
  masks.reserve(size)
  for position in 0..size {
    offset = position % block_size
    if offset == 0 { survivors = 0 }

    // Each survivor beats all the later ones, so those that are overtaken are the last few.
    while survivors != 0 {
      last = 31 - survivors.leading_zeros()
      if not overtakes(position - offset + last, position) { break }
      survivors ^= u32(1) << last
    }

    survivors |= u32(1) << offset
    masks.push(survivors)
  }

  masks
}

// Returns the winner of first..=last, which are in one block.
pub fn winner(masks: [u32], first: Size, last: Size) -> Size {
  require first <= last < masks.size, first / block_size == last / block_size

  first + (masks[last] >> (first % block_size)).trailing_zeros()
}
