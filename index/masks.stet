// Bit masks that describe the order within a block, so that the winner of any range inside a block,
// or inside two neighboring ones, is found without a comparison.
//
// An item *survives* until a later one is as good as it is. So the winner of a range is its first
// item that survives to the range's last position, and a tie goes to the later item.
//
// An item outlives its neighbor as a minimum only if that's larger, and as a maximum only if that's
// smaller. So one record of how far it survives serves both extremes, and a block's masks fit in
// one cache line. That matters more than the count of instructions, since a query of a large array
// spends most of its time waiting for memory.
import masks { bitmask_x64 }

pub const block_size = 64

// `fill` counts positions in 16 bits, so it's given no more than this many blocks at a time.
pub const chunk_blocks = 256

pub type Extreme = min | max

// A position that's counted from the start of a block, and is in that block.
pub type Offset = Int where 0 <= it < block_size

// The same for one that may also be in the next block.
pub type Reach = Int where 0 <= it <= farthest

// An item that survives even further is recorded as surviving to here.
pub const farthest = 2 * block_size - 1

// Each mask has a bit for each item of a block.
pub type Masks {
  // The items that are smaller than the next one.
  rises: u64,
  // The binary digits of the last Reach that each item survives to, lowest first.
  digits: [u64; 7],
}

pub fn Masks.new() -> Masks { Masks { rises: 0, digits: [0; 7] } }

// Returns the items that survive to `last`, though perhaps not the one that's at `last` itself.
pub inline fn Masks.survivors(self, extreme: Extreme, last: Reach) -> u64 {
  // This compares all 64 numbers with `last` at once. A higher digit overrules the lower ones.
  var at_least = @digits[0] | if (last & 1) == 0 { ~u64(0) } else { 0 }
  for digit in 1..7 {
    (both, either) = (at_least & @digits[digit], at_least | @digits[digit])
    at_least = if (last & (1 << digit)) != 0 { both } else { either }
  }

  at_least & if extreme is :min { @rises } else { ~@rises }
}

// Returns the winner of first..=last.
pub inline fn Masks.winner(self, extreme: Extreme, first: Offset, last: Offset) -> Int {
  claim if first <= last { first <= result <= last }

  first + ((@survivors(extreme, last) | (u64(1) << last)) >> first).trailing_zeros()
}

// Returns the last position that an item survives to.
pub inline fn Masks.reach(self, extreme: Extreme, offset: Offset) -> Reach {
  var recorded = 0
  for digit in 0..7 { recorded |= Int((@digits[digit] >> offset) & 1) << digit }
  is_rise = ((@rises >> offset) & 1) != 0
  if is_rise == (extreme is :min) { recorded } else { offset }
}

// Fills in the masks of the blocks from the position `start` on, in an array of `size` items.
pub simd fn fill(edit blocks: [Masks], start: Size, size: Size, is_less: fn(Size, Size) -> Bool) {
  require blocks.size <= chunk_blocks, start < size

  // How far the last block's items survive depends on the block after it.
  var codes = List.filled((blocks.size + 1) * block_size, u8(farthest))
  encode(edit codes[..min(codes.size, size - start)], (a, b) => is_less(start + a, start + b))
  for block, edit masks in blocks {
    own = codes.chunk(block, block_size)
    masks.rises = bitmask_x64(offset => own[offset] >= rise_bit)
    for digit in 0..7 {
      masks.digits[digit] = bitmask_x64(offset => (own[offset] & (u8(1) << digit)) != 0)
    }
  }
}

const rise_bit: u8 = 128

// Gives each item a byte with its bit of each mask. The bytes start out as `farthest`.
inline fn encode(edit codes: [u8], is_less: fn(Size, Size) -> Bool) {
  // Two stacks hold the items that still survive, as minimums and as maximums.
  var lows = List.filled(codes.size, u16(0)), low_count = 0
  var highs = List.filled(codes.size, u16(0)), high_count = 0
  for next in 1..codes.size {
    last = next - 1
    if is_less(last, next) {
      codes[last] = rise_bit | farthest
      lows[low_count] = u16(last)
      low_count += 1
    } else {
      while low_count > 0 and not is_less(lows[low_count - 1], next) {
        low_count -= 1
        codes[lows[low_count]] = rise_bit | reach_code(lows[low_count], last)
      }

      if is_less(next, last) {
        highs[high_count] = u16(last)
        high_count += 1
        continue
      }

      codes[last] = reach_code(last, last)
    }

    while high_count > 0 and not is_less(next, highs[high_count - 1]) {
      high_count -= 1
      codes[highs[high_count]] = reach_code(highs[high_count], last)
    }
  }
}

inline fn reach_code(item: Size, last: Size) -> u8 {
  u8(min(last - item.round_down(block_size), farthest))
}
