// Bit masks that describe the order within a block, so that the winner of any range inside a block,
// or inside two neighboring ones, is found without a comparison.
//
// An item *survives* until a later one is as good as it is. So the winner of a range is its first
// item that survives to the range's last slot, and a tie goes to the later item.
//
// An item outlives its neighbor as a minimum only if that's larger, and as a maximum only if that's
// smaller. So one record of how far it survives serves both extremes, and a block's masks fit in
// one cache line. That matters more than the count of instructions, since a query of a large array
// spends most of its time waiting for memory.
part mask_lemmas

import masks { bitmask_x64 }
import ./bits
import ./orders { Order, order_of }

pub const block_size = 64

// `fill` counts slots in 16 bits, so it's given no more than this many blocks at a time.
pub const chunk_blocks = 256

pub type Extreme = min | max

// A slot that's counted from the start of a block, and is in that block.
pub type Offset = Int where 0 <= it < block_size

// The same for one that may also be in the next block.
pub type Reach = Int where 0 <= it <= farthest

// An item that survives even further is recorded as surviving to here.
pub const farthest = 2 * block_size - 1

// Each mask has a bit for each item of a block.
pub type Masks {
  // The items that are smaller than the next one.
  rises: u64,
  // The binary digits of the last Reach that each item survives to, lowest first.
  digits: [u64; 7],
}

pub fn Masks.new() -> Masks { Masks { rises: 0, digits: [0; 7] } }

// Returns the items that survive to `last`, though perhaps not the one that's at `last` itself.
pub inline fn Masks.survivors(self, extreme: Extreme, last: Reach) -> u64 {
  claim every offset in 0..block_size {
    offset >= last or has_bit(result, offset) == (@recorded(extreme, offset) >= last)
  }

  // This compares all 64 numbers with `last` at once. A higher digit overrules the lower ones.
  var at_least = @digits[0] | if (last & 1) == 0 { ~u64(0) } else { 0 }
  for digit in 1..7 {
    (both, either) = (at_least & @digits[digit], at_least | @digits[digit])
    at_least = if (last & (1 << digit)) != 0 { both } else { either }
  }

  at_least & if extreme is :min { @rises } else { ~@rises }
}

// Returns the winner of first..=last.
pub inline fn Masks.winner(self, extreme: Extreme, first: Offset, last: Offset) -> Int {
  claim if first <= last { first <= result <= last }
  claim if first <= last { @is_first_survivor(extreme, result, first, last) }

  survivors = @survivors(extreme, last)
  candidates = survivors | (u64(1) << last)
  prove every offset in 0..block_size {
    has_bit(candidates, offset) == (offset == last or has_bit(survivors, offset))
  }

  first + (candidates >> first).trailing_zeros()
}

// Returns the last slot that an item survives to.
pub inline fn Masks.reach(self, extreme: Extreme, offset: Offset) -> Reach {
  claim result == @recorded(extreme, offset)

  var recorded = 0
  for digit in 0..7 { recorded |= Int((@digits[digit] >> offset) & 1) << digit }
  is_rise = ((@rises >> offset) & 1) != 0
  if is_rise == (extreme is :min) { recorded } else { offset }
}

// Fills in the masks of the blocks from the slot `start` on, in an array of `size` items.
pub simd fn fill(edit blocks: [Masks], start: Size, size: Size, is_less: fn(Size, Size) -> Bool) {
  spec order = order_of(size, is_less)

  require blocks.size <= chunk_blocks, start < size
  claim every block, masks in blocks { masks.describes(order, start + block * block_size) }

  // How far the last block's items survive depends on the block after it.
  var codes = List.filled((blocks.size + 1) * block_size, u8(farthest))
  count = min(codes.size, size - start)
  encode(edit codes[..count], start, size, is_less)
  for block, edit masks in blocks {
    invariant every done in 0..block { blocks[done].describes(order, start + done * block_size) }

    masks = transpose(codes.chunk(block, block_size))
    proof codes_describe(masks, codes[..count], order, start, block * block_size)
  }
}

// Turns a byte for each item into a mask for each bit.
inline fn transpose(codes: [u8]) -> Masks {
  require codes.size == block_size
  claim every offset in 0..block_size { result.code(offset) == codes[offset] }

  var masks = Masks()
  masks.rises = bitmask_x64(offset => codes[offset] >= rise_bit)
  for digit in 0..7 {
    invariant every done in 0..digit {
      every offset in 0..block_size {
        has_bit(masks.digits[done], offset) == ((codes[offset] & (u8(1) << done)) != 0)
      }
    }

    masks.digits[digit] = bitmask_x64(offset => (codes[offset] & (u8(1) << digit)) != 0)
  }

  prove every offset in 0..block_size { masks.code(offset) == codes[offset] } by {
    bits_make_code(masks, offset, codes[offset])
  }

  masks
}

const rise_bit: u8 = 128

// Gives each item from `start` on a byte with its bit of each mask. The bytes start out as
// `farthest`.
inline fn encode(edit codes: [u8], start: Size, size: Size, is_less: fn(Size, Size) -> Bool) {
  spec order = order_of(size, is_less)
  spec is_exact = start + old codes.size <= size and every code in old codes { code == farthest }
  spec low = Sweep { order, extreme: :min, start }
  spec high = Sweep { order, extreme: :max, start }

  require 0 < codes.size <= (chunk_blocks + 1) * block_size
  claim if is_exact { low.has_codes(codes, codes.size - 1, codes.size - 1) }
  claim if is_exact { high.has_codes(codes, codes.size - 1, codes.size - 1) }

  // Two stacks hold the items that still survive, as minimums and as maximums.
  var lows = List.filled(codes.size, u16(0)), low_count = 0
  var highs = List.filled(codes.size, u16(0)), high_count = 0
  for next in 1..codes.size {
    invariant are_before(lows, low_count, next - 1) and are_before(highs, high_count, next - 1)
    invariant if is_exact {
      every at in next - 1..codes.size { codes[at] == farthest }
    }

    invariant if is_exact { low.is_stack(lows, low_count, next - 1) }
    invariant if is_exact { high.is_stack(highs, high_count, next - 1) }
    invariant if is_exact { low.has_codes(codes, next - 1, next - 1) }
    invariant if is_exact { high.has_codes(codes, next - 1, next - 1) }

    last = next - 1
    if is_less(start + last, start + next) {
      codes[last] = rise_bit | farthest
      prove if is_exact {
        low.has_codes(codes, last, last) and high.has_codes(codes, last, last)
      }

      proof if is_exact { survivor_stays(low, codes, last, next) }
      lows[low_count] = u16(last)
      low_count += 1
    } else {
      low_count = retire(edit codes, lows, low_count, :min, start, next, size, is_less)
      prove if is_exact { high.has_codes(codes, last, last) }
      if is_less(start + next, start + last) {
        proof if is_exact { survivor_stays(high, codes, last, next) }
        highs[high_count] = u16(last)
        high_count += 1
        continue
      }

      codes[last] = reach_code(last, last)
    }

    prove if is_exact { low.is_stack(lows, low_count, next) }
    prove if is_exact {
      low.has_codes(codes, next, next) and high.has_codes(codes, last, last)
    }

    high_count = retire(edit codes, highs, high_count, :max, start, next, size, is_less)
  }
}

// Takes the items that `next` is as good as off a stack, and records that they end just before it.
// Returns how many are left.
inline fn retire(
  edit codes: [u8],
  stack: [u16],
  height: Int,
  extreme: Extreme,
  start: Size,
  next: Size,
  _size: Size,
  is_less: fn(Size, Size) -> Bool,
) -> Int {
  spec sweep = Sweep { order: order_of(_size, is_less), extreme, start }
  spec is_valid = 0 < next < old codes.size and are_before(stack, height, next - 1)
  spec is_exact = is_valid
    and start + next < _size
    and sweep.is_stack(stack, height, next - 1)
    and sweep.has_codes(old codes, next - 1, next - 1)
    and not sweep.outlives(next - 1, next)
    and (not sweep.owns(next - 1) or (old codes)[next - 1] == sweep.code(next - 1, next - 1))

  claim if height >= 0 { 0 <= result <= height }
  claim if is_valid {
    every at in next - 1..codes.size { codes[at] == (old codes)[at] }
  }

  claim if is_exact {
    sweep.is_stack(stack, result, next) and sweep.has_codes(codes, next, next)
  }

  claim if is_exact {
    every at, code in codes { sweep.owns(at) or code == (old codes)[at] }
  }

  proof if is_exact { loser_ends(sweep, top(stack, height), next - 1, next) }
  var count = height
  while count > 0 and not is_better(extreme, start + stack[count - 1], start + next, is_less) {
    invariant if height >= 0 { 0 <= count <= height }
    invariant if is_valid {
      every at in next - 1..codes.size { codes[at] == (old codes)[at] }
    }

    invariant if is_exact { sweep.waits(top(stack, count), next, next) }
    invariant if is_exact { sweep.has_codes(codes, next - 1, top(stack, count)) }
    invariant if is_exact {
      every at, code in codes { sweep.owns(at) or code == (old codes)[at] }
    }

    count -= 1
    item = stack[count]
    proof if is_exact { loser_ends(sweep, top(stack, count), item, next) }
    codes[item] = reach_code(item, next - 1) + if extreme is :min { rise_bit } else { 0 }
  }

  proof if is_exact { survivor_stays(sweep, codes, top(stack, count), next) }
  count
}

inline fn reach_code(item: Size, last: Size) -> u8 {
  claim result == min(last - (item - item % block_size), farthest)

  u8(min(last - item.round_down(block_size), farthest))
}

// Whether the item at a is strictly nearer to the extreme than the item at b.
pub inline fn is_better(
  extreme: Extreme,
  a: Size,
  b: Size,
  is_less: fn(Size, Size) -> Bool,
) -> Bool {
  if extreme is :min { is_less(a, b) } else { is_less(b, a) }
}
