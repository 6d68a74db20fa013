// Why the masks record each item's reach, whatever the comparison says. None of this is compiled.
part of masks

// The number that an item's seven digits make.
spec fn Masks.number(self, offset: Int) -> Int {
  claim 0 <= result <= farthest

  Int(has_bit(@digits[0], offset))
    + 2 * Int(has_bit(@digits[1], offset))
    + 4 * Int(has_bit(@digits[2], offset))
    + 8 * Int(has_bit(@digits[3], offset))
    + 16 * Int(has_bit(@digits[4], offset))
    + 32 * Int(has_bit(@digits[5], offset))
    + 64 * Int(has_bit(@digits[6], offset))
}

// An item's bit of each mask, as one byte.
spec fn Masks.code(self, offset: Int) -> Int {
  opaque

  claim 0 <= result < 256

  @number(offset) + 128 * Int(has_bit(@rises, offset))
}

// The last slot that the masks say an item survives to.
pub spec fn Masks.recorded(self, extreme: Extreme, offset: Int) -> Int {
  opaque
  if (@code(offset) >= rise_bit) == (extreme is :min) { @code(offset) % 128 } else { offset }
}

// Whether the masks say that an item is the first of first..=last that survives to `last`.
pub spec fn Masks.is_first_survivor(
  self,
  extreme: Extreme,
  found: Int,
  first: Int,
  last: Int,
) -> Bool {
  first <= found <= last
    and (found == last or @recorded(extreme, found) >= last)
    and every offset in first..found { @recorded(extreme, offset) < last }
}

// Whether these are the masks of the block that starts at `base`. They needn't be right about the
// array's last item, which has nothing to survive.
pub spec fn Masks.describes(self, order: Order, base: Int) -> Bool {
  opaque
  every extreme: Extreme {
    every item in base..min(base + block_size, order.size() - 1) {
      min(base + @recorded(extreme, item - base), order.size() - 1)
          == min(order.reach(extreme, item), base + farthest)
        and (@recorded(extreme, item - base) == farthest
          or order.reach(extreme, item) < order.size() - 1)
    }
  }
}

// One extreme's side of `encode`, which counts slots from `start`.
spec data Sweep { order: Order, extreme: Extreme, start: Int }

spec fn Sweep.reach(self, item: Int) -> Int { @order.reach(@extreme, @start + item) - @start }

spec fn Sweep.outlives(self, item: Int, rival: Int) -> Bool {
  @order.outlives(@extreme, @start + item, @start + rival)
}

// Whether an item's byte is about this extreme.
spec fn Sweep.owns(self, item: Int) -> Bool {
  @order.is_less(@start + item, @start + item + 1) == (@extreme is :min)
}

// The byte of an item that survives to `last`.
spec fn Sweep.code(self, item: Int, last: Int) -> Int {
  min(last - (item - item % block_size), farthest) + 128 * Int(@extreme is :min)
}

spec fn Sweep.open_code(self) -> Int { farthest + 128 * Int(@extreme is :min) }

// Whether the items before `last` have their bytes. Those that reach it are still open, as far up
// as `top`.
spec fn Sweep.has_codes(self, codes: [u8], last: Int, top: Int) -> Bool {
  last < codes.size and every item in 0..last {
    not @owns(item)
      or codes[item]
        == if @reach(item) < last or item > top { @code(item, @reach(item)) } else { @open_code() }
  }
}

spec fn top(stack: [u16], count: Int) -> Int {
  if 0 < count <= stack.size { stack[count - 1] } else { -1 }
}

spec fn are_before(stack: [u16], count: Int, end: Int) -> Bool {
  0 <= count <= end < stack.size and every level in 0..count { stack[level] < end }
}

// Whether all that's between `item` and `end` has ended, and `item` is next compared with `rival`.
// An `item` of -1 stands for the bottom of the stack.
spec fn Sweep.waits(self, item: Int, end: Int, rival: Int) -> Bool {
  -1 <= item < end
    and @order.none_reach(@extreme, @start + item + 1, @start + end, @start + end)
    and (item < 0
      or @start + @reach(item) == @order.reach_from(@extreme, @start + item, @start + rival))
}

spec fn Sweep.rests_on(self, item: Int, below: Int) -> Bool {
  opaque
  @waits(below, item, @reach(item) + 1)
}

// Whether a stack has just the items that survive to `last`.
spec fn Sweep.is_stack(self, stack: [u16], count: Int, last: Int) -> Bool {
  count <= stack.size
    and @rests_on(last, top(stack, count))
    and every level in 0..count { @rests_on(stack[level], top(stack, level)) }
}

// An item that doesn't outlive `next` ends just before it, and then it's the turn of the one below.
proof fn loser_ends(sweep: Sweep, below: Int, item: Int, next: Int) {
  require item >= 0, sweep.rests_on(item, below), not sweep.outlives(item, next)
  require item == next - 1 or sweep.waits(item, next, next)
  claim sweep.reach(item) == next - 1 and sweep.waits(below, next, next)
  claim sweep.waits(below, item, next) and (item == next - 1 or sweep.owns(item))
}

// An item that does outlive it shields all that are below it.
proof fn survivor_stays(sweep: Sweep, codes: [u8], item: Int, next: Int) {
  spec (order, extreme, start, last) = (sweep.order, sweep.extreme, sweep.start, next - 1)

  require 0 < next < codes.size, start + next < order.size(), item < 0 or sweep.outlives(item, next)
  require item == last or sweep.waits(item, next, next)
  require sweep.has_codes(codes, last, item)
  require not sweep.owns(last)
    or codes[last] == if item == last { sweep.open_code() } else { sweep.code(last, last) }

  claim sweep.rests_on(next, item) and sweep.has_codes(codes, next, next)

  prove every below in start..start + item + 1 { order.reach(extreme, below) != start + last } by {
    if below < start + item {
      orders.reaches_nest(order, extreme, below, below + 1, start + item)
    }
  }
}

proof fn bits_make_code(masks: Masks, offset: Int, code: u8) {
  require has_bit(masks.rises, offset) == (code >= rise_bit)
  require every digit in 0..7 {
    has_bit(masks.digits[digit], offset) == ((code & (u8(1) << digit)) != 0)
  }

  claim masks.code(offset) == code
}

// The bytes go on to the end of the array or of the next block, so an open one is far enough.
proof fn codes_describe(masks: Masks, codes: [u8], order: Order, start: Int, base: Int) {
  spec last = codes.size - 1

  require base >= 0, base % block_size == 0, start + last < order.size()
  require start + codes.size == order.size() or base + farthest <= last
  require (Sweep { order, extreme: :min, start }).has_codes(codes, last, last)
  require (Sweep { order, extreme: :max, start }).has_codes(codes, last, last)
  require every offset in 0..min(block_size, codes.size - base) {
    masks.code(offset) == codes[base + offset]
  }

  claim masks.describes(order, start + base)
}
