// Lists the rest of a range in batches, each about four times as large as the one before.
//
// A sample of what's left gives a limit that about the wanted number of items reach. One pass over
// the range collects those into buckets, which are small enough to sort in the cache. A listing
// only starts on this once it has yielded a fixed share of its range, so a pass costs no more than
// a constant for each ordinal that was taken, however misleading the sample is.
part of range_extremes

const growth = 4
const bucket_count = 32

// What's left of a sorted batch, with the best last. As with Pieces, any program that has a claim
// has to prove the functions that change one, so those claim nothing more.
type Batch { range: Span, ordinals: List<Size> }
  claim every ordinal in @ordinals { @range.start <= ordinal < @range.end }

// allow(slow-guard): one look at each ordinal costs little beside sorting them.
fn Batch.new(range: Span, take ordinals: List<Size>) -> Batch {
  require ordinals.all(ordinal => range.start <= ordinal < range.end)

  Batch { range, ordinals }
}

inline fn Batch.pop(edit self) -> Size? { @ordinals.pop() }

type Batches {
  // A bit for each ordinal, from the range's start on, that hasn't been yielded or put in a batch.
  left: List<u64>,
  // The current batch, which also has the listing's range.
  ready: Batch,
  // The size that the current batch was meant to have.
  wanted: Size,
  is_last: Bool = false,
}
  where ready.range.start < ready.range.end,
    wanted > 0,
    left.size == (ready.range.end - ready.range.start).ceil_div(64),
    bits.are_clear_from(left, ready.range.end - ready.range.start)

inline fn Batches.start(self) -> Size { @ready.range.start }

inline fn Batches.end(self) -> Size { @ready.range.end }

// Starts with the pieces' ordinals left.
fn Batches.new(range: Span, pieces: [Piece], wanted: Size) -> Batches {
  require range.start < range.end, wanted > 0
  require pieces.all(piece => range.start <= piece.start <= piece.end <= range.end)
  claim never panics
  claim result.is_valid()
  claim result.ready.range == range and result.ready.ordinals.size == 0
  claim every ordinal: Int { result.is_left(ordinal) == (holders(pieces, ordinal) > 0) }

  var left = List<u64>.filled((range.end - range.start).ceil_div(64), 0)
  for piece in pieces {
    bits.set_range(edit left, piece.start - range.start, piece.end - range.start)
  }

  Batches { left, ready: Batch(range, []), wanted }
}

fn Batches.next<T: Owned, L: Layout>(edit self, array: Core<T, L>, extreme: Extreme) -> Size? {
  spec is_valid = (old self).is_valid()
  spec is_exact =
    is_valid and array.is_sound() and array.is_in_order(extreme, old @ready.ordinals, old self)

  require @end() <= array.size()
  claim never panics
  claim @ready.range == old @ready.range
  claim if result is some(found) { found < @end() }
  claim if is_valid { @is_valid() }
  claim if is_valid {
    every ordinal: Int {
      @pending(ordinal)
        == (old self).pending(ordinal) - Int(result is some(found) and found == ordinal)
    }
  }

  claim if is_valid and result is none {
    every ordinal: Int { @pending(ordinal) == 0 }
  }

  claim if is_exact { array.is_in_order(extreme, @ready.ordinals, self) }
  claim if is_exact and result is some(found) {
    every ordinal: Int {
      @pending(ordinal) == 0 or array.precedes(extreme, found, ordinal)
    }
  }

  // This is only for speed. The compiler moves some of a batch's work to just above the loop, where
  // every position would pay for it.
  if not @ready.ordinals.is_empty() { return @ready.pop() }

  while @ready.ordinals.is_empty() and not @is_last {
    invariant if is_valid { @is_valid() }
    invariant every ordinal: Int { @pending(ordinal) == (old self).pending(ordinal) }
    invariant if is_exact { array.is_in_order(extreme, @ready.ordinals, self) }
    decreases if @is_last { 0 } else { max(@end() - @start() - @wanted, 0) + 1 }

    @ready = Batch(@ready.range, @take_batch(array, extreme))
  }

  @ready.pop()
}

// Takes the next batch out of what's left, and returns it with the best last.
// allow(slow-guard): it tests only the bits after the range's end.
fn Batches.take_batch<T: Owned, L: Layout>(
  edit self,
  array: Core<T, L>,
  extreme: Extreme,
) -> List<Size> {
  require @end() <= array.size()
  claim never panics
  claim @ready.range == old @ready.range and (@is_last or old @wanted < @wanted < @end() - @start())
  claim every ordinal in result { @start() <= ordinal < @end() }
  claim every ordinal: Int {
    Int(@is_left(ordinal)) + result.count(other => other == ordinal)
      == Int((old self).is_left(ordinal))
  }

  claim every ordinal: Int { not (@is_last and is_set(@left, ordinal - @start())) }
  claim if array.is_sound() { array.is_in_order(extreme, result, self) }

  @wanted = min(@wanted * growth, @end() - @start())
  var pivots = @best_of_sample(array, extreme)
  is_last = pivots.size < bucket_count or @wanted == @end() - @start()
  limit = if is_last { none } else { pivots.remove(0) }
  prove if array.is_sound() {
    array.can_rank(limit, pivots) and array.are_pivots(extreme, pivots)
  }

  spec before = @left
  jobs = array.collect(extreme, edit @left, @start(), limit, pivots)
  prove bits.are_clear_from(@left, @end() - @start())
  spec taken = entries(jobs, @start())
  prove every entry in taken { copies(taken, entry.ordinal) > 0 }
  prove if array.is_sound() { array.are_graded(extreme, taken) }

  // This shows that arranging them can't panic.
  prove can_count(taken, pivots.size + 1)
  prove are_before(taken, array.size())
  ordinals = array.arrange(extreme, jobs, @start(), pivots.size + 1)
  @is_last = is_last
  prove every ordinal in ordinals { copies(taken, ordinal) > 0 }
  prove if array.is_sound() {
    every ordinal in ordinals { not array.misses(extreme, ordinal, limit) }
  }

  ordinals
}

// Returns the best few of a sample of what's left, with the best last. The sample is as dense as
// gives each of them a bucket's share of the batch.
fn Batches.best_of_sample<T: Owned, L: Layout>(
  self,
  array: Core<T, L>,
  extreme: Extreme,
) -> List<Size> {
  require @end() <= array.size(), @wanted > 0, @end() - @start() <= 64 * @left.size
  claim never panics
  claim result.size <= bucket_count and every pivot in result { pivot < @end() }
  claim if array.is_sound() { array.are_pivots(extreme, result) }

  var sample = @sample(@wanted.ceil_div(bucket_count))
  array.sort_best_last(extreme, edit sample)
  prove every ordinal in sample { ordinal < @end() }
  prove if array.is_sound() { array.are_pivots(extreme, sample) }
  copy sample.last_items(bucket_count)
}

// Tries one ordinal in each `stride`, and returns those that are left, in order.
fn Batches.sample(self, stride: Size) -> List<Size> {
  require stride > 0
  claim every ordinal in result { ordinal < @end() }
  claim every later in 0..result.size {
    every earlier in 0..later { result[earlier] < result[later] }
  }

  var sample = List<Size>()
  for at in 0..(@end() - @start()) / stride {
    invariant every ordinal in sample { ordinal < @end() and ordinal < @start() + at * stride }
    invariant every later in 0..sample.size {
      every earlier in 0..later { sample[earlier] < sample[later] }
    }

    // Even steps could fall in with a pattern in the items.
    bit = at * stride + Int((u64(at) *% 0x9e37_79b9_7f4a_7c15).mul_high(u64(stride)))
    prove at * stride <= bit < (at + 1) * stride
    prove bit < @end() - @start()
    if ((@left[bit / 64] >> (bit % 64)) & 1) != 0 { sample.push(@start() + bit) }
  }

  sample
}
