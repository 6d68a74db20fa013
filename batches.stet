// Lists the rest of a range in batches, each about four times as large as the one before.
//
// A sample of what's left gives a limit that about the wanted number of items reach. One pass over
// the range collects those into buckets, which are small enough to sort in the cache. A listing
// only starts on this once it has yielded a fixed share of its range, so a pass costs no more than
// a constant for each position that was taken, however misleading the sample is.
part of range_extremes

import sorted

const growth = 4
const bucket_count = 32

type Batches {
  start: Size,
  end: Size,
  // A bit for each position, from `start` on, that hasn't been yielded or put in a batch.
  left: List<u64>,
  // What's left of the current batch, with the best last.
  ready: List<Size> = [],
  // The size that the current batch was meant to have. Once it's the range's, nothing is left.
  wanted: Size,
}

// Starts with none of start..end left.
fn Batches.new(start: Size, end: Size, wanted: Size) -> Batches {
  Batches { start, end, left: List.filled((end - start).ceil_div(64), 0), wanted }
}

fn Batches.add(edit self, start: Size, end: Size) {
  var bit = start - @start
  while bit < end - @start {
    count = min(64 - bit % 64, end - @start - bit)
    @left[bit / 64] |= (~u64(0) >> (64 - count)) << (bit % 64)
    bit += count
  }
}

fn Batches.next<T: Owned>(edit self, array: RangeExtremes<T>, extreme: Extreme) -> Size? {
  while @ready.is_empty() and @wanted < @end - @start { @refill(array, extreme) }
  @ready.pop()
}

fn Batches.refill<T: Owned>(edit self, array: RangeExtremes<T>, extreme: Extreme) {
  @wanted = min(@wanted * growth, @end - @start)
  var pivots = @best_of_sample(array, extreme)
  is_last = pivots.size < bucket_count or @wanted == @end - @start
  limit = if is_last { none } else { pivots.remove(0) }
  if is_last { @wanted = @end - @start }

  jobs = array.collect(extreme, edit @left, @start, limit, pivots)
  @ready = array.arrange(extreme, jobs, @start, pivots.size + 1)
}

// Returns the best few of a sample of what's left, with the best last. The sample is as dense as
// gives each of them a bucket's share of the batch.
fn Batches.best_of_sample<T: Owned>(self, array: RangeExtremes<T>, extreme: Extreme) -> List<Size> {
  stride = @wanted.ceil_div(bucket_count)
  var sample = List<Size>()
  for at in 0..(@end - @start) / stride {
    // Even steps could fall in with a pattern in the items.
    bit = at * stride + Int((u64(at) *% 0x9e37_79b9_7f4a_7c15).mul_high(u64(stride)))
    if ((@left[bit / 64] >> (bit % 64)) & 1) != 0 { sample.push(@start + bit) }
  }

  if sample.size > bucket_count {
    sorted.select_nth(edit sample, bucket_count, (a, b) => array.beats(extreme, a, b))
    sample.truncate(bucket_count)
  }

  sample.sort_with((a, b) => array.beats(extreme, b, a))
  sample
}
