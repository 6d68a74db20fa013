// Records which positions have a present item, and numbers those items from 0, with no gaps. An
// item's number is its *ordinal*. A position and an ordinal each give the other in constant time.
part hole_terms

import masks { bitmask_x64 }
import ../returning { if_returns }
import ./bits { is_set }

pub type Holes {
  pub readonly size: Size,
  // A bit for each position whose item is present. There's one more word than the positions fill,
  // so that the array's end has an ordinal too.
  words: List<u64>,
  // The number of present items before each word.
  counts: List<Size>,
  // The position of each present item, by its ordinal.
  pub readonly positions: List<Size>,
}
  where words.size == size / 64 + 1,
    counts.size == words.size,
    positions.all(position => position < size)
  // A program that has any claim has to prove this, so it says only that the rest was made from the
  // bits. All that follows from it is in `numbering_is_right`.
  claim identical(some(@counts), if_returns(() => running_counts(@words)))
    and identical(some(@positions), if_returns(() => present_positions(@words, @counts, @size)))

// Asks `is_missing` about each position once.
pub fn Holes.new(size: Size, is_missing: fn(Size) -> Bool) -> Holes {
  claim result.size == size
  claim every position in 0..size { result.has(position) == not is_missing(position) }

  words = List.filled_by(size / 64 + 1, at => {
    bitmask_x64(bit => at * 64 + bit < size and not is_missing(at * 64 + bit))
  })

  counts = running_counts(words)
  Holes { size, positions: present_positions(words, counts, size), words, counts }
}

fn running_counts(words: [u64]) -> List<Size> {
  claim never panics
  claim are_counts(result, words)

  var counts = List<Size>(), count = 0
  counts.reserve(words.size)
  for at, word in words {
    invariant are_counts(counts, words[..at]) and count == count_in(counts, words, at)
    invariant 0 <= count <= at * 64

    counts.push(count)
    count += word.count_ones()
  }

  counts
}

fn present_positions(words: [u64], counts: [Size], size: Size) -> List<Size> {
  require size / 64 < words.size == counts.size
  claim never panics
  claim every position in result { position < size }
  claim if are_counts(counts, words) { are_listed(result, words, counts, size) }

  var positions = List<Size>()
  positions.reserve(min(count_before(words, counts, size), size))
  for position in 0..size {
    invariant every earlier in positions { earlier < position }
    invariant if are_counts(counts, words) { are_listed(positions, words, counts, position) }

    proof if are_counts(counts, words) { count_steps(words, counts, position) }
    if is_present(words, position) { positions.push(position) }
  }

  positions
}

pub inline fn Holes.is_missing(self, position: Size) -> Bool {
  require position < @size
  claim result == not @has(position)

  not is_present(@words, position)
}

// Returns the number of present items before a position, which may be the array's end. If its own
// item is present, that's its ordinal.
pub inline fn Holes.ordinal(self, position: Size) -> Size {
  require position <= @size
  claim never panics
  claim result == @before(position)

  proof numbering_is_right(self)
  count_before(@words, @counts, position)
}

inline fn count_before(words: [u64], counts: [Size], position: Size) -> Int {
  claim result == counted(words, counts, position)

  below = words[position / 64] & ((u64(1) << (position % 64)) - 1)
  counts[position / 64] + below.count_ones()
}

inline fn is_present(words: [u64], position: Size) -> Bool {
  claim result == is_set(words, position)

  ((words[position / 64] >> (position % 64)) & 1) != 0
}
