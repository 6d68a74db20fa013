// Records which positions have a present item, and numbers those items from 0, with no gaps. An
// item's number is its *ordinal*. A position and an ordinal each give the other in constant time.

pub type Holes {
  pub readonly size: Size,
  // There's one more word than the positions fill, so that the array's end has an ordinal too.
  words: List<Word>,
  // The position of each present item, by its ordinal.
  pub readonly positions: List<Size>,
} where words.size == size / 64 + 1, positions.all(position => position < size)

// A bit for each of 64 positions whose item is present, and the number of such items before them.
type Word { bits: u64, before: Size }

// Asks `is_missing` about each position once, in order.
pub fn Holes.new(size: Size, is_missing: fn(Size) -> Bool) -> Holes {
  var words = List<Word>(), count: Size = 0
  words.reserve(size / 64 + 1)
  for at in 0..size / 64 + 1 {
    var bits: u64 = 0
    for bit in 0..min(64, size - at * 64) { bits |= u64(not is_missing(at * 64 + bit)) << bit }
    words.push(Word { bits, before: count })
    count += bits.count_ones()
  }

  var positions = List<Size>()
  positions.reserve(count)
  for position in 0..size {
    if is_present(words, position) { positions.push(position) }
  }

  Holes { size, words, positions }
}

pub inline fn Holes.is_missing(self, position: Size) -> Bool { not is_present(@words, position) }

// Returns the number of present items before a position, which may be the array's end. If its own
// item is present, that's its ordinal.
pub inline fn Holes.ordinal(self, position: Size) -> Size {
  word = @words[position / 64]
  word.before + (word.bits & ((u64(1) << (position % 64)) - 1)).count_ones()
}

inline fn is_present(words: [Word], position: Size) -> Bool {
  ((words[position / 64].bits >> (position % 64)) & 1) != 0
}
