// Finds and sets bits, with claims about each bit that the proofs of other modules can use.

// Finds the lowest bit that's set, from `start` up.
pub proof fn lowest_from(word: u64, start: Int) {
  spec found = start + (word >> start).trailing_zeros()

  require 0 <= start < 64

  claim if (word >> start) == 0 { found == start + 64 } else { has_bit(word, found) }
  claim every bit in 0..64 { not (start <= bit < found and has_bit(word, bit)) }
}

// Returns the lowest bit that's set, or 64 if none is.
pub inline fn lowest(word: u64) -> Int {
  claim 0 <= result <= 64 and (result == 64 or has_bit(word, result))
  claim every bit in 0..64 { bit >= result or not has_bit(word, bit) }

  word.trailing_zeros()
}

// Returns the highest bit below `end` that's set.
pub inline fn highest_below(word: u64, end: Int) -> Int? {
  require 0 <= end <= 64
  claim if result is some(found) { found < end and has_bit(word, found) }
  claim every bit in 0..64 { not ((result else -1) < bit < end and has_bit(word, bit)) }

  below = if end == 64 { word } else { word & ((u64(1) << end) - 1) }
  if below != 0 { below.bit_width() - 1 } else { none }
}

// Whether a bit is set, in a row of words whose bits are numbered from the lowest of the first.
pub spec fn is_set(words: [u64], bit: Int) -> Bool {
  0 <= bit < 64 * words.size and has_bit(words[bit / 64], bit % 64)
}

// Whether no bit is set from `start` on.
pub fn are_clear_from(words: [u64], start: Int) -> Bool {
  claim never panics
  claim result == every bit: Int { bit < start or not is_set(words, bit) }

  every bit in max(start, 0)..64 * words.size { ((words[bit / 64] >> (bit % 64)) & 1) == 0 }
}

pub inline fn without_lowest(word: u64) -> u64 {
  require word != 0
  claim result < word
  claim every bit in 0..64 {
    has_bit(result, bit) == (has_bit(word, bit) and bit != lowest(word))
  }

  word & (word - 1)
}

// Clears the bits that `wanted` has too, and returns those.
pub inline fn extract(edit word: u64, wanted: u64) -> u64 {
  claim every bit in 0..64 {
    has_bit(result, bit) == (has_bit(old word, bit) and has_bit(wanted, bit))
  }

  claim every bit in 0..64 {
    has_bit(word, bit) == (has_bit(old word, bit) and not has_bit(wanted, bit))
  }

  found = word & wanted
  word ^= found
  found
}

// Sets the bits start..end of a row of words.
pub fn set_range(edit words: [u64], start: Size, end: Size) {
  claim every bit: Int {
    is_set(words, bit) == (start <= bit < end or is_set(old words, bit))
  }

  var next = start
  while next < end {
    invariant start <= next <= max(start, end)

    decreases end - next

    count = min(64 - next % 64, end - next)
    words[next / 64] = with_run(words[next / 64], next % 64, count)
    next += count
  }
}

inline fn with_run(word: u64, start: Int, count: Int) -> u64 {
  require 0 <= start < 64, 0 < count <= 64 - start
  claim every bit in 0..64 {
    has_bit(result, bit) == (start <= bit < start + count or has_bit(word, bit))
  }

  word | ((~u64(0) >> (64 - count)) << start)
}
