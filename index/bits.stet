// What counting a word's zeros says about its bits. None of this is compiled.

// Finds the lowest bit that's set, from `start` up.
pub proof fn lowest_from(word: u64, start: Int) {
  spec found = start + (word >> start).trailing_zeros()

  require 0 <= start < 64

  claim if (word >> start) == 0 { found == start + 64 } else { has_bit(word, found) }
  claim every bit in 0..64 { not (start <= bit < found and has_bit(word, bit)) }
}
