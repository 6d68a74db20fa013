// The terms that the claims about holes are written in. None of this is compiled.
part of holes

// Whether a position is in the array, and its item is present.
pub spec fn Holes.has(self, position: Int) -> Bool {
  opaque

  claim not result or 0 <= position < @size

  0 <= position < @size and is_set(@words, position)
}

// The number of present items before a position.
pub spec fn Holes.before(self, position: Int) -> Int { counted(@words, @counts, position) }

// The ordinals run through the present positions in order, and leave none out.
pub proof fn numbering_is_right(holes: Holes) {
  claim every ordinal, position in holes.positions {
    holes.has(position) and holes.before(position) == ordinal
  }

  claim every position in 0..holes.size + 1 { 0 <= holes.before(position) <= holes.positions.size }
  claim every position in 0..holes.size {
    not holes.has(position)
      or holes.before(position) < holes.positions.size
        and holes.positions[holes.before(position)] == position
  }

  claim every ordinal, position in holes.positions {
    every other in 0..holes.size + 1 { (position < other) == (ordinal < holes.before(other)) }
  }

  claim holes.before(0) == 0 and holes.before(holes.size) == holes.positions.size
}

// Two counts differ by the number of present items between them.
pub proof fn count_is_right(holes: Holes, start: Int, end: Int) {
  require 0 <= start <= end <= holes.size
  decreases end - start
  claim holes.before(end) - holes.before(start)
    == range_list(start, end).count(position => holes.has(position))

  if start < end {
    count_is_right(holes, start, end - 1)
    count_steps(holes.words, holes.counts, end - 1)
  }
}

spec fn counted(words: [u64], counts: [Size], position: Int) -> Int {
  opaque
  if not 0 <= position < 64 * min(words.size, counts.size) { return 0 }
  counts[position / 64] + ones_below(words[position / 64], position % 64)
}

spec fn ones_below(word: u64, end: Int) -> Int {
  if 0 <= end < 64 { (word & ((u64(1) << end) - 1)).count_ones() } else { word.count_ones() }
}

// The number of present items in the first `end` words, going by the last of those.
spec fn count_in(counts: [Size], words: [u64], end: Int) -> Int {
  if 0 < end <= min(words.size, counts.size) {
    counts[end - 1] + words[end - 1].count_ones()
  } else {
    0
  }
}

spec fn are_counts(counts: [Size], words: [u64]) -> Bool {
  counts.size == words.size and every at, count in counts { count == count_in(counts, words, at) }
}

// Whether these are the present positions before `end`, each at its own count.
spec fn are_listed(positions: [Size], words: [u64], counts: [Size], end: Int) -> Bool {
  positions.size == counted(words, counts, end)
    and (every ordinal, position in positions {
      is_set(words, position) and counted(words, counts, position) == ordinal
    })
    and (every position in 0..end + 1 { 0 <= counted(words, counts, position) <= positions.size })
    and (every position in 0..end {
      ordinal = counted(words, counts, position)
      not is_set(words, position) or ordinal < positions.size and positions[ordinal] == position
    })
    and every ordinal, position in positions {
      every other in 0..end + 1 {
        (position < other) == (ordinal < counted(words, counts, other))
      }
    }
}

proof fn count_steps(words: [u64], counts: [Size], position: Int) {
  require are_counts(counts, words), 0 <= position < 64 * words.size - 1
  claim counted(words, counts, position + 1)
    == counted(words, counts, position) + Int(is_set(words, position))

  ones_step(words[position / 64], position % 64)
  unfold counted(words, counts, position)
  unfold counted(words, counts, position + 1)
}

proof fn ones_step(word: u64, end: Int) {
  require 0 <= end < 64
  claim ones_below(word, end + 1) == ones_below(word, end) + Int(has_bit(word, end))
}
