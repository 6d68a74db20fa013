import random

// Each block's leader is its first item, and `ranks` has those alone.
fn leaders_for(ranks: [Int]) -> Leaders {
  offsets = List<Place>.filled(ranks.size, 0)
  Leaders(
    offsets,
    :min,
    ranks.size * block_size,
    (a, b) => ranks[a / block_size] < ranks[b / block_size],
    _ => {},
  )
}

// The sizes lie on both sides of the longest scan, of a whole group and of a new level.
test "every run has the best block that a scan finds" {
  var rng = random.new(1)
  size = each(0, 1, 128, 129, 192, 193, 256, 257, 530)
  slope = each(-1, 0, 1)
  ranks = List.filled_by(size, block => slope * block + rng.below(100))
  leaders = leaders_for(ranks)
  for first in 0..size {
    var scanned = first
    for last in first..size {
      if ranks[last] <= ranks[scanned] { scanned = last }
      expect leaders.best(first, last) == scanned
      expect leaders.survives(first, last) == (scanned == first)
      if last - first <= 1 { expect leaders.better_of_two(first, last) == scanned }
    }
  }
}
