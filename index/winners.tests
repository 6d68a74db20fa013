import random

fn random_items(size: Size, seed: u64) -> List<Int> {
  var rng = random.new(seed)
  List.filled_by(size, _ => rng.below(200))
}

fn check_ranges_from(winners: Winners, items: [Int], first: Size) {
  var lowest = first, highest = first
  for last in first..items.size {
    if items[last] <= items[lowest] { lowest = last }
    if items[last] >= items[highest] { highest = last }
    for (extreme, scanned) in [(Extreme.min, lowest), (Extreme.max, highest)] {
      var comparisons = 0
      found = winners.winner(extreme, first, last, (a, b) => {
        tally(edit comparisons, items[a] < items[b])
      })

      expect found == scanned and comparisons <= 2
    }
  }
}

// The sizes lie on both sides of a whole block.
test "every range has the winners that a scan finds, after at most two comparisons" {
  items = random_items(each(0, 1, 31, 32, 33, 63, 64, 65, 96, 127, 128, 129, 256, 330), 1)
  winners = Winners(items.size, (a, b) => items[a] < items[b], _ => {})
  for first in 0..items.size { check_ranges_from(winners, items, first) }
}

test "a range across two chunks of the build has a scan's winners, after at most two comparisons" {
  edge = chunk_blocks * block_size
  var rng = random.new(3), height = 0
  items = List.filled_by(edge + each(1, 64, 300), _ => {
    height += rng.between(-2, 2)
    height
  })

  winners = Winners(items.size, (a, b) => items[a] < items[b], _ => {})
  for first in [70, edge - 130, edge - 64, edge - 9, edge - 1, edge] {
    check_ranges_from(winners, items, first)
  }
}

// A slope makes the block at one end beat the middle. The largest size needs the table of groups.
test "a range that reaches an end of the array takes at most one comparison" {
  noise = random_items(each(1, 64, 65, 129, 256, 330, 8500), 2)
  slope = each(-1, 0, 1)
  items = List.filled_by(noise.size, at => noise[at] + slope * at)
  winners = Winners(items.size, (a, b) => items[a] < items[b], _ => {})
  extreme = each(Extreme.all)
  for at in 0..items.size {
    for (first, last) in [(0, at), (at, items.size - 1)] {
      var comparisons = 0
      found = winners.winner_at_edge(extreme, first, last, (a, b) => {
        tally(edit comparisons, items[a] < items[b])
      })

      expect found == winners.winner(extreme, first, last, (a, b) => items[a] < items[b])
      expect comparisons <= 1
    }
  }
}

// Only the item at the far end is lower. Those on the way are level with the first, or above it.
test "the nearest better item takes at most eight comparisons for each doubling" {
  distance = each(1, 2, 31, 64, 127, 128, 129, 255, 1000, 8190, 8191, 19_999)
  slope = each(0, 1)
  limit = 8 * distance.bit_width()
  items = List.filled_by(distance + 1, at => if at == distance { -1 } else { slope * at })

  var comparisons = 0
  forward = Winners(items.size, (a, b) => items[a] < items[b], _ => {})
  next = forward.next_better(:min, 0, (a, b) => tally(edit comparisons, items[a] < items[b]))
  expect next == distance and comparisons <= limit

  comparisons = 0
  mirrored = items.reversed()
  backward = Winners(items.size, (a, b) => mirrored[a] < mirrored[b], _ => {})
  previous = backward.previous_better(:min, distance, (a, b) => {
    tally(edit comparisons, mirrored[a] < mirrored[b])
  })

  expect previous == 0 and comparisons <= limit
}

fn tally(edit calls: Int, answer: Bool) -> Bool {
  calls += 1
  answer
}
