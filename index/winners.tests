import random

fn random_items(size: Size, seed: u64) -> List<Int> {
  var rng = random.new(seed)
  List.filled_by(size, _ => rng.below(200))
}

// The sizes lie on both sides of a whole block, and of a new level in the table.
test "every range has the winner that a scan finds, after at most three comparisons" {
  items = random_items(each(0, 1, 31, 32, 33, 64, 65, 96, 127, 128, 129, 256, 330), 1)
  winners = Winners(items.size, (earlier, later) => items[later] < items[earlier])
  for start in 0..items.size {
    var scanned = start
    for last in start..items.size {
      if items[last] < items[scanned] { scanned = last }

      var comparisons = 0
      found = winners.winner(start, last + 1, (earlier, later) => {
        comparisons += 1
        items[later] < items[earlier]
      })

      expect found == scanned and comparisons <= 3
    }
  }
}

test "building takes fewer than three comparisons for each item" {
  items = each(random_items(20_000, 2), List.filled_by(20_000, i => -i))
  var comparisons = 0
  _ = Winners(items.size, (earlier, later) => {
    comparisons += 1
    items[later] < items[earlier]
  })

  expect comparisons < 3 * items.size
}
