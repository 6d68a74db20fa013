fn masks_for(items: [u8]) -> List<Masks> {
  var blocks = List.filled(items.size.ceil_div(block_size), Masks())
  fill(edit blocks, 0, items.size, (a, b) => items[a] < items[b])
  blocks
}

test "an item survives until a later one is as good" {
  block = masks_for([5, 7, 6, 6, 9, 1])[0]
  expect (block.survivors(:min, 4) & 0b1111) == 0b1001
  expect (block.survivors(:max, 3) & 0b111) == 0b010
  expect (block.survivors(:min, 5) & 0b11111) == 0
  expect block.reach(:min, 0) == 4 and block.reach(:max, 0) == 0 and block.reach(:max, 1) == 3
}

test "survival is followed to the end of the next block" {
  block = masks_for(List.filled_by(200, at => u8(if at == farthest { 3 } else { at })))[0]
  expect block.survivors(:min, farthest - 1) == ~u64(0)
  expect block.survivors(:min, farthest) == 0b111
  expect block.reach(:min, 2) == farthest and block.reach(:min, 3) == farthest - 1
}

test "every range inside a block has the winners that a scan finds" (items: [u8; 70]) {
  blocks = masks_for(items)
  for last in 0..items.size {
    base = last - last % block_size
    for first in base..=last {
      block = blocks[last / block_size]
      backward = items[first..=last].reversed()
      lowest = last - try backward.find_min_by(item => item)
      highest = last - try backward.find_min_by(item => -Int(item))
      expect base + block.winner(:min, first - base, last - base) == lowest
      expect base + block.winner(:max, first - base, last - base) == highest
    }
  }
}
