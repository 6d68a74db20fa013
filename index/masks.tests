fn masks_for_lowest(items: [u8]) -> List<u32> {
  build(items.size, (earlier, later) => items[later] < items[earlier])
}

test "a mask has a bit for each position that hasn't been overtaken" {
  expect masks_for_lowest([5, 7, 6, 6, 1]) == [0b1, 0b11, 0b101, 0b1101, 0b10000]
}

test "each block starts afresh" {
  masks = masks_for_lowest(List.filled(block_size + 2, u8(0)))
  expect masks[block_size - 1..] == [0xffff_ffff, 0b1, 0b11]
}

test "every range inside a block has the winner that a scan finds" (items: [u8; 70]) {
  masks = masks_for_lowest(items)
  for last in 0..items.size {
    for first in last - last % block_size..=last {
      expect winner(masks, first, last) == first + try items[first..=last].find_min_by(item => item)
    }
  }
}
