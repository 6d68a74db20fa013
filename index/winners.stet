// Finds the winner of any range of positions with at most three comparisons.
//
// It knows nothing of the items. Each call is given `overtakes(earlier, later)`, which says whether
// the later of two positions wins, and all calls on one Winners must be given the same function.
import ./masks { block_size }

pub type Winners {
  masks: List<u32>,
  // A sparse table: levels[k][b] is the winner of the 2^k whole blocks that start with block b.
  levels: List<List<Size>>,
}

pub fn Winners.new(size: Size, overtakes: fn(Size, Size) -> Bool) -> Winners {
  all_masks = masks.build(size, overtakes)
  blocks = size / block_size
  var levels: List<List<Size>> = [block_winners(all_masks)], width = 1
  while 2 * width <= blocks {
    levels.push(doubled(levels[levels.size - 1], width, overtakes))
    width *= 2
  }

  Winners { masks: all_masks, levels }
}

// Returns the winner of each whole block.
fn block_winners(all_masks: [u32]) -> List<Size> {
  List.filled_by(all_masks.size / block_size, block => {
    masks.winner(all_masks, block * block_size, (block + 1) * block_size - 1)
  })
}

// Given the winner of each run of `width` blocks, returns the winner of each run that's twice that.
fn doubled(level: [Size], width: Size, overtakes: fn(Size, Size) -> Bool) -> List<Size> {
  require width <= level.size

  List.filled_by(level.size - width, block => better(level[block], level[block + width], overtakes))
}

pub fn Winners.size(self) -> Size { @masks.size }

// Returns the winner of start..end.
pub fn Winners.winner(self, start: Size, end: Size, overtakes: fn(Size, Size) -> Bool) -> Size {
  require start < end <= @masks.size

  last = end - 1
  first_block = start / block_size
  last_block = last / block_size
  if first_block == last_block { return masks.winner(@masks, start, last) }

  var best = masks.winner(@masks, start, (first_block + 1) * block_size - 1)
  if first_block + 1 < last_block {
    best = better(best, @winner_of_blocks(first_block + 1, last_block, overtakes), overtakes)
  }

  better(best, masks.winner(@masks, last_block * block_size, last), overtakes)
}

// Returns the winner of the blocks start..end, which two runs of the table cover between them.
fn Winners.winner_of_blocks(
  self,
  start: Size,
  end: Size,
  overtakes: fn(Size, Size) -> Bool,
) -> Size {
  require start < end

  depth = (end - start).bit_width() - 1
  level = @levels[depth]
  better(level[start], level[end - (1 << depth)], overtakes)
}

fn better(earlier: Size, later: Size, overtakes: fn(Size, Size) -> Bool) -> Size {
  if overtakes(earlier, later) { later } else { earlier }
}
