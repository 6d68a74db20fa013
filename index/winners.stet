// Finds the winner of any range of positions with at most three comparisons.
//
// It knows nothing of the items. Each call is given `overtakes(earlier, later)`, which says whether
// the later of two positions wins, and all calls on one Winners must be given the same function.
import ./masks { block_size }
import ./order { is_consistent, wins }

pub type Winners {
  masks: List<u32>,
  // A sparse table: levels[k][b] is the winner of the 2^k whole blocks that start with block b.
  levels: List<List<Size>>,
}
  // Whatever the comparison said, each entry is a position in the range that it stands for.
  claim masks.is_well_formed(@masks)
  claim @levels.size <= 56 and @masks.size / block_size < 1 << @levels.size
  claim every depth, level in @levels { has_runs(level, 1 << depth, @masks.size / block_size) }

pub fn Winners.new(size: Size, overtakes: fn(Size, Size) -> Bool) -> Winners {
  claim result.size() == size
  claim if is_consistent(size, overtakes) { result.is_right(overtakes) }

  all_masks = masks.build(size, overtakes)
  blocks = size / block_size
  var levels: List<List<Size>> = [block_winners(all_masks)], width = 1
  while 2 * width <= blocks {
    invariant 1 <= levels.size <= 56 and width == 1 << (levels.size - 1)
    invariant every depth, level in levels { has_runs(level, 1 << depth, blocks) }
    invariant if is_consistent(size, overtakes) {
      every depth, level in levels { has_winners(level, 1 << depth, overtakes) }
    }

    levels.push(doubled(levels[levels.size - 1], width, overtakes))
    width *= 2
  }

  Winners { masks: all_masks, levels }
}

// Returns the winner of each whole block.
fn block_winners(all_masks: [u32]) -> List<Size> {
  proved require masks.is_well_formed(all_masks)
  claim has_runs(result, 1, all_masks.size / block_size)
  claim every block, winner in result {
    winner == block * block_size + masks.first_survivor(all_masks[(block + 1) * block_size - 1], 0)
  }

  List.filled_by(all_masks.size / block_size, block => {
    masks.winner(all_masks, block * block_size, (block + 1) * block_size - 1)
  })
}

// Given the winner of each run of `width` blocks, returns the winner of each run that's twice that.
fn doubled(level: [Size], width: Size, overtakes: fn(Size, Size) -> Bool) -> List<Size> {
  spec blocks = level.size + width - 1

  proved require 1 <= width <= level.size
    and blocks * block_size <= 1 << 56
    and has_runs(level, width, blocks)
  claim has_runs(result, 2 * width, blocks)
  claim if is_consistent(blocks * block_size, overtakes) and has_winners(level, width, overtakes) {
    has_winners(result, 2 * width, overtakes)
  }

  List.filled_by(level.size - width, block => better(level[block], level[block + width], overtakes))
}

pub fn Winners.size(self) -> Size { @masks.size }

// Returns the winner of start..end.
pub fn Winners.winner(self, start: Size, end: Size, overtakes: fn(Size, Size) -> Bool) -> Size {
  require start < end <= @masks.size
  claim start <= result < end
  claim if @is_right(overtakes) { wins(result, start, end, overtakes) }

  last = end - 1
  first_block = start / block_size
  last_block = last / block_size
  if first_block == last_block { return masks.winner(@masks, start, last) }

  head_end = (first_block + 1) * block_size
  tail_start = last_block * block_size
  var best = masks.winner(@masks, start, head_end - 1)
  tail = masks.winner(@masks, tail_start, last)
  prove if @is_right(overtakes) {
    wins(best, start, head_end, overtakes) and wins(tail, tail_start, end, overtakes)
  }

  if head_end < tail_start {
    best = better(best, @winner_of_blocks(first_block + 1, last_block, overtakes), overtakes)
  }

  // Ranges that touch are won by the better of their winners (order.winners_combine).
  prove if @is_right(overtakes) { wins(best, start, tail_start, overtakes) }
  better(best, tail, overtakes)
}

// Returns the winner of the blocks start..end, which two runs of the table cover between them.
fn Winners.winner_of_blocks(
  self,
  start: Size,
  end: Size,
  overtakes: fn(Size, Size) -> Bool,
) -> Size {
  proved require start < end <= @masks.size / block_size
  claim start * block_size <= result < end * block_size
  claim if @is_right(overtakes) {
    wins(result, start * block_size, end * block_size, overtakes)
  }

  depth = (end - start).bit_width() - 1
  width = 1 << depth
  prove width <= end - start < 2 * width
  level = @levels[depth]
  better(level[start], level[end - width], overtakes)
}

fn better(earlier: Size, later: Size, overtakes: fn(Size, Size) -> Bool) -> Size {
  if overtakes(earlier, later) { later } else { earlier }
}

// The claims above are written in terms of these definitions, which are never compiled.

// Whether the comparison is consistent, and every winner that's recorded agrees with it.
pub spec fn Winners.is_right(self, overtakes: fn(Size, Size) -> Bool) -> Bool {
  is_consistent(@size(), overtakes)
    and masks.is_right(@masks, overtakes)
    and every depth, level in @levels { has_winners(level, 1 << depth, overtakes) }
}

// Whether a level has an entry for each run of `width` blocks, which lies inside that run.
spec fn has_runs(level: [Size], width: Int, blocks: Int) -> Bool {
  level.size == blocks - width + 1
    and every block, entry in level { block * block_size <= entry < (block + width) * block_size }
}

spec fn has_winners(level: [Size], width: Int, overtakes: fn(Size, Size) -> Bool) -> Bool {
  every block, entry in level {
    wins(entry, block * block_size, (block + width) * block_size, overtakes)
  }
}
