// Finds the best of any run of whole blocks without a comparison.
//
// A block's *leader* is the winner of that block, and it survives until a later leader is as good.
// So the best block of a run is the first whose leader survives to the run's last block.
import masks { bitmask_x64 }
import ./masks as block_masks { block_size }

// A run of up to this many blocks is scanned. A longer one is looked up in a table of groups.
const scan_size = 128
const group_size = 64

pub type Leaders {
  // Where each leader is in its block.
  offsets: List<Place>,
  // The last block that each leader survives to.
  lasts: List<Size>,
  // The same as a distance, as far as a scan can ask. Most queries need only these and `offsets`,
  // which are small enough to stay in the cache. There's padding for a scan from the last block.
  distances: List<Distance>,
  // A sparse table: levels[k][g] is the best block of the 2^k groups that start with group g.
  levels: List<List<Size>>,
}
  // Whatever the comparison said, each entry is a block in the run that it stands for.
  claim @levels.size <= 56
  claim every depth, level in @levels { has_runs(level, 1 << depth) }

pub type Place = u8 where it < block_size
type Distance = u8 where it < scan_size

// `beats(earlier, later)` says whether the earlier of two positions has a strictly better item.
// `prefetch` is told of a position some time before it's compared.
pub fn Leaders.new(
  take offsets: List<Place>,
  beats: fn(Size, Size) -> Bool,
  prefetch: fn(Size),
) -> Leaders {
  blocks = offsets.size
  var lasts = List.filled_by(blocks, _ => Size(blocks - 1)), survivors = List<Size>()
  for block, offset in offsets {
    if offsets.get(block + 16) is some(ahead) { prefetch((block + 16) * block_size + ahead) }

    leader = block * block_size + offset
    while survivors.last() is some(earlier) and not beats(earlier, leader) {
      lasts[earlier / block_size] = block - 1
      _ = survivors.pop()
    }

    survivors.push(leader)
  }

  var distances = List<Distance>.filled(blocks + scan_size, 0)
  for block, last in lasts { distances[block] = u8(min(last - block, scan_size - 1)) }

  levels = if blocks > scan_size { sparse_table(lasts, distances) } else { [] }
  Leaders { offsets, lasts, distances, levels }
}

fn sparse_table(lasts: [Size], distances: [Distance]) -> List<List<Size>> {
  claim result.size <= 56 and every depth, level in result { has_runs(level, 1 << depth) }

  groups = List.filled_by(lasts.size.ceil_div(group_size), group => {
    scan(distances, group * group_size, min((group + 1) * group_size, lasts.size) - 1)
  })

  count = groups.size
  var levels: List<List<Size>> = [groups], width = 1
  while 2 * width <= count {
    invariant 1 <= levels.size <= 56 and width == 1 << (levels.size - 1)

    levels.push(doubled(levels[levels.size - 1], width, lasts))
    width *= 2
  }

  levels
}

// Given the best block of each run of `width` groups, returns that of each run that's twice as
// long.
fn doubled(level: [Size], width: Size, lasts: [Size]) -> List<Size> {
  proved require has_runs(level, width)
  claim has_runs(result, 2 * width)

  List.filled_by(level.size - width, group => better(lasts, level[group], level[group + width]))
}

// Returns the position of a block's leader.
pub inline fn Leaders.position(self, block: Size) -> Size { block * block_size + @offsets[block] }

// Whether a block's leader beats those of all the later blocks up to `last`.
pub inline fn Leaders.survives(self, block: Size, last: Size) -> Bool {
  if last - block < scan_size { @distances[block] >= last - block } else { @lasts[block] >= last }
}

// Like `best`, where `last` is `first` or the block after it.
pub inline fn Leaders.better_of_two(self, first: Size, last: Size) -> Size {
  if @distances[first] > 0 { first } else { last }
}

// Returns the best of the blocks first..=last.
pub inline fn Leaders.best(self, first: Size, last: Size) -> Size {
  claim if first <= last { first <= result <= last }

  if last - first < scan_size { return scan(@distances, first, last) }

  // The best of the groups that cover a long run is nearly always inside it.
  found = @best_of_groups(first / group_size, last / group_size)
  if first <= found <= last { found } else { @best_of_parts(first, last) }
}

simd fn Leaders.best_of_parts(self, first: Size, last: Size) -> Size {
  claim if last - first >= scan_size { first <= result <= last }

  (head, tail) = (first / group_size, last / group_size)
  middle = @best_of_groups(head + 1, tail - 1)
  best = better(@lasts, middle, scan(@distances, tail * group_size, last))
  better(@lasts, scan(@distances, first, (head + 1) * group_size - 1), best)
}

inline fn scan(distances: [Distance], first: Size, last: Size) -> Size {
  claim if first <= last < first + scan_size { first <= result <= last }

  window = distances[first..first + scan_size]
  needed = u8(last - first)
  near = bitmask_x64(at => window[at] + u8(at) >= needed).trailing_zeros()
  far = bitmask_x64(at => window[64 + at] + u8(64 + at) >= needed).trailing_zeros()
  first + near + if near == 64 { far } else { 0 }
}

// Two runs of the table cover the groups first..=last between them.
inline fn Leaders.best_of_groups(self, first: Size, last: Size) -> Size {
  claim if first <= last { first * group_size <= result < (last + 1) * group_size }

  depth = (last + 1 - first).bit_width() - 1
  level = @levels[depth]
  better(@lasts, level[first], level[last + 1 - (1 << depth)])
}

// Given the best blocks of two runs that touch or overlap, returns the best of both.
inline fn better(lasts: [Size], earlier: Size, later: Size) -> Size {
  if lasts[earlier] >= later { earlier } else { later }
}

// Whether each entry of a level lies inside the run of `width` groups that it stands for.
spec fn has_runs(level: [Size], width: Int) -> Bool {
  every group, block in level { group * group_size <= block < (group + width) * group_size }
}
