// Finds the best of any run of whole blocks without a comparison.
//
// A block's *leader* is the winner of that block, and it survives until a later leader is as good.
// So the best block of a run is the first whose leader survives to the run's last block.
part leader_terms

import masks { bitmask_x64 }
import ./masks as block_masks { Extreme, block_size, is_better }
import ./bits
import ./orders { Order, order_of }

// A run of up to this many blocks is scanned. A longer one is looked up in a table of groups.
const scan_size = 128
const group_size = 64

pub type Leaders {
  // Where each leader is in its block.
  offsets: List<Place>,
  // The last block that each leader survives to.
  lasts: List<Size>,
  // The same as a distance, as far as a scan can ask. Most queries need only these and `offsets`,
  // which are small enough to stay in the cache. There's padding for a scan from the last block.
  distances: List<Distance>,
  // A sparse table: levels[k][g] is the best block of the 2^k groups that start with group g.
  levels: List<List<Size>>,
}
  where lasts.size == offsets.size,
    distances.size == lasts.size + scan_size,
    lasts.size <= scan_size or fits_table(levels, lasts.size)

pub type Place = u8 where it < block_size
type Distance = u8 where it < scan_size

// Whether a table has all its levels, and each entry is one of its own run's blocks.
fn fits_table(levels: [List<Size>], blocks: Size) -> Bool {
  levels.size <= 56
    and blocks.ceil_div(group_size) < 1 << levels.size
    and every depth, level in levels { fits_level(level, 1 << depth, blocks) }
}

fn fits_level(level: [Size], width: Size, blocks: Size) -> Bool {
  level.size + width - 1 == blocks.ceil_div(group_size) and every group, block in level {
    group <= block / group_size < group + width and block < blocks
  }
}

// The array has `size` items. `prefetch` is told of a slot some time before it's compared.
pub fn Leaders.new(
  take offsets: List<Place>,
  extreme: Extreme,
  size: Size,
  is_less: fn(Size, Size) -> Bool,
  prefetch: fn(Size),
) -> Leaders {
  spec order = order_of(size, is_less)
  spec is_exact = order.is_proper()
    and every block, offset in old offsets { block * block_size + offset < order.size() }

  claim result.offsets == old offsets and result.is_valid()
  claim if is_exact { result.follows(order, extreme) }

  lasts = find_lasts(offsets, extreme, size, is_less, prefetch)
  var distances = List<Distance>.filled(lasts.size + scan_size, 0)
  for block, last in lasts {
    invariant every done in 0..block { distances[done] == min(lasts[done] - done, scan_size - 1) }

    distances[block] = u8(min(last - block, scan_size - 1))
  }

  levels = if lasts.size > scan_size { sparse_table(lasts, distances) } else { [] }
  Leaders { offsets, lasts, distances, levels }
}

fn find_lasts(
  offsets: [Place],
  extreme: Extreme,
  _size: Size,
  is_less: fn(Size, Size) -> Bool,
  prefetch: fn(Size),
) -> List<Size> {
  spec order = order_of(_size, is_less)
  spec is_exact = order.is_proper()
    and every block, offset in offsets { block * block_size + offset < order.size() }

  claim result.size == offsets.size and are_nested(result)
  claim if is_exact { are_lasts(result, offsets, order, extreme, offsets.size) }

  blocks = offsets.size
  var lasts = List.filled_by(blocks, _ => Size(blocks - 1)), survivors = List<Size>()
  for block, offset in offsets {
    invariant lasts.size == blocks
      and are_nested(lasts)
      and are_survivors(survivors, lasts, offsets, block)
    invariant if is_exact { are_lasts(lasts, offsets, order, extreme, block) }

    if offsets.get(block + 16) is some(ahead) { prefetch((block + 16) * block_size + ahead) }

    leader = block * block_size + offset
    while survivors.last() is some(earlier) and not is_better(extreme, earlier, leader, is_less) {
      invariant lasts.size == blocks
        and are_nested(lasts)
        and are_survivors(survivors, lasts, offsets, block)
      invariant if is_exact { are_lasts(lasts, offsets, order, extreme, block) }

      lasts[earlier / block_size] = block - 1
      _ = survivors.pop()
    }

    survivors.push(leader)
  }

  lasts
}

fn sparse_table(lasts: [Size], distances: [Distance]) -> List<List<Size>> {
  spec is_valid = are_nested(lasts) and are_distances(distances, lasts)

  require distances.size == lasts.size + scan_size
  claim never panics
  claim fits_table(result, lasts.size)
  claim if is_valid { is_table(result, lasts) }

  groups = best_of_each_group(lasts, distances)
  count = groups.size
  var levels: List<List<Size>> = [groups], width = 1
  while 2 * width <= count {
    // Each level's runs are twice as long as those of the one before.
    invariant 1 <= levels.size <= 56 and width == 1 << (levels.size - 1)
    invariant every depth, level in levels { fits_level(level, 1 << depth, lasts.size) }
    invariant if is_valid {
      every depth, level in levels { is_level(level, 1 << depth, lasts) }
    }

    levels.push(doubled(levels[levels.size - 1], width, lasts))
    width *= 2
  }

  levels
}

fn best_of_each_group(lasts: [Size], distances: [Distance]) -> List<Size> {
  require distances.size == lasts.size + scan_size
  claim never panics
  claim fits_level(result, 1, lasts.size)
  claim if are_nested(lasts) and are_distances(distances, lasts) { is_level(result, 1, lasts) }

  List.filled_by(lasts.size.ceil_div(group_size), group => {
    scan(distances, lasts, group * group_size, min((group + 1) * group_size, lasts.size) - 1)
  })
}

// Given the best block of each run of `width` groups, returns that of each run that's twice as
// long.
fn doubled(level: [Size], width: Size, lasts: [Size]) -> List<Size> {
  require 0 < width < level.size, level.all(block => block < lasts.size)
  claim never panics
  claim if fits_level(level, width, lasts.size) { fits_level(result, 2 * width, lasts.size) }
  claim if are_nested(lasts) and is_level(level, width, lasts) {
    is_level(result, 2 * width, lasts)
  }

  List.filled_by(level.size - width, group => better(lasts, level[group], level[group + width]))
}

// Whether there's a leader for each block of `size` items, and it's one of those items.
pub fn Leaders.fit(self, size: Size) -> Bool {
  @offsets.size == size.ceil_div(block_size)
    and (size == 0 or @offsets[@offsets.size - 1] <= (size - 1) % block_size)
}

// Returns the slot of a block's leader.
pub inline fn Leaders.slot(self, block: Size) -> Size { block * block_size + @offsets[block] }

// Whether a block's leader beats those of all the later blocks up to `last`.
pub inline fn Leaders.survives(self, block: Size, last: Size) -> Bool {
  claim if @is_valid() and block < @size() { result == (@last(block) >= last) }

  if last - block < scan_size { @distances[block] >= last - block } else { @lasts[block] >= last }
}

// Like `best`, where `last` is `first` or the block after it.
pub inline fn Leaders.better_of_two(self, first: Size, last: Size) -> Size {
  claim if @is_valid() and first <= last <= first + 1 and last < @size() {
    @is_best(result, first, last)
  }

  if @distances[first] > 0 { first } else { last }
}

// Returns the best of the blocks first..=last.
pub inline fn Leaders.best(self, first: Size, last: Size) -> Size {
  require first <= last < @offsets.size
  claim never panics
  claim first <= result <= last
  claim if @is_valid() { @is_best(result, first, last) }

  if last - first < scan_size { return scan(@distances, @lasts, first, last) }

  // The best of the groups that cover a long run is nearly always inside it.
  found = @best_of_groups(first / group_size, last / group_size)
  if first <= found <= last { found } else { @best_of_parts(first, last) }
}

simd fn Leaders.best_of_parts(self, first: Size, last: Size) -> Size {
  require first + scan_size <= last < @offsets.size
  claim never panics
  claim first <= result <= last
  claim if @is_valid() { @is_best(result, first, last) }

  (head, tail) = (first / group_size, last / group_size)
  middle = @best_of_groups(head + 1, tail - 1)
  best = better(@lasts, middle, scan(@distances, @lasts, tail * group_size, last))
  better(@lasts, scan(@distances, @lasts, first, (head + 1) * group_size - 1), best)
}

inline fn scan(distances: [Distance], _lasts: [Size], first: Size, last: Size) -> Size {
  spec is_short = first <= last < first + scan_size
  spec is_valid =
    is_short and last < _lasts.size and are_nested(_lasts) and are_distances(distances, _lasts)

  claim if is_short { first <= result <= last }
  claim if is_valid { is_first_survivor(_lasts, result, first, last) }

  window = distances[first..first + scan_size]
  needed = u8(last - first)
  near = bits.lowest(bitmask_x64(at => window[at] + u8(at) >= needed))
  far = bits.lowest(bitmask_x64(at => window[64 + at] + u8(64 + at) >= needed))
  first + near + if near == 64 { far } else { 0 }
}

// Two runs of the table cover the groups first..=last between them.
inline fn Leaders.best_of_groups(self, first: Size, last: Size) -> Size {
  spec is_run = first <= last and last * group_size < @size() and @size() > scan_size
  spec low = first * group_size
  spec high = min((last + 1) * group_size, @size()) - 1

  claim if is_run { low <= result <= high }
  claim if is_run and @is_valid() { @is_best(result, low, high) }

  depth = (last + 1 - first).bit_width() - 1
  level = @levels[depth]
  better(@lasts, level[first], level[last + 1 - (1 << depth)])
}

// Given the best blocks of two runs that touch or overlap, returns the best of both.
inline fn better(lasts: [Size], earlier: Size, later: Size) -> Size {
  if lasts[earlier] >= later { earlier } else { later }
}
