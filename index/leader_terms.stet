// The terms that the claims about leaders are written in. None of this is compiled.
part of leaders

// Whether the distances and the table agree with `lasts`. They do whatever the comparison said.
pub spec fn Leaders.is_valid(self) -> Bool {
  are_nested(@lasts)
    and are_distances(@distances, @lasts)
    and if @lasts.size > scan_size { is_table(@levels, @lasts) } else { @levels.size == 0 }
}

pub spec fn Leaders.size(self) -> Int { @offsets.size }

pub spec fn Leaders.leader(self, block: Int) -> Int { leader_at(@offsets, block) }

pub spec fn Leaders.last(self, block: Int) -> Int {
  if 0 <= block < @lasts.size { @lasts[block] } else { block }
}

pub spec fn Leaders.is_best(self, block: Int, first: Int, last: Int) -> Bool {
  is_first_survivor(@lasts, block, first, last)
}

// Whether each leader survives for as long as its score says that it should.
pub spec fn Leaders.follows(self, order: Order, extreme: Extreme) -> Bool {
  are_lasts(@lasts, @offsets, order, extreme, @size())
}

// The leader of the best block of a run wins against those of all the others.
pub proof fn best_prevails(
  leaders: Leaders,
  order: Order,
  extreme: Extreme,
  best: Int,
  first: Int,
  last: Int,
) {
  require leaders.is_valid(), leaders.follows(order, extreme), leaders.is_best(best, first, last)
  decreases best - first
  claim every block in first..last + 1 {
    order.prevails(extreme, leaders.leader(best), leaders.leader(block))
  }

  if first < best {
    best_prevails(leaders, order, extreme, best, first + 1, last)
  }
}

spec fn leader_at(offsets: [Place], block: Int) -> Int {
  block * block_size + if 0 <= block < offsets.size { Int(offsets[block]) } else { 0 }
}

// Whether each leader wins against all before `end` that it survives, and loses to the next one.
spec fn are_lasts(
  lasts: [Size],
  offsets: [Place],
  order: Order,
  extreme: Extreme,
  end: Int,
) -> Bool {
  (every block, last in lasts {
    last + 1 == lasts.size
      or order.prevails(extreme, leader_at(offsets, last + 1), leader_at(offsets, block))
  })
    and every block, last in lasts {
      every other in block + 1..min(last + 1, end) {
        order.prevails(extreme, leader_at(offsets, block), leader_at(offsets, other))
      }
    }
}

// Whether each leader lasts at least as long as any that it survives.
spec fn are_nested(lasts: [Size]) -> Bool {
  (every block, last in lasts { block <= last < lasts.size }) and every block, last in lasts {
    every other in block..last + 1 { lasts[other] <= last }
  }
}

// The block of the leader that's under some level of the stack, or -1 at the bottom.
spec fn block_under(survivors: [Size], level: Int) -> Int {
  if 0 < level <= survivors.size { survivors[level - 1] / block_size } else { -1 }
}

// Whether a stack has just the leaders before `end` that still survive, in order.
spec fn are_survivors(survivors: [Size], lasts: [Size], offsets: [Place], end: Int) -> Bool {
  0 <= end <= lasts.size
    and (every block, last in lasts { last == lasts.size - 1 or block <= last < end })
    and (every level, leader in survivors {
      block_under(survivors, level) < leader / block_size < end
        and leader == leader_at(offsets, leader / block_size)
        and lasts[leader / block_size] == lasts.size - 1
    })
    and (every level, leader in survivors {
      every block in block_under(survivors, level) + 1..leader / block_size {
        lasts[block] < leader / block_size
      }
    })
    and every block in block_under(survivors, survivors.size) + 1..end { lasts[block] < end }
}

spec fn are_distances(distances: [Distance], lasts: [Size]) -> Bool {
  distances.size == lasts.size + scan_size
    and every block, last in lasts { distances[block] == min(last - block, scan_size - 1) }
}

// Whether a block is the first of first..=last that survives to the end of that run.
spec fn is_first_survivor(lasts: [Size], block: Int, first: Int, last: Int) -> Bool {
  0 <= first <= block <= last < lasts.size
    and lasts[block] >= last
    and every earlier in first..block { lasts[earlier] < block }
}

// Whether a level has the best block of each run of `width` groups.
spec fn is_level(level: [Size], width: Int, lasts: [Size]) -> Bool {
  level.size + width - 1 == (lasts.size + group_size - 1) / group_size
    and every group, block in level {
      is_first_survivor(
        lasts,
        block,
        group * group_size,
        min((group + width) * group_size, lasts.size) - 1,
      )
    }
}

spec fn is_table(levels: [List<Size>], lasts: [Size]) -> Bool {
  levels.size <= 56
    and (lasts.size + group_size - 1) / group_size < 1 << levels.size
    and every depth, level in levels { is_level(level, 1 << depth, lasts) }
}
