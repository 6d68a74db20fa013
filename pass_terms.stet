// The terms that the claims about a pass are written in. None of this is compiled.
part of range_extremes

// A Member, with its whole ordinal.
spec data Entry { ordinal: Int, bucket: Int }

spec fn job_entries(members: [Member], start: Int) -> [Entry] {
  members.map(member => Entry { ordinal: start + member.offset, bucket: member.bucket })
}

// All of the jobs' members, in order.
spec fn entries(jobs: [List<Member>], start: Int) -> [Entry] {
  if jobs.size == 0 { return [] }

  last = jobs.size - 1
  entries(jobs[..last], start) + job_entries(jobs[last], start + last * job_size)
}

spec fn copies(taken: [Entry], ordinal: Int) -> Int {
  taken.count(entry => entry.ordinal == ordinal)
}

// Whether the bits that were cleared are just those that were taken, and each was taken once.
spec fn are_moved(before: [u64], after: [u64], start: Int, taken: [Entry]) -> Bool {
  every ordinal: Int {
    copies(taken, ordinal) + Int(is_set(after, ordinal - start))
      == Int(is_set(before, ordinal - start))
  }
}

// Whether the comparison is a proper one, and the limit and the pivots are in the array.
spec fn Core.can_rank(self, limit: Size?, pivots: [Size]) -> Bool {
  @is_sound() and (limit else -1) < @size() and every pivot in pivots { pivot < @size() }
}

// Whether no pivot precedes a later one.
spec fn Core.are_pivots(self, extreme: Extreme, pivots: [Size]) -> Bool {
  every later in 0..pivots.size {
    every earlier in 0..later { not @precedes(extreme, pivots[earlier], pivots[later]) }
  }
}

spec fn Core.misses(self, extreme: Extreme, ordinal: Int, limit: Size?) -> Bool {
  limit is some(worst) and @precedes(extreme, worst, ordinal)
}

// Whether an ordinal reaches the limit, and lies between its bucket's two pivots.
spec fn Core.belongs(
  self,
  extreme: Extreme,
  ordinal: Int,
  bucket: Int,
  limit: Size?,
  pivots: [Size],
) -> Bool {
  0 <= bucket <= pivots.size
    and not @misses(extreme, ordinal, limit)
    and (bucket == 0 or @precedes(extreme, ordinal, pivots[bucket - 1]))
    and (bucket == pivots.size or not @precedes(extreme, ordinal, pivots[bucket]))
}

// Whether entries are from start..end, in ascending order, and each in its own bucket.
spec fn Core.are_collected(
  self,
  extreme: Extreme,
  taken: [Entry],
  start: Int,
  end: Int,
  limit: Size?,
  pivots: [Size],
) -> Bool {
  taken.size <= end - start
    and (every entry in taken {
      start <= entry.ordinal < end and 0 <= entry.bucket <= pivots.size
    })
    and (every later in 0..taken.size {
      every earlier in 0..later { taken[earlier].ordinal < taken[later].ordinal }
    })
    and if @can_rank(limit, pivots) {
      every entry in taken {
        entry.ordinal >= @size() or @belongs(extreme, entry.ordinal, entry.bucket, limit, pivots)
      }
    } else {
      true
    }
}

// Whether all that's left in the first `count` words misses the limit. With no limit, nothing is.
spec fn Core.are_beaten(
  self,
  extreme: Extreme,
  words: [u64],
  start: Int,
  count: Int,
  limit: Size?,
) -> Bool {
  every ordinal in start..min(start + 64 * count, @size()) {
    not is_set(words, ordinal - start)
      or limit is not none and (not @can_rank(limit, []) or @misses(extreme, ordinal, limit))
  }
}
