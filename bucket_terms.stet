// Why sorting a batch by its buckets loses nothing, and puts it in order. None of this is compiled.
part of range_extremes

spec fn are_below(taken: [Entry], buckets: Int) -> Bool {
  every entry in taken { 0 <= entry.bucket < buckets }
}

spec fn count_below(taken: [Entry], bucket: Int) -> Int {
  taken.count(entry => entry.bucket < bucket)
}

// The ordinals that a bucket gets from the first `done` entries.
spec fn in_bucket(taken: [Entry], bucket: Int, done: Int) -> [Int] {
  decreases max(done, 0)
  claim result.size <= max(done, 0)

  if done <= 0 or done > taken.size { return [] }

  earlier = in_bucket(taken, bucket, done - 1)
  if taken[done - 1].bucket == bucket { earlier + [taken[done - 1].ordinal] } else { earlier }
}

// Whether bounds cut 0..size into parts.
spec fn divide(bounds: [Int], size: Int) -> Bool {
  bounds.size > 0
    and bounds[0] == 0
    and bounds[bounds.size - 1] == size
    and (every bound in bounds { 0 <= bound <= size })
    and every later in 0..bounds.size {
      every earlier in 0..later { bounds[earlier] <= bounds[later] }
    }
}

spec fn are_bounds(bounds: [Int], taken: [Entry]) -> Bool {
  divide(bounds, taken.size)
    and are_below(taken, bounds.size - 1)
    and every bucket, bound in bounds { bound == count_below(taken, bucket) }
}

// These three are opaque so that a proof about panics can pass them from call to call whole.
spec fn can_count(taken: [Entry], buckets: Int) -> Bool {
  opaque
  are_below(taken, buckets) and taken.size <= 1 << 56
}

spec fn are_before(taken: [Entry], end: Int) -> Bool {
  opaque
  every entry in taken { entry.ordinal < end }
}

spec fn can_distribute(taken: [Entry], bounds: [Int]) -> Bool {
  opaque
  are_bounds(bounds, taken) and every entry in taken { entry.ordinal <= 1 << 56 }
}

// Whether the bounds up to `summed` are finished, and each of the rest is its bucket's size so far.
spec fn are_tallies(bounds: [Int], taken: [Entry], done: Int, summed: Int) -> Bool {
  every at, bound in bounds {
    bound == if at <= summed { count_below(taken, at) } else { in_bucket(taken, at - 1, done).size }
  }
}

// Whether batch[start..end] has just these ordinals.
spec fn has_run(batch: [Size], start: Int, end: Int, ordinals: [Int]) -> Bool {
  0 <= start
    and end == start + ordinals.size
    and end <= batch.size
    and every at in start..end { batch[at] == ordinals[at - start] }
}

// Whether each bucket has its share of the first `done` entries, which ends at its place.
spec fn is_filled(batch: [Size], bounds: [Int], places: [Int], taken: [Entry], done: Int) -> Bool {
  places.size == bounds.size and every bucket in 0..bounds.size - 1 {
    places[bucket] <= bounds[bucket + 1]
      and has_run(batch, bounds[bucket], places[bucket], in_bucket(taken, bucket, done))
  }
}

spec fn is_distributed(batch: [Size], bounds: [Int], taken: [Entry]) -> Bool {
  batch.size == taken.size and every bucket in 0..bounds.size - 1 {
    has_run(batch, bounds[bucket], bounds[bucket + 1], in_bucket(taken, bucket, taken.size))
  }
}

// Whether only the first `count` ordinals have moved.
spec fn is_shuffled(batch: [Size], before: [Size], count: Int) -> Bool {
  0 <= count <= batch.size
    and batch.size == before.size
    and is_permutation(batch[..count], before[..count])
    and batch[count..] == before[count..]
}

// Whether each ordinal precedes all that are before it.
spec fn Core.is_best_last(self, extreme: Extreme, ordinals: [Size]) -> Bool {
  every later in 0..ordinals.size {
    every earlier in 0..later { @precedes(extreme, ordinals[later], ordinals[earlier]) }
  }
}

// Whether ordinals are in the array, and in ascending order.
spec fn Core.are_ascending(self, ordinals: [Size]) -> Bool {
  (every ordinal in ordinals { ordinal < @size() }) and every later in 0..ordinals.size {
    every earlier in 0..later { ordinals[earlier] < ordinals[later] }
  }
}

spec fn Core.are_in_slot_order(self, ordinals: [Size]) -> Bool {
  every later in 0..ordinals.size {
    every earlier in 0..later {
      @ranking.slot(ordinals[earlier]) < @ranking.slot(ordinals[later])
    }
  }
}

// Whether entries are in the array and in ascending order, and a higher bucket has better ones.
spec fn Core.are_graded(self, extreme: Extreme, taken: [Entry]) -> Bool {
  (every entry in taken { entry.ordinal < @size() })
    and (every later in 0..taken.size {
      every earlier in 0..later { taken[earlier].ordinal < taken[later].ordinal }
    })
    and every a in taken {
      every b in taken {
        a.bucket <= b.bucket or @precedes(extreme, a.ordinal, b.ordinal)
      }
    }
}

// Whether each of the first `count` buckets is in ascending order, and precedes all before it.
spec fn Core.are_apart(self, extreme: Extreme, batch: [Size], bounds: [Int], count: Int) -> Bool {
  divide(bounds, batch.size) and count < bounds.size and every bucket in 0..count {
    @is_apart(extreme, batch, bounds[bucket], bounds[bucket + 1])
  }
}

spec fn Core.is_apart(self, extreme: Extreme, batch: [Size], start: Int, end: Int) -> Bool {
  0 <= start <= end <= batch.size
    and @are_ascending(batch[start..end])
    and every a in batch[start..end] {
      every b in batch[..start] { @precedes(extreme, a, b) }
    }
}

// A job's entries come straight after those of the jobs before it.
proof fn job_is_next(jobs: [List<Member>], start: Int, job: Int) {
  spec (taken, first) = (entries(jobs, start), entries(jobs[..job], start).size)

  require 0 <= job < jobs.size
  decreases jobs.size

  claim first + jobs[job].size == entries(jobs[..job + 1], start).size
  claim first + jobs[job].size <= taken.size and every at, member in jobs[job] {
    taken[first + at]
      == (Entry { ordinal: start + job * job_size + member.offset, bucket: member.bucket })
  }

  if job + 1 < jobs.size { job_is_next(jobs[..jobs.size - 1], start, job) }
}

proof fn bucket_adds(taken: [Entry], bucket: Int, done: Int) {
  require 0 <= done <= taken.size
  decreases done
  claim count_below(taken[..done], bucket + 1)
    == count_below(taken[..done], bucket) + in_bucket(taken, bucket, done).size

  if done > 0 { bucket_adds(taken, bucket, done - 1) }
}

proof fn bucket_grows(taken: [Entry], bucket: Int, fewer: Int, more: Int) {
  require 0 <= fewer <= more <= taken.size
  decreases more
  claim in_bucket(taken, bucket, fewer).size <= in_bucket(taken, bucket, more).size

  if fewer < more { bucket_grows(taken, bucket, fewer, more - 1) }
}

spec fn copies_below(taken: [Entry], bucket: Int, ordinal: Int) -> Int {
  taken.count(entry => entry.ordinal == ordinal and entry.bucket < bucket)
}

proof fn bucket_adds_copies(taken: [Entry], bucket: Int, done: Int, ordinal: Int) {
  require 0 <= done <= taken.size
  decreases done
  claim copies_below(taken[..done], bucket + 1, ordinal)
    == copies_below(taken[..done], bucket, ordinal)
      + in_bucket(taken, bucket, done).count_of(ordinal)

  if done > 0 { bucket_adds_copies(taken, bucket, done - 1, ordinal) }
}

// The first `count` buckets have an ordinal as often as their entries do.
proof fn buckets_hold_all(batch: [Size], bounds: [Int], taken: [Entry], count: Int, ordinal: Size) {
  require are_bounds(bounds, taken), is_distributed(batch, bounds, taken), 0 <= count < bounds.size
  decreases count
  claim batch[..bounds[count]].count_of(ordinal) == copies_below(taken, count, ordinal)

  if count > 0 {
    (start, end) = (bounds[count - 1], bounds[count])
    buckets_hold_all(batch, bounds, taken, count - 1, ordinal)
    bucket_adds_copies(taken, count - 1, taken.size, ordinal)
    run_adds_copies(batch, start, end, in_bucket(taken, count - 1, taken.size), ordinal)
  }
}

proof fn run_adds_copies(batch: [Size], start: Int, end: Int, ordinals: [Int], ordinal: Size) {
  require has_run(batch, start, end, ordinals)
  decreases ordinals.size
  claim batch[..end].count_of(ordinal)
    == batch[..start].count_of(ordinal) + ordinals.count_of(ordinal)

  if start < end {
    run_adds_copies(batch, start, end - 1, ordinals[..ordinals.size - 1], ordinal)
  }
}

// Which entry a bucket's ordinal came from.
spec fn source(taken: [Entry], bucket: Int, done: Int, at: Int) -> Int {
  spec ordinals = in_bucket(taken, bucket, done)

  decreases max(done, 0)

  claim if 0 <= at < ordinals.size {
    0 <= result < done <= taken.size
      and taken[result] == (Entry { ordinal: ordinals[at], bucket })
      and in_bucket(taken, bucket, result).size == at
  }

  if done > 0 and at < in_bucket(taken, bucket, done - 1).size {
    source(taken, bucket, done - 1, at)
  } else {
    done - 1
  }
}

// Which of the first `count` buckets has a place in the batch.
spec fn bucket_at(bounds: [Int], count: Int, place: Int) -> Int {
  require 0 <= count < bounds.size
  decreases count
  claim if bounds[0] <= place < bounds[count] {
    0 <= result < count and bounds[result] <= place < bounds[result + 1]
  }

  if count > 0 and place < bounds[count - 1] {
    bucket_at(bounds, count - 1, place)
  } else {
    count - 1
  }
}

// Of two places in a batch, the later has a better ordinal, or a later one from the same bucket.
proof fn places_compare<T: Owned, L: Layout>(
  array: Core<T, L>,
  extreme: Extreme,
  batch: [Size],
  bounds: [Int],
  taken: [Entry],
  bucket: Int,
  earlier: Int,
  later: Int,
) {
  require divide(bounds, batch.size),
    is_distributed(batch, bounds, taken),
    array.are_graded(extreme, taken)
  require 0 <= bucket < bounds.size - 1,
    bounds[bucket] <= later < bounds[bucket + 1],
    0 <= earlier <= later
  claim batch[later] < array.size()
  claim if earlier < bounds[bucket] { array.precedes(extreme, batch[later], batch[earlier]) }
  claim if bounds[bucket] <= earlier < later { batch[earlier] < batch[later] }

  lower = bucket_at(bounds, bucket + 1, earlier)
  a = source(taken, lower, taken.size, earlier - bounds[lower])
  b = source(taken, bucket, taken.size, later - bounds[bucket])
  if b <= a { bucket_grows(taken, bucket, b, a) }
}

proof fn buckets_are_apart<T: Owned, L: Layout>(
  array: Core<T, L>,
  extreme: Extreme,
  batch: [Size],
  bounds: [Int],
  taken: [Entry],
  count: Int,
) {
  require divide(bounds, batch.size),
    is_distributed(batch, bounds, taken),
    array.are_graded(extreme, taken),
    0 <= count < bounds.size
  decreases count
  claim array.are_apart(extreme, batch, bounds, count)

  if count > 0 {
    (start, end) = (bounds[count - 1], bounds[count])
    prove every later in start..end {
      every earlier in 0..later + 1 {
        batch[later] < array.size()
          and if earlier < start {
            array.precedes(extreme, batch[later], batch[earlier])
          } else {
            earlier == later or batch[earlier] < batch[later]
          }
      }
    } by {
      places_compare(array, extreme, batch, bounds, taken, count - 1, earlier, later)
    }

    buckets_are_apart(array, extreme, batch, bounds, taken, count - 1)
  }
}

proof fn worse_is_an_order<T: Owned, L: Layout>(
  array: Core<T, L>,
  extreme: Extreme,
  ordinals: [Size],
) {
  require array.is_sound(), every ordinal in ordinals { ordinal < array.size() }
  claim is_strict_weak_order(ordinals, (a, b) => array.is_worse(extreme, a, b))

  // This is for an importer whose comparison may panic.
  comparisons_return(array, extreme)

  // And this, for one that also stores comparisons that may never end.
  prove every a in ordinals {
    every b in ordinals {
      array.is_worse(extreme, a, b) == (array.score(extreme, a) > array.score(extreme, b))
    }
  }
}

// If ordinals were in the order of their slots, a stable sort leaves the best last.
proof fn stable_sort_settles_ties<T: Owned, L: Layout>(
  array: Core<T, L>,
  extreme: Extreme,
  ordinals: [Size],
  unsorted: [Size],
) {
  require array.is_sound(), every ordinal in ordinals { ordinal < array.size() }
  require array.are_in_slot_order(unsorted)
  require ordinals.sorted((a, b) => array.is_worse(extreme, a, b))
  require keeps_ties(ordinals, unsorted, (a, b) => array.is_worse(extreme, a, b))
  claim array.is_best_last(extreme, ordinals)

  // This is for an importer whose comparison may panic.
  comparisons_return(array, extreme)

  // Two ordinals that tie are still in the order of their slots, and the later slot wins.
  prove every later in 0..ordinals.size {
    every earlier in 0..later { array.precedes(extreme, ordinals[later], ordinals[earlier]) }
  } by {
    // These are for an importer whose comparison may panic.
    (first, second) = (ordinals[earlier], ordinals[later])
    (first_score, second_score) = (array.score(extreme, first), array.score(extreme, second))
    prove array.is_worse(extreme, first, second) == (first_score > second_score)
    prove array.is_worse(extreme, second, first) == (second_score > first_score)
    prove second_score <= first_score
    tied_items_kept_order(ordinals, unsorted, earlier, later, (a, b) => {
      array.is_worse(extreme, a, b)
    })
  }
}
