// Sorts what a pass has collected. A counting sort groups it by bucket, and then each bucket is
// sorted by itself.
part of range_extremes

import parallel

// Threads cost more than they save on sorting a batch that's smaller than this.
const smallest_shared = 4096

// Returns the positions of the jobs' members, with the best last.
fn Core.arrange(
  self,
  extreme: Extreme,
  jobs: [List<Member>],
  start: Size,
  buckets: Size,
) -> List<Size> {
  spec taken = entries(jobs, start)
  spec is_valid = can_count(taken, buckets) and are_before(taken, @size())
  spec is_exact = is_valid and @is_sound() and @are_graded(extreme, taken)

  claim if is_valid {
    every position: Size { result.count_of(position) == copies(taken, position) }
  }

  claim if is_exact { @is_best_last(extreme, result) }

  bounds = bucket_bounds(jobs, start, buckets)
  prove if is_valid { can_distribute(taken, bounds) }
  var batch = distribute(jobs, start, bounds)
  prove every position: Size {
    if is_valid { batch.count_of(position) == copies(taken, position) }
  } by {
    if is_valid { buckets_hold_all(batch, bounds, taken, buckets, position) }
  }

  proof if is_exact {
    buckets_are_apart(self, extreme, batch, bounds, taken, buckets)
  }

  prove if is_valid {
    every position in batch { position < @size() }
  }

  // This shows that sorting them can't panic.
  prove if is_valid { bounds.is_sorted() }
  @sort_buckets(extreme, edit batch, bounds)
  batch
}

// Returns where each bucket starts, and then where the last one ends.
fn bucket_bounds(jobs: [List<Member>], _start: Size, buckets: Size) -> List<Int> {
  spec taken = entries(jobs, _start)
  spec is_valid = can_count(taken, buckets)

  claim if is_valid { result.size == buckets + 1 and are_bounds(result, taken) }

  var bounds = List.filled(buckets + 1, 0)
  spec var done = 0
  for job, members in jobs {
    invariant if is_valid {
      done == entries(jobs[..job], _start).size and are_tallies(bounds, taken, done, 0)
    }

    proof job_is_next(jobs, _start, job)
    spec first = done
    for at, member in members {
      invariant if is_valid { done == first + at and are_tallies(bounds, taken, done, 0) }

      prove if is_valid { taken[done].bucket == member.bucket }
      bounds[Int(member.bucket) + 1] += 1
      spec done += 1
    }
  }

  prove if is_valid { done == taken.size and count_below(taken, 0) == 0 }
  for bucket in 0..buckets {
    invariant if is_valid { are_tallies(bounds, taken, taken.size, bucket) }

    proof if is_valid { bucket_adds(taken, bucket, taken.size) }
    bounds[bucket + 1] += bounds[bucket]
  }

  bounds
}

// Returns the positions of the jobs' members, bucket by bucket.
fn distribute(jobs: [List<Member>], start: Size, bounds: [Int]) -> List<Size> {
  spec taken = entries(jobs, start)
  spec is_valid = can_distribute(taken, bounds)

  claim if is_valid { is_distributed(result, bounds, taken) }

  var batch = List<Size>.filled(bounds[bounds.size - 1], 0), places = copy bounds
  spec var done = 0
  for job, members in jobs {
    invariant if is_valid {
      done == entries(jobs[..job], start).size and is_filled(batch, bounds, places, taken, done)
    }

    proof job_is_next(jobs, start, job)
    spec first = done
    for at, member in members {
      invariant if is_valid {
        done == first + at and is_filled(batch, bounds, places, taken, done)
      }

      // This shows that the sum can't overflow.
      prove if is_valid {
        taken[done].position == start + job * job_size + member.offset
      }

      (position, bucket) = (start + job * job_size + member.offset, Int(member.bucket))
      proof if is_valid { bucket_adds(taken, bucket, taken.size) }
      proof if is_valid { bucket_grows(taken, bucket, done + 1, taken.size) }

      // And this, that the bucket has room.
      prove if is_valid { bucket < places.size and 0 <= places[bucket] < batch.size }
      batch[places[bucket]] = position
      places[bucket] += 1
      spec done += 1
    }
  }

  batch
}

// allow(slow-guard): one look at each position costs little beside sorting them.
fn Core.sort_buckets(self, extreme: Extreme, edit batch: [Size], bounds: [Int]) {
  spec is_exact = @is_sound() and @are_apart(extreme, old batch, bounds, bounds.size - 1)

  require bounds.first() == 0, bounds.is_sorted(), bounds.last() == batch.size
  require batch.all(position => position < @size())
  claim never panics
  claim is_permutation(batch, old batch)
  claim if is_exact { @is_best_last(extreme, batch) }

  if batch.size < smallest_shared {
    for bucket in 0..bounds.size - 1 {
      invariant is_shuffled(batch, old batch, bounds[bucket])

      @sort_best_last(extreme, edit batch[bounds[bucket]..bounds[bucket + 1]])
    }
  } else {
    parallel.parts(edit batch, bounds, (bucket, edit positions) => {
      invariant is_shuffled(batch, old batch, bounds[bucket])
      invariant if is_exact { @is_best_last(extreme, batch[..bounds[bucket]]) }

      @sort_best_last(extreme, edit positions)
    })
  }
}

// Sorts positions that are in ascending order. The sort is stable, so it can leave ties alone.
fn Core.sort_best_last(self, extreme: Extreme, edit positions: [Size]) {
  spec is_exact = @is_sound() and @are_ascending(old positions)

  require positions.all(position => position < @size())
  claim never panics
  claim is_permutation(positions, old positions)
  claim if is_exact { @is_best_last(extreme, positions) }

  for position in positions { @ranking.prefetch_by_ordinal(position) }
  if @ranking.ties is :leftmost { positions.reverse() }
  prove every position in positions { position < @size() }
  prove if is_exact {
    every later in 0..positions.size {
      every earlier in 0..later {
        @ranking.slot(positions[earlier]) < @ranking.slot(positions[later])
      }
    }
  }

  spec unsorted = positions
  match extreme {
    :min => @sort_worst_first(:min, edit positions)
    :max => @sort_worst_first(:max, edit positions)
  }

  proof if is_exact { stable_sort_settles_ties(self, extreme, positions, unsorted) }
}

// allow(slow-guard): one look at each position costs little beside sorting them.
inline fn Core.sort_worst_first(self, extreme: Extreme, edit positions: [Size]) {
  require positions.all(position => position < @size())
  claim never panics
  claim is_permutation(positions, old positions)
  claim if @is_sound() { positions.sorted((a, b) => @is_worse(extreme, a, b)) }
  claim if @is_sound() {
    keeps_ties(positions, old positions, (a, b) => @is_worse(extreme, a, b))
  }

  proof if @is_sound() { worse_is_an_order(self, extreme, positions) }
  positions.sort_with((a, b) => @is_worse(extreme, a, b))
}

inline fn Core.is_worse(self, extreme: Extreme, a: Size, b: Size) -> Bool {
  require a < @size(), b < @size()
  claim never panics
  claim if @is_sound() { result == (@score(extreme, a) > @score(extreme, b)) }

  proof if @is_sound() { scores_agree(self, extreme, a, b) }
  @ranking.is_better_by_ordinal(extreme, b, a)
}
