// Sorts what a pass has collected. A counting sort groups it by bucket, and then each bucket is
// sorted by itself.
part of range_extremes

import parallel

// Threads cost more than they save on sorting a batch that's smaller than this.
const smallest_shared = 4096

// Returns the ordinals of the jobs' members, with the best last.
fn Core.arrange(
  self,
  extreme: Extreme,
  jobs: [List<Member>],
  start: Size,
  buckets: Size,
) -> List<Size> {
  spec taken = entries(jobs, start)
  spec is_valid = can_count(taken, buckets) and are_before(taken, @size())
  spec is_exact = is_valid and @is_sound() and @are_graded(extreme, taken)

  claim if is_valid {
    every ordinal: Size { result.count_of(ordinal) == copies(taken, ordinal) }
  }

  claim if is_exact { @is_best_last(extreme, result) }

  bounds = bucket_bounds(jobs, start, buckets)
  prove if is_valid { can_distribute(taken, bounds) }
  var batch = distribute(jobs, start, bounds)
  prove every ordinal: Size {
    if is_valid { batch.count_of(ordinal) == copies(taken, ordinal) }
  } by {
    if is_valid { buckets_hold_all(batch, bounds, taken, buckets, ordinal) }
  }

  proof if is_exact {
    buckets_are_apart(self, extreme, batch, bounds, taken, buckets)
  }

  prove if is_valid {
    every ordinal in batch { ordinal < @size() }
  }

  // This shows that sorting them can't panic.
  prove if is_valid { bounds.is_sorted() }
  @sort_buckets(extreme, edit batch, bounds)
  batch
}

// Returns where each bucket starts, and then where the last one ends.
fn bucket_bounds(jobs: [List<Member>], _start: Size, buckets: Size) -> List<Int> {
  spec taken = entries(jobs, _start)
  spec is_valid = can_count(taken, buckets)

  claim if is_valid { result.size == buckets + 1 and are_bounds(result, taken) }

  var bounds = List.filled(buckets + 1, 0)
  spec var done = 0
  for job, members in jobs {
    invariant if is_valid {
      done == entries(jobs[..job], _start).size and are_tallies(bounds, taken, done, 0)
    }

    proof job_is_next(jobs, _start, job)
    spec first = done
    for at, member in members {
      invariant if is_valid { done == first + at and are_tallies(bounds, taken, done, 0) }

      prove if is_valid { taken[done].bucket == member.bucket }
      bounds[Int(member.bucket) + 1] += 1
      spec done += 1
    }
  }

  prove if is_valid { done == taken.size and count_below(taken, 0) == 0 }
  for bucket in 0..buckets {
    invariant if is_valid { are_tallies(bounds, taken, taken.size, bucket) }

    proof if is_valid { bucket_adds(taken, bucket, taken.size) }
    bounds[bucket + 1] += bounds[bucket]
  }

  bounds
}

// Returns the ordinals of the jobs' members, bucket by bucket.
fn distribute(jobs: [List<Member>], start: Size, bounds: [Int]) -> List<Size> {
  spec taken = entries(jobs, start)
  spec is_valid = can_distribute(taken, bounds)

  claim if is_valid { is_distributed(result, bounds, taken) }

  var batch = List<Size>.filled(bounds[bounds.size - 1], 0), places = copy bounds
  spec var done = 0
  for job, members in jobs {
    invariant if is_valid {
      done == entries(jobs[..job], start).size and is_filled(batch, bounds, places, taken, done)
    }

    proof job_is_next(jobs, start, job)
    spec first = done
    for at, member in members {
      invariant if is_valid {
        done == first + at and is_filled(batch, bounds, places, taken, done)
      }

      // This shows that the sum can't overflow.
      prove if is_valid {
        taken[done].ordinal == start + job * job_size + member.offset
      }

      (ordinal, bucket) = (start + job * job_size + member.offset, Int(member.bucket))
      proof if is_valid { bucket_adds(taken, bucket, taken.size) }
      proof if is_valid { bucket_grows(taken, bucket, done + 1, taken.size) }

      // And this, that the bucket has room.
      prove if is_valid { bucket < places.size and 0 <= places[bucket] < batch.size }
      batch[places[bucket]] = ordinal
      places[bucket] += 1
      spec done += 1
    }
  }

  batch
}

// allow(slow-guard): one look at each ordinal costs little beside sorting them.
fn Core.sort_buckets(self, extreme: Extreme, edit batch: [Size], bounds: [Int]) {
  spec is_exact = @is_sound() and @are_apart(extreme, old batch, bounds, bounds.size - 1)

  require bounds.first() == 0, bounds.is_sorted(), bounds.last() == batch.size
  require batch.all(ordinal => ordinal < @size())
  claim never panics
  claim is_permutation(batch, old batch)
  claim if is_exact { @is_best_last(extreme, batch) }

  if batch.size < smallest_shared {
    for bucket in 0..bounds.size - 1 {
      invariant is_shuffled(batch, old batch, bounds[bucket])

      @sort_best_last(extreme, edit batch[bounds[bucket]..bounds[bucket + 1]])
    }
  } else {
    parallel.parts(edit batch, bounds, (bucket, edit ordinals) => {
      invariant is_shuffled(batch, old batch, bounds[bucket])
      invariant if is_exact { @is_best_last(extreme, batch[..bounds[bucket]]) }

      @sort_best_last(extreme, edit ordinals)
    })
  }
}

// Sorts ordinals that are in ascending order. The sort is stable, so it can leave ties alone.
fn Core.sort_best_last(self, extreme: Extreme, edit ordinals: [Size]) {
  spec is_exact = @is_sound() and @are_ascending(old ordinals)

  require ordinals.all(ordinal => ordinal < @size())
  claim never panics
  claim is_permutation(ordinals, old ordinals)
  claim if is_exact { @is_best_last(extreme, ordinals) }

  for ordinal in ordinals { @ranking.prefetch_by_ordinal(ordinal) }
  if @ranking.ties is :leftmost { ordinals.reverse() }
  prove every ordinal in ordinals { ordinal < @size() }
  prove if is_exact { @are_in_slot_order(ordinals) }
  match extreme {
    :min => @sort_worst_first(:min, edit ordinals)
    :max => @sort_worst_first(:max, edit ordinals)
  }
}

// allow(slow-guard): one look at each ordinal costs little beside sorting them.
inline fn Core.sort_worst_first(self, extreme: Extreme, edit ordinals: [Size]) {
  require ordinals.all(ordinal => ordinal < @size())
  claim never panics
  claim is_permutation(ordinals, old ordinals)
  claim if @is_sound() { ordinals.sorted((a, b) => @is_worse(extreme, a, b)) }
  claim if @is_sound() {
    keeps_ties(ordinals, old ordinals, (a, b) => @is_worse(extreme, a, b))
  }

  // This has to be here, since an importer's proof can't carry `keeps_ties` to the caller.
  claim if @is_sound() and @are_in_slot_order(old ordinals) {
    @is_best_last(extreme, ordinals)
  } by {
    stable_sort_settles_ties(self, extreme, ordinals, old ordinals)
  }

  // This is for an importer that stores several comparisons that may panic.
  proof comparisons_return(self, extreme)
  proof if @is_sound() { worse_is_an_order(self, extreme, ordinals) }
  ordinals.sort_with((a, b) => @is_worse(extreme, a, b))
}

inline fn Core.is_worse(self, extreme: Extreme, a: Size, b: Size) -> Bool {
  require a < @size(), b < @size()
  claim never panics
  claim if @is_sound() { result == (@score(extreme, a) > @score(extreme, b)) }

  proof if @is_sound() { scores_agree(self, extreme, a, b) }
  @ranking.is_better_by_ordinal(extreme, b, a)
}
