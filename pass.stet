// One pass over a range, which takes the ordinals of the next batch out of those that are left.
part of range_extremes

import masks as bit_masks { bitmask_x64 }
import ./index/bits { is_set }

// A pass skips this many words of ordinals at once if even their winner misses the limit.
const section_words = 16

// A thread is given this many words of ordinals at a time, which a u16 can count.
const job_words = 1024
const job_size = 64 * job_words

// An ordinal that's in the next batch. It's counted from the start of its job.
type Member { offset: u16, bucket: u8 }

// Takes the ordinals that `limit` doesn't beat out of `words`, whose first bit is for `start`, and
// returns those of each job. An ordinal's bucket is the number of pivots that it beats.
// allow(slow-guard): it tests only the pivots, and the bits after the array's end.
fn Core.collect(
  self,
  extreme: Extreme,
  edit words: [u64],
  start: Size,
  limit: Size?,
  pivots: [Size],
) -> List<List<Member>> {
  require @can_collect(words, start, limit, pivots)
  claim never panics
  claim are_moved(old words, words, start, entries(result, start))
  claim @are_collected(
    extreme,
    entries(result, start),
    start,
    start + 64 * words.size,
    limit,
    pivots,
  )
  claim @are_beaten(extreme, words, start, words.size, limit)

  var jobs = List.filled(words.size.ceil_div(job_words), List<Member>())
  parallel.each_index(jobs.size, job => {
    spec done = min(job * job_words, words.size)
    spec taken = entries(jobs[..job], start)

    invariant every at in done..words.size { words[at] == (old words)[at] }
    invariant are_moved(old words, words, start, taken)
    invariant @are_collected(extreme, taken, start, start + 64 * done, limit, pivots)

    // This is what lets a batch be yielded before all that it leaves.
    invariant @are_beaten(extreme, words, start, done, limit)

    edit own = words.chunk_up_to(job, job_words)
    jobs[job] = @collect_job(extreme, edit own, start + job * job_size, limit, pivots)
  })

  jobs
}

// Whether all that a pass would look at is in the array.
fn Core.can_collect(self, words: [u64], start: Size, limit: Size?, pivots: [Size]) -> Bool {
  start + 64 * (words.size - 1) < @size()
    and bits.are_clear_from(words, @size() - start)
    and (limit else -1) < @size()
    and pivots.size <= bucket_count
    and pivots.all(pivot => pivot < @size())
}

// The same for the words of one job.
simd fn Core.collect_job(
  self,
  extreme: Extreme,
  edit words: [u64],
  start: Size,
  limit: Size?,
  pivots: [Size],
) -> List<Member> {
  require words.size <= job_words, @can_collect(words, start, limit, pivots)
  claim never panics
  claim are_moved(old words, words, start, job_entries(result, start))
  claim @are_collected(
    extreme,
    job_entries(result, start),
    start,
    start + 64 * words.size,
    limit,
    pivots,
  )
  claim @are_beaten(extreme, words, start, words.size, limit)

  var members = List<Member>()
  for section in 0..words.size.ceil_div(section_words) {
    spec done = min(section * section_words, words.size)

    invariant every at in done..words.size { words[at] == (old words)[at] }
    invariant are_moved(old words, words, start, job_entries(members, start))
    invariant @are_collected(
      extreme,
      job_entries(members, start),
      start,
      start + 64 * done,
      limit,
      pivots,
    )
    invariant @are_beaten(extreme, words, start, done, limit)

    (low, high) = (section * section_words, min((section + 1) * section_words, words.size))
    if limit is some(worst) and @beats_all(extreme, worst, start + low * 64, start + high * 64) {
      continue
    }

    for at in low..high {
      invariant every later in at..words.size { words[later] == (old words)[later] }
      invariant are_moved(old words, words, start, job_entries(members, start))
      invariant @are_collected(
        extreme,
        job_entries(members, start),
        start,
        start + 64 * at,
        limit,
        pivots,
      )
      invariant @are_beaten(extreme, words, start, at, limit)

      first = start + at * 64
      wanted = if limit is some(worst) { @unbeaten(extreme, first, worst) } else { ~u64(0) }
      found = bits.extract(edit words[at], wanted)
      @add_members(extreme, edit members, start, first, found, limit, pivots)
    }
  }

  members
}

// Adds a member for each bit of `word`, whose first bit is for `first`.
inline fn Core.add_members(
  self,
  extreme: Extreme,
  edit members: List<Member>,
  start: Size,
  first: Size,
  word: u64,
  _limit: Size?,
  pivots: [Size],
) {
  spec before = job_entries(old members, start)

  spec is_valid = @are_collected(extreme, before, start, first, _limit, pivots)
    and if @can_rank(_limit, pivots) {
      every bit in 0..64 {
        not has_bit(word, bit) or not @misses(extreme, first + bit, _limit)
      }
    }

  claim if is_valid {
    @are_collected(extreme, job_entries(members, start), start, first + 64, _limit, pivots)
  }

  claim if is_valid {
    every ordinal: Int {
      copies(job_entries(members, start), ordinal)
        == copies(before, ordinal) + Int(has_bit(word, ordinal - first))
    }
  }

  var rest = word
  spec var done = 0
  while rest != 0 {
    invariant 0 <= done <= 64
    invariant every bit in 0..64 { has_bit(rest, bit) == (bit >= done and has_bit(word, bit)) }
    invariant if is_valid {
      @are_collected(extreme, job_entries(members, start), start, first + done, _limit, pivots)
    }

    invariant if is_valid {
      every ordinal: Int {
        copies(job_entries(members, start), ordinal)
          == copies(before, ordinal)
            + Int(ordinal < first + done and has_bit(word, ordinal - first))
      }
    }

    decreases rest

    ordinal = first + bits.lowest(rest)
    bucket = @bucket_of(extreme, ordinal, pivots)
    prove if is_valid and @can_rank(_limit, pivots) and ordinal < @size() {
      @belongs(extreme, ordinal, bucket, _limit, pivots)
    }

    spec earlier = job_entries(members, start)
    members.push(Member { offset: u16(ordinal - start), bucket: u8(bucket) })
    prove if is_valid {
      job_entries(members, start) == earlier + [Entry { ordinal, bucket }]
    }

    spec done = ordinal - first + 1
    rest = bits.without_lowest(rest)
  }
}

inline fn Core.bucket_of(self, extreme: Extreme, ordinal: Size, pivots: [Size]) -> Size {
  claim result <= pivots.size
  claim if @can_rank(ordinal, pivots) { @belongs(extreme, ordinal, result, none, pivots) }

  prove if @can_rank(ordinal, pivots) {
    every pivot in pivots {
      @beats(extreme, ordinal, pivot) == @precedes(extreme, ordinal, pivot)
    }
  }

  pivots.partition_point(pivot => @beats(extreme, ordinal, pivot))
}

// Whether `limit` beats all of the ordinals in start..end that the array has.
inline fn Core.beats_all(self, extreme: Extreme, limit: Size, start: Size, end: Size) -> Bool {
  require limit < @size(), start < min(end, @size())
  claim never panics
  claim if result and @is_sound() {
    every other in start..min(end, @size()) { @precedes(extreme, limit, other) }
  }

  @beats(extreme, limit, @winner(extreme, start, min(end, @size())))
}

// Returns a bit for each of the 64 ordinals from `first` on that `limit` doesn't beat.
inline fn Core.unbeaten(self, extreme: Extreme, first: Size, limit: Size) -> u64 {
  claim before Comparison<T>.is_less(_, x, y) { @ranking.is_present(x) and @ranking.is_present(y) }
  claim if @is_sound() and limit < @size() {
    every bit in 0..64 {
      has_bit(result, bit) == (first + bit < @size() and not @precedes(extreme, limit, first + bit))
    }
  }

  // Items with holes among them aren't in a row.
  if L.has_holes or first <= limit < first + 64 or first + 64 > @size() {
    return bitmask_x64(at => first + at < @size() and not @beats(extreme, limit, first + at))
  }

  // They're all on one side of it, so one comparison suits them all, and may be vectorized.
  (row, item) = (@ranking.items[first..first + 64], @ranking.items[limit])
  proof scores_agree_around(self, extreme, limit)
  is_favored = @ranking.favors(first, limit)
  answers = if is_favored == (extreme is :min) {
    bitmask_x64(at => @ranking.comparison.is_less(item, row[at]))
  } else {
    bitmask_x64(at => @ranking.comparison.is_less(row[at], item))
  }

  prove if @is_sound() {
    every bit in 0..64 {
      (has_bit(answers, bit) == is_favored) == @precedes(extreme, limit, first + bit)
    }
  } by {
    prove every bit in 0..64 {
      (has_bit(answers, bit) == is_favored) == @precedes(extreme, limit, first + bit)
    } by {
      scores_agree(self, extreme, limit, first + bit)
    }
  }

  if is_favored { ~answers } else { answers }
}
