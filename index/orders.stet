// The terms that the index's claims are written in. None of this is compiled.
//
// An Order is a table of all that the comparison would say. It gives each item a *reach*, which the
// masks record whatever the comparison is. If that's a proper one, it also gives each a *score*,
// and an item then reaches up to the first later one whose score is as good.
//
// The index can't keep its Order, since a program can't prove a proof-only value that calls its
// comparison. So a query makes its claims for every Order that the index agrees with.
part order_lemmas

import ../returning { returns_true }
import ./masks { Extreme }
import ./search { is_hit }

pub spec data Order { answers: List<List<Bool>> = [] }

// The table of a comparison of `size` items.
pub spec fn order_of(size: Size, is_less: fn(Size, Size) -> Bool) -> Order {
  opaque

  claim result.size() == size and result.is_of(is_less)

  slots = range_list(0, size)
  Order { answers: slots.map(a => slots.map(b => says_less(is_less, Size(a), Size(b)))) }
}

// Whether the comparison returns true. It might not return at all.
spec fn says_less(is_less: fn(Size, Size) -> Bool, a: Size, b: Size) -> Bool {
  returns_true(() => is_less(a, b))
}

pub spec fn Order.size(self) -> Int { @answers.size }

pub spec fn Order.is_less(self, a: Int, b: Int) -> Bool {
  opaque
  0 <= a < @answers.size and 0 <= b < @answers[a].size and @answers[a][b]
}

// Whether this is the table of that comparison.
pub spec fn Order.is_of(self, is_less: fn(Size, Size) -> Bool) -> Bool {
  @size() <= 1 << 56 and @is_square() and every a in 0..@size() {
    every b in 0..@size() { says_less(is_less, a, b) == @is_less(a, b) }
  }
}

pub spec fn Order.is_square(self) -> Bool {
  opaque
  every row in @answers { row.size == @size() }
}

// Whether the item at a is strictly nearer to the extreme than the item at b.
pub spec fn Order.is_better(self, extreme: Extreme, a: Int, b: Int) -> Bool {
  if extreme is :min { @is_less(a, b) } else { @is_less(b, a) }
}

// The last slot that an item survives to.
pub spec fn Order.reach(self, extreme: Extreme, item: Int) -> Int {
  opaque

  claim item <= result <= max(item, @size() - 1)

  @reach_from(extreme, item, item + 1)
}

// The same, once it has survived to just before `rival`. If it beats that, it isn't compared again
// for as long as the rival survives.
pub spec fn Order.reach_from(self, extreme: Extreme, item: Int, rival: Int) -> Int {
  opaque

  decreases max(@size() - rival, 0)
  claim rival - 1 <= result < max(rival, @size())

  if rival >= @size() or not @outlives(extreme, item, rival) { return rival - 1 }
  @reach_from(extreme, item, @reach_from(extreme, rival, rival + 1) + 1)
}

// If a faulty comparison calls each of two neighbors less than the other, they count as a rise.
pub spec fn Order.outlives(self, extreme: Extreme, item: Int, rival: Int) -> Bool {
  @is_better(extreme, item, rival)
    and not (extreme is :max and rival == item + 1 and @is_less(item, rival))
}

// The number of items before `end` that are less than this one.
spec fn Order.rank(self, item: Int, end: Int) -> Int {
  decreases max(end, 0)

  if end <= 0 { 0 } else { @rank(item, end - 1) + Int(@is_less(end - 1, item)) }
}

// The lower an item's score is, the nearer it is to the extreme.
pub spec fn Order.score(self, extreme: Extreme, item: Int) -> Int {
  opaque
  if extreme is :min { @rank(item, @size()) } else { -@rank(item, @size()) }
}

// Whether the comparison goes by the ranks.
pub spec fn Order.is_proper(self) -> Bool {
  opaque
  every a in 0..@size() {
    every b in 0..@size() { @is_less(a, b) == (@rank(a, @size()) < @rank(b, @size())) }
  }
}

pub spec fn Order.is_strict_weak(self) -> Bool {
  every a in 0..@size() {
    every b in 0..@size() {
      not @is_less(a, b)
        or not @is_less(b, a) and every c in 0..@size() { @is_less(a, c) or @is_less(c, b) }
    }
  }
}

// Whether a is b, or wins against it. A tie goes to the later item.
pub spec fn Order.prevails(self, extreme: Extreme, a: Int, b: Int) -> Bool {
  @score(extreme, a) < @score(extreme, b) or @score(extreme, a) == @score(extreme, b) and a >= b
}

// Whether a slot is the winner of first..=last.
pub spec fn Order.wins(self, extreme: Extreme, winner: Int, first: Int, last: Int) -> Bool {
  first <= winner <= last and every other in first..last + 1 { @prevails(extreme, winner, other) }
}

// Whether no item in start..end survives to `slot`.
pub spec fn Order.none_reach(self, extreme: Extreme, start: Int, end: Int, slot: Int) -> Bool {
  every item in start..end { @reach(extreme, item) < slot }
}

// Whether an item that's as good as a hit is always a hit too.
pub spec fn Order.is_threshold(self, extreme: Extreme, matches: fn(Size) -> Bool) -> Bool {
  every a in 0..@size() {
    every b in 0..@size() {
      is_hit(matches, a) or not is_hit(matches, b) or @score(extreme, b) < @score(extreme, a)
    }
  }
}

// Whether no item in start..end has a better score than this one.
pub spec fn Order.none_better(self, extreme: Extreme, start: Int, end: Int, item: Int) -> Bool {
  every other in start..end { @score(extreme, item) <= @score(extreme, other) }
}
