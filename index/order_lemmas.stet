// What follows from an Order's definitions.
part of orders

// A comparison has only one table.
pub proof fn is_the_table(order: Order, size: Size, is_less: fn(Size, Size) -> Bool) {
  spec table = order_of(size, is_less)

  require order.size() == size, order.is_of(is_less)

  claim identical(order, table)
}

pub proof fn strict_weak_is_proper(order: Order) {
  spec size = order.size()

  require order.is_strict_weak()

  claim order.is_proper()

  prove every a in 0..size {
    every b in 0..size {
      order.is_less(a, b) == (order.rank(a, size) < order.rank(b, size))
    }
  } by {
    // Whatever is less than the lesser of two items is less than the other too.
    if order.is_less(a, b) {
      ranks_follow(order, a, b, size)
    } else {
      ranks_follow(order, b, a, size)
    }
  }
}

proof fn ranks_follow(order: Order, a: Int, b: Int, end: Int) {
  require order.is_strict_weak(), 0 <= a < order.size(), 0 <= b < order.size()
  require 0 <= end <= order.size(), not order.is_less(b, a)
  decreases end
  claim order.rank(a, end) + Int(a < end and order.is_less(a, b)) <= order.rank(b, end)

  if end > 0 { ranks_follow(order, a, b, end - 1) }
}

pub proof fn scores_decide(order: Order, a: Int, b: Int) {
  about order.is_proper(), order.is_less(a, b)

  require order.is_proper(), 0 <= a < order.size(), 0 <= b < order.size()

  claim order.is_less(a, b) == (order.score(:min, a) < order.score(:min, b))
  claim order.is_less(a, b) == (order.score(:max, b) < order.score(:max, a))
}

// An item is better than all that it reaches, and no better than the next.
pub proof fn reach_follows_scores(order: Order, extreme: Extreme, item: Int) {
  spec reach = order.reach(extreme, item)

  require order.is_proper(), 0 <= item < order.size()

  claim order.wins(extreme, item, item, reach)
  claim reach + 1 == order.size() or order.prevails(extreme, reach + 1, item)

  reach_from_follows_scores(order, extreme, item, item + 1)
}

proof fn reach_from_follows_scores(order: Order, extreme: Extreme, item: Int, rival: Int) {
  spec reach = order.reach_from(extreme, item, rival)

  require order.is_proper(), 0 <= item < rival <= order.size()
  decreases order.size() - rival

  claim every other in rival..reach + 1 { order.prevails(extreme, item, other) }
  claim reach + 1 == order.size() or order.prevails(extreme, reach + 1, item)

  if rival < order.size() and order.outlives(extreme, item, rival) {
    reach_from_follows_scores(order, extreme, rival, rival + 1)
    reach_from_follows_scores(order, extreme, item, order.reach_from(extreme, rival, rival + 1) + 1)
  }
}

// A range is won by its first item that survives to its end.
pub proof fn first_survivor_wins(
  order: Order,
  extreme: Extreme,
  found: Int,
  first: Int,
  last: Int,
) {
  require order.is_proper(), 0 <= first <= found <= last < order.size()
  require order.none_reach(extreme, first, found, last), order.reach(extreme, found) >= last
  claim order.wins(extreme, found, first, last)

  reach_follows_scores(order, extreme, found)
  winner_extends(order, extreme, found, first, found, last)
}

// The winner of start..=last also wins against earlier items that don't survive to `last`.
pub proof fn winner_extends(
  order: Order,
  extreme: Extreme,
  winner: Int,
  first: Int,
  start: Int,
  last: Int,
) {
  require order.is_proper(), 0 <= first <= start, last < order.size()
  require order.none_reach(extreme, first, start, last), order.wins(extreme, winner, start, last)
  decreases start - first
  claim order.wins(extreme, winner, first, last)

  reach_follows_scores(order, extreme, first)
  if first < start {
    winner_extends(order, extreme, winner, first + 1, start, last)
  }
}

// An item survives for as long as any that it reaches does.
pub proof fn reaches_nest(order: Order, extreme: Extreme, item: Int, rival: Int, inner: Int) {
  require rival <= inner <= order.reach_from(extreme, item, rival)
  decreases inner - rival
  claim order.reach(extreme, inner) <= order.reach_from(extreme, item, rival)

  if order.reach(extreme, rival) < inner {
    reaches_nest(order, extreme, item, order.reach(extreme, rival) + 1, inner)
  }
}

// The last item that survives to a slot was compared with it, whatever the comparison is.
pub proof fn last_survivor_is_better(order: Order, extreme: Extreme, item: Int, slot: Int) {
  require item < slot <= order.reach(extreme, item)
  require order.none_reach(extreme, item + 1, slot, slot)
  claim order.is_better(extreme, item, slot)

  meets(order, extreme, item, item + 1, slot)
}

proof fn meets(order: Order, extreme: Extreme, item: Int, rival: Int, slot: Int) {
  require rival <= slot <= order.reach_from(extreme, item, rival)
  require order.none_reach(extreme, rival, slot, slot)
  decreases slot - rival
  claim order.is_better(extreme, item, slot)

  if rival < slot {
    meets(order, extreme, item, order.reach(extreme, rival) + 1, slot)
  }
}
