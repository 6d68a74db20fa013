// Relies on what the package claims of each call, for records with a comparison of their own.
import me/range_extremes { Listing, RangeExtremes, Span }

// slow/every_call.sh also tries this without its limits, so that the comparison could overflow.
type Cents = Int where 0 <= it <= 1_000_000

data Offer { price: Cents, postage: Cents }

fn is_cheaper(a: Offer, b: Offer) -> Bool { a.price + a.postage < b.price + b.postage }

fn is_modest(offer: Offer) -> Bool {
  0 <= offer.price <= 1_000_000 and 0 <= offer.postage <= 1_000_000
}

type Goal = cheap | dear

spec fn is_better(goal: Goal, a: Offer, b: Offer) -> Bool {
  match goal {
    :cheap => a.price + a.postage < b.price + b.postage
    :dear => a.price + a.postage > b.price + b.postage
  }
}

fn best(offers: [Offer], goal: Goal, start: Size, end: Size) -> Size? {
  require start < end <= offers.size, offers.all(is_modest)
  claim result is some(found)
    and start <= found < end
    and (every other in start..found { is_better(goal, offers[found], offers[other]) })
    and every other in found..end { not is_better(goal, offers[other], offers[found]) }

  array = RangeExtremes(copy offers, is_cheaper)
  if goal is :cheap { array.min_position(start, end) } else { array.max_position(start, end) }
}

fn previous_better(offers: [Offer], goal: Goal, position: Size) -> Size? {
  require position < offers.size, offers.all(is_modest)
  claim if result is some(found) {
    found < position and is_better(goal, offers[found], offers[position])
  }

  claim every other in (result else -1) + 1..position {
    not is_better(goal, offers[other], offers[position])
  }

  array = RangeExtremes(copy offers, is_cheaper)
  if goal is :cheap { array.previous_smaller(position) } else { array.previous_larger(position) }
}

fn next_better(offers: [Offer], goal: Goal, position: Size) -> Size? {
  require position < offers.size, offers.all(is_modest)
  claim if result is some(found) {
    position < found < offers.size and is_better(goal, offers[found], offers[position])
  }

  claim every other in position..(result else offers.size) {
    not is_better(goal, offers[other], offers[position])
  }

  array = RangeExtremes(copy offers, is_cheaper)
  if goal is :cheap { array.next_smaller(position) } else { array.next_larger(position) }
}

fn span(offers: [Offer], goal: Goal, position: Size) -> Span {
  require position < offers.size, offers.all(is_modest)
  claim result.start <= position < result.end <= offers.size
  claim every other in result.start..result.end {
    not is_better(goal, offers[other], offers[position])
  }

  claim result.start == 0 or not is_better(goal, offers[position], offers[result.start - 1])
  claim result.end == offers.size or is_better(goal, offers[result.end], offers[position])

  array = RangeExtremes(copy offers, is_cheaper)
  if goal is :cheap { array.span_as_min(position) } else { array.span_as_max(position) }
}

fn best_first(array: RangeExtremes<Offer>, goal: Goal) -> Listing<Offer> {
  size = array.size()
  if goal is :cheap { array.smallest_first(0, size) } else { array.largest_first(0, size) }
}

fn two_best(offers: [Offer], goal: Goal) -> (Size, Size)? {
  require offers.size >= 2, offers.all(is_modest)
  claim result is some((first, second))
    and first != second
    and not is_better(goal, offers[second], offers[first])
    and every other, offer in offers {
      other == first or not is_better(goal, offer, offers[second])
    }

  array = RangeExtremes(copy offers, is_cheaper)
  var listing = best_first(array, goal)
  first = try listing.next()
  (first, try listing.next())
}

// This holds of any array, whatever its comparison says.
fn listed(array: RangeExtremes<Offer>, goal: Goal) -> List<Size> {
  claim every position: Size { result.count_of(position) == Int(position < array.size()) }

  var listing = best_first(array, goal), positions = List<Size>()
  while listing.next() is some(found) {
    invariant listing.is_valid()
    invariant every position: Size {
      positions.count_of(position) + listing.pending(position) == Int(position < array.size())
    }

    positions.push(found)
  }

  positions
}

fn main() {
  offers = [Offer { price: 10, postage: 9 }, Offer { price: 12, postage: 3 }]
  for goal in Goal.all {
    found = [
      best(offers, goal, 0, 2),
      previous_better(offers, goal, 1),
      next_better(offers, goal, 0),
    ]
    Console.print("{found} {span(offers, goal, 0)} {[two_best(offers, goal)]}")
    Console.print("{listed(RangeExtremes(copy offers, is_cheaper), goal)}")
  }
}
