// Relies on the order of a listing from either end, with a comparison that can overflow.
import me/range_extremes { RangeExtremes }

data Offer { price: Int, postage: Int }

fn is_cheaper(a: Offer, b: Offer) -> Bool { a.price + a.postage < b.price + b.postage }

type Goal = cheap | dear

spec fn is_as_good(goal: Goal, a: Offer, b: Offer) -> Bool {
  match goal {
    :cheap => a.price + a.postage <= b.price + b.postage
    :dear => a.price + a.postage >= b.price + b.postage
  }
}

fn two_best(offers: [Offer], goal: Goal) -> (Size, Size)? {
  require offers.size >= 2
  require offers.all(offer => 0 <= offer.price <= 1_000_000 and 0 <= offer.postage <= 1_000_000)
  claim result is some((first, second))
    and first != second
    and is_as_good(goal, offers[first], offers[second])
    and every other, offer in offers { other == first or is_as_good(goal, offers[second], offer) }

  array = RangeExtremes(copy offers, is_cheaper)
  var listing = match goal {
    :cheap => array.smallest_first(0, offers.size)
    :dear => array.largest_first(0, offers.size)
  }

  first = try listing.next()
  (first, try listing.next())
}

fn main() {
  offers = [(10, 9), (12, 3), (20, 0)].map(((price, postage)) => Offer { price, postage })
  for goal in Goal.all {
    (first, second) = two_best(offers, goal) else panic("there are two")
    Console.print("{first} {second}")
  }
}
