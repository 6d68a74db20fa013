// Relies on the order of a listing, with a comparison that can overflow.
import me/range_extremes { RangeExtremes }

data Offer { price: Int, postage: Int }

fn is_cheaper(a: Offer, b: Offer) -> Bool { a.price + a.postage < b.price + b.postage }

spec fn total(offer: Offer) -> Int { offer.price + offer.postage }

fn two_cheapest(offers: [Offer]) -> (Size, Size)? {
  require offers.size >= 2
  require offers.all(offer => 0 <= offer.price <= 1_000_000 and 0 <= offer.postage <= 1_000_000)
  claim result is some((first, second))
    and first != second
    and total(offers[first]) <= total(offers[second])
    and every other, offer in offers { other == first or total(offers[second]) <= total(offer) }

  array = RangeExtremes(copy offers, is_cheaper)
  var listing = array.smallest_first(0, offers.size)
  first = try listing.next()
  (first, try listing.next())
}

fn main() {
  offers = [(10, 9), (12, 3), (20, 0)].map(((price, postage)) => Offer { price, postage })
  (first, second) = two_cheapest(offers) else panic("there are two")
  Console.print("{first} {second}")
}
