// Relies on a minimum's order, with a comparison that can overflow.
import me/range_extremes { RangeExtremes }

data Offer { price: Int, postage: Int }

fn is_cheaper(a: Offer, b: Offer) -> Bool { a.price + a.postage < b.price + b.postage }

fn cheapest(offers: [Offer]) -> Size {
  require offers.size > 0
  require offers.all(offer => 0 <= offer.price <= 1_000_000 and 0 <= offer.postage <= 1000)
  claim result < offers.size
  claim every offer in offers {
    offers[result].price + offers[result].postage <= offer.price + offer.postage
  }

  RangeExtremes(copy offers, is_cheaper).min_position(0, offers.size) else panic("there's an offer")
}

fn main() {
  Console.print("{cheapest([Offer { price: 10, postage: 9 }, Offer { price: 12, postage: 3 }])}")
}
