// Relies on a minimum's order, for records that are compared by a Text.
import me/range_extremes { RangeExtremes }

data Offer { shop: Text, price: Int }

fn is_earlier(a: Offer, b: Offer) -> Bool { a.shop < b.shop }

fn first_by_shop(offers: [Offer]) -> Size {
  require offers.size > 0
  claim result < offers.size
  claim every offer in offers { not offer.shop < offers[result].shop }

  // The prover doesn't work this out for a stored comparison of Texts.
  prove is_strict_weak_order(offers, (a, b) => is_earlier(a, b))
  RangeExtremes(copy offers, is_earlier).min_position(0, offers.size) else panic("there's an offer")
}

fn main() {
  offers = [Offer { shop: "Market", price: 10 }, Offer { shop: "Corner", price: 30 }]
  Console.print("{first_by_shop(offers)}")
}
