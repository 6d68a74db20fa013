// Has records with a comparison of their own. Its claim has nothing to do with the package.
import me/range_extremes { RangeExtremes }

data Offer { shop: Text, price: Int }

fn is_cheaper(a: Offer, b: Offer) -> Bool { a.price < b.price }

const offers: List<Offer> = [
  Offer { shop: "Corner", price: 30 },
  Offer { shop: "Market", price: 10 },
  Offer { shop: "Station", price: 20 },
  Offer { shop: "Harbor", price: 10 },
]

fn half(size: Size) -> Size {
  claim result <= size

  size / 2
}

fn main() {
  array = RangeExtremes(offers, is_cheaper, :rightmost)
  span = array.span_as_min(2)
  Console.print("half {half(array.size())}, min {array.min_position(0, 4) else -1}")
  Console.print("previous {array.previous_smaller(2) else -1}, span {span.start}..{span.end}")
  Console.print("listing {array.smallest_first(0, 4).list()}")
}
