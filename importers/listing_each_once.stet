// Relies on the package's claim that a listing has each position of its range exactly once.
import me/range_extremes { RangeExtremes }

data Offer { shop: Text, price: Int }

fn is_cheaper(a: Offer, b: Offer) -> Bool { a.price < b.price }

fn by_price(offers: [Offer]) -> List<Size> {
  claim every position: Size { result.count_of(position) == Int(position < offers.size) }

  array = RangeExtremes(copy offers, is_cheaper)
  var listing = array.smallest_first(0, offers.size), positions = List<Size>()
  while listing.next() is some(found) {
    invariant listing.is_valid()
    invariant every position: Size {
      positions.count_of(position) + listing.pending(position) == Int(position < offers.size)
    }

    positions.push(found)
  }

  positions
}

fn main() {
  offers = [Offer { shop: "Corner", price: 30 }, Offer { shop: "Market", price: 10 }]
  Console.print("{by_price(offers)}")
}
