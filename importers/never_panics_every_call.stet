// Claims that building, querying and listing never panic, and end, in each way that a program might
// write them, with and without holes. It takes no step, and has no invariant.
import me/range_extremes { ExtremesWithHoles, Listing, RangeExtremes }

data Offer { price: Int, is_gone: Bool }

fn is_cheaper(a: Offer, b: Offer) -> Bool { a.price < b.price }

// These two claim nothing themselves.
fn freeze(offers: [Offer]) -> RangeExtremes<Offer> {
  RangeExtremes(copy offers, is_cheaper, :rightmost)
}

fn freeze_on_sale(offers: [Offer]) -> ExtremesWithHoles<Offer> {
  ExtremesWithHoles(copy offers, offer => offer.is_gone, is_cheaper)
}

fn neighbors(offers: [Offer], position: Size) -> [Size?; 4] {
  require position < offers.size
  claim never panics
  claim terminates

  (all, on_sale) = (freeze(offers), freeze_on_sale(offers))
  [
    all.next_smaller(position),
    all.span_as_max(position).end,
    on_sale.previous_larger(position),
    on_sale.span_as_min(position).end,
  ]
}

fn second_dearest(offers: [Offer]) -> Size? {
  claim never panics
  claim terminates

  array = freeze_on_sale(offers)
  var listing = array.largest_first(0, offers.size)
  _ = listing.next()
  listing.next()
}

fn ranked(offers: [Offer]) -> List<Size> {
  claim never panics

  freeze(offers).smallest_first(0, offers.size).list()
}

fn cheapest_from(array: ExtremesWithHoles<Offer>, start: Size) -> Size? {
  claim never panics

  for position in array.smallest_first(0, array.size()) {
    if position >= start { return position }
  }

  none
}

fn advance(edit listing: Listing<Offer>) -> Size? {
  claim never panics
  claim terminates

  listing.next()
}

fn main() {
  offers = [5, 2, 8].map(price => Offer { price, is_gone: price == 2 })
  array = freeze(offers)
  var listing = array.smallest_first(0, 3)
  Console.print("{neighbors(offers, 0)} {ranked(offers)} {[advance(edit listing)]}")
  Console.print("{[second_dearest(offers), cheapest_from(freeze_on_sale(offers), 1)]}")
}
