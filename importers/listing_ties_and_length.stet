// Relies on a listing in other ways that a program might, with and without holes. Its comparison
// can overflow, and panics on an offer that's gone.
import me/range_extremes { ExtremesWithHoles, RangeExtremes }

data Offer { price: Int, postage: Int, is_gone: Bool = false }

fn is_cheaper(a: Offer, b: Offer) -> Bool {
  if a.is_gone or b.is_gone { panic("an offer that's gone was compared") }
  a.price + a.postage < b.price + b.postage
}

fn is_modest(offer: Offer) -> Bool {
  not offer.is_gone and 0 <= offer.price <= 1_000_000 and 0 <= offer.postage <= 1_000_000
}

spec fn total(offer: Offer) -> Int { offer.price + offer.postage }

fn three_dearest(offers: [Offer], start: Size, end: Size) -> (Size, Size, Size)? {
  require start + 3 <= end <= offers.size, offers.all(is_modest)
  claim result is some((first, second, third))
    and first != second
    and second != third
    and first != third
    and total(offers[first]) >= total(offers[second]) >= total(offers[third])
    and every other in start..end {
      other == first or other == second or total(offers[other]) <= total(offers[third])
    }

  array = RangeExtremes(copy offers, is_cheaper, :rightmost)
  var listing = array.largest_first(start, end)
  first = try listing.next()
  second = try listing.next()
  (first, second, try listing.next())
}

fn two_on_sale(offers: [Offer]) -> (Size, Size)? {
  require offers.size >= 2, not offers[0].is_gone, not offers[offers.size - 1].is_gone
  require offers.all(offer => offer.is_gone or is_modest(offer))
  claim result is some((first, second))
    and total(offers[first]) <= total(offers[second])
    and (first < second or total(offers[first]) < total(offers[second]))

  array = ExtremesWithHoles(copy offers, offer => offer.is_gone, is_cheaper)
  var listing = array.smallest_first(0, offers.size)
  first = try listing.next()
  (first, try listing.next())
}

// This holds of any array, whatever its comparison says.
fn third_on_sale(array: ExtremesWithHoles<Offer>) -> Size? {
  require array.present_count(0, array.size()) >= 3
  claim result is some(third) and array.has(third)

  var listing = array.smallest_first(0, array.size())
  _ = listing.next()
  _ = listing.next()
  listing.next()
}

fn ranked(offers: [Offer]) -> List<Size> {
  require offers.all(is_modest)
  claim are_ranked(offers, result)

  array = RangeExtremes(copy offers, is_cheaper)
  var listing = array.smallest_first(0, offers.size), positions = List<Size>()
  while listing.next() is some(found) {
    invariant listing.is_valid() and listing.is_sound() and are_ranked(offers, positions)
    invariant every position in positions {
      every other, offer in offers {
        listing.pending(other) == 0 or total(offers[position]) <= total(offer)
      }
    }

    positions.push(found)
  }

  positions
}

spec fn are_ranked(offers: [Offer], positions: [Size]) -> Bool {
  (every position in positions { position < offers.size }) and every at in 1..positions.size {
    total(offers[positions[at - 1]]) <= total(offers[positions[at]])
  }
}

fn main() {
  offers = [(10, 9), (12, 3), (20, 0)].map(((price, postage)) => Offer { price, postage })
  Console.print("{[three_dearest(offers, 0, 3)]} {[two_on_sale(offers)]} {ranked(offers)}")

  array = ExtremesWithHoles(offers, offer => offer.is_gone, is_cheaper)
  Console.print("{[third_on_sale(array)]}")
}
