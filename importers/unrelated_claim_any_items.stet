// Makes every call on each kind of item and of comparison. Its claims have nothing to do with the
// package, so none of the package's should have to be proved for it.
import me/range_extremes { RangeExtremes, Ties }

type Basket { count: Int }
  claim @count >= 0

fn half(size: Size) -> Size {
  claim result <= size

  size / 2
}

data Offer { shop: Text, price: Int, count: Int }

// This can overflow.
fn is_cheaper(a: Offer, b: Offer) -> Bool { a.price * a.count < b.price * b.count }

// This can panic, and isn't a proper comparison.
fn is_listed(a: u8, b: u8, table: [Bool]) -> Bool { table[Int(a) * 256 + b] }

// This isn't known to end.
fn settles_sooner(a: u64, b: u64) -> Bool {
  var x = a, y = b
  while x > 1 and y > 1 { (x, y) = (hailstone(x), hailstone(y)) }
  x < y
}

fn hailstone(n: u64) -> u64 {
  if n % 2 == 0 { n / 2 } else { 3 *% n +% 1 }
}

fn make_every_call<T: Owned>(array: RangeExtremes<T>) {
  size = array.size()
  for position in 0..size {
    found = [
      array.min_position(position, size),
      array.max_position(position, size),
      array.wrapped_min_position(position, size),
      array.wrapped_max_position(position, size),
      array.previous_smaller(position),
      array.next_smaller(position),
      array.previous_larger(position),
      array.next_larger(position),
    ]

    Console.print("{found.filter_map(answer => answer)}")
    Console.print("{array.span_as_min(position)} {array.span_as_max(position)}")
  }

  Console.print("{array.smallest_first(0, size).list()} {array.largest_first(0, size).list()}")
}

fn main() {
  sizes = Env.args().map(arg => Basket { count: half(arg.size) }.count)
  ties: Ties = if sizes.size % 2 == 0 { :leftmost } else { :rightmost }
  make_every_call(RangeExtremes.of(sizes, ties))
  make_every_call(RangeExtremes.of(sizes.map(size => F64(size)), ties))
  make_every_call(RangeExtremes<Text>.of(sizes.map(size => "{size}"), ties))
  make_every_call(RangeExtremes.of(sizes.map(size => (size % 2, F64(size))), ties))

  offers = sizes.map(size => Offer { shop: "Corner", price: size, count: size })
  make_every_call(RangeExtremes(offers, is_cheaper, ties))
  make_every_call(RangeExtremes(sizes.map(size => u8(size)), is_listed(_, _, [true]), ties))
  make_every_call(RangeExtremes(sizes.map(size => u64(size)), settles_sooner, ties))
}
