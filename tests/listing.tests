import random
import range_extremes { RangeExtremes, Ties }
import ./model { Shape, erratic, random_range, sample, sorted_positions }

test "tied items are listed from the side that wins ties" {
  leftmost = RangeExtremes<Int>.of([0, 4, 1, 4, 1, 9])
  expect leftmost.smallest_first(1, 5).list() == [2, 4, 1, 3]
  expect leftmost.largest_first(1, 5).list() == [1, 3, 2, 4]

  rightmost = RangeExtremes<Int>.of([0, 4, 1, 4, 1, 9], :rightmost)
  expect rightmost.smallest_first(1, 5).list() == [4, 2, 3, 1]
  expect rightmost.largest_first(1, 5).list() == [3, 1, 4, 2]
}

test "a listing that has ended stays ended" {
  array = RangeExtremes<Int>.of([3, 2])
  expect array.smallest_first(1, 1).list() == []

  var listing = array.smallest_first(0, 2)
  expect listing.next() == 1
  expect listing.next() == 0
  expect listing.next() is none
  expect listing.next() is none
}

test "two listings of one array don't disturb each other" {
  array = RangeExtremes<Int>.of([3, 1, 2])
  var first = array.smallest_first(0, 3), second = array.smallest_first(0, 3)
  for position in [1, 2, 0] {
    expect first.next() == position and second.next() == position
  }
}

type Length = Int where 0 <= it <= 600

test "a listing agrees with a stable sort" (shape: Shape, size: Length, ties: Ties, seed: u64) {
  items = sample(shape, size, seed)
  array = RangeExtremes.of(items, ties)
  var rng = random.new(seed)
  for (start, end) in [(0, Int(size)), random_range(edit rng, size)] {
    rising = sorted_positions(start, end, ties, position => items[position])
    expect array.smallest_first(start, end).list() == rising

    falling = sorted_positions(start, end, ties, position => -items[position])
    expect array.largest_first(start, end).list() == falling
  }
}

// The sizes lie on both sides of the change to batches, and of a second and a third batch.
test "a listing that's long enough to be made in batches agrees with a stable sort" {
  set_time_limit(120s)
  size = each(512, 513, 2048, 2049, 2200, 8500)
  items = sample(each(Shape.all), size + 70)
  ties = each(Ties.all)
  array = RangeExtremes.of(items, ties)
  rising = sorted_positions(70, 70 + size, ties, position => items[position])
  expect array.smallest_first(70, 70 + size).list() == rising

  falling = sorted_positions(3, 3 + size, ties, position => -items[position])
  expect array.largest_first(3, 3 + size).list() == falling
}

test "a listing in batches that has ended stays ended" {
  array = RangeExtremes.of(sample(:scattered, 2000))
  var listing = array.smallest_first(0, 2000)
  for _ in 0..2000 { expect listing.next() is not none }
  expect listing.next() is none
  expect listing.next() is none
}

test "a faulty comparison still lists each position exactly once" (ties: Ties, seed: u64) {
  array = RangeExtremes(sample(:rising, 200), erratic(_, _, seed), ties)
  var rng = random.new(seed)
  (start, end) = random_range(edit rng, array.size())
  positions = List.filled_by(end - start, offset => start + offset)
  expect array.smallest_first(start, end).list().sorted() == positions
  expect array.largest_first(start, end).list().sorted() == positions
}

test "a faulty comparison still lists each position exactly once in batches" {
  array = RangeExtremes(sample(:rising, 5000), erratic(_, _, each(1, 2, 3)), each(Ties.all))
  positions = List.filled_by(4990, offset => 7 + offset)
  expect array.smallest_first(7, 4997).list().sorted() == positions
  expect array.largest_first(7, 4997).list().sorted() == positions
}
