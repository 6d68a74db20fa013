// What each change to a mask does to its first survivors.
part of masks

proof fn every_range_has_a_survivor(mask: u32, last: Int) {
  require 0 <= last < block_size, (mask >> last) == 1
  claim every first in 0..block_size {
    if first <= last {
      (mask >> first) != 0 and first <= first_survivor(mask, first) <= last
    }
  } by bits
}

proof fn dropping_the_last(mask: u32, last: Int) {
  spec rest = mask ^ (u32(1) << last)

  require 0 <= last < block_size, (mask >> last) == 1

  claim every first in 0..block_size {
    if (rest >> first) != 0 {
      (mask >> first) != 0 and first_survivor(rest, first) == first_survivor(mask, first)
    } else {
      (mask >> first) == 0 or first_survivor(mask, first) == last
    }
  } by bits
}

proof fn adding_a_last(mask: u32, last: Int) {
  require 0 <= last < block_size, (mask >> last) == 0
  claim every first in 0..=last {
    first_survivor(mask | (u32(1) << last), first)
      == if (mask >> first) != 0 { first_survivor(mask, first) } else { last }
  } by {
    adding_a_last_from(mask, last, first)
  }

  claim every first in 0..block_size {
    (mask >> first) == 0 or first_survivor(mask, first) <= 31 - mask.leading_zeros() < last
  } by bits
}

proof fn adding_a_last_from(mask: u32, last: Int, first: Int) {
  require 0 <= first <= last < block_size, (mask >> last) == 0
  claim first_survivor(mask | (u32(1) << last), first)
    == if (mask >> first) != 0 { first_survivor(mask, first) } else { last } by bits
}
