// Says which of an array's items are ranked, and where those are. The choice is made when a program
// is built, so an array without holes pays nothing for it.
import ./index/holes { Holes }

pub trait Layout: Owned {
  const has_holes: Bool

  // Whether this is a layout of `size` items.
  fits(self, size: Size) -> Bool uses nothing

  // How many of `size` items are present.
  count(self, size: Size) -> Size uses nothing

  // Where a present item is among all the items. Sizes here would put a guard in the build's loop.
  position(self, ordinal: Int) -> Int uses nothing
}

// Every item is present.
pub data Whole {}

pub Whole is Layout {
  has_holes = false

  inline fn fits(self, _size: Size) -> Bool { true }

  inline fn count(self, size: Size) -> Size { size }

  inline fn position(self, ordinal: Int) -> Int { ordinal }
}

pub Holes is Layout {
  has_holes = true

  inline fn fits(self, size: Size) -> Bool { @size == size }

  inline fn count(self, _size: Size) -> Size { @positions.size }

  inline fn position(self, ordinal: Int) -> Int { @positions[ordinal] }
}
