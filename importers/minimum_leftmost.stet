// Relies on the package's claim that a minimum is the one that a full scan finds.
import me/range_extremes { RangeExtremes }

fn lowest(items: [Int], start: Size, end: Size) -> Size {
  require start < end <= items.size
  claim start <= result < end
  claim every other in start..result { items[other] > items[result] }
  claim every other in result..end { items[other] >= items[result] }

  RangeExtremes.of(copy items).min_position(start, end) else panic("the range isn't empty")
}

fn main() { Console.print("{lowest([5, 2, 8, 6, 9, 2, 7], 0, 7)}") }
