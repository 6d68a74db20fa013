// A program that uses the package. It answers a walker's questions about the stops along a trail.
import me/range_extremes { RangeExtremes }

data Stop { name: Text, meters: Int }

fn is_lower(a: Stop, b: Stop) -> Bool { a.meters < b.meters }

const stops: List<Stop> = [
  Stop { name: "Harbor", meters: 5 },
  Stop { name: "Chapel", meters: 340 },
  Stop { name: "Ford", meters: 120 },
  Stop { name: "Hut", meters: 610 },
  Stop { name: "Summit", meters: 980 },
  Stop { name: "Tarn", meters: 540 },
  Stop { name: "Cairn", meters: 720 },
  Stop { name: "Mill", meters: 120 },
  Stop { name: "Inn", meters: 60 },
]

fn main() {
  trail = RangeExtremes(stops, is_lower)
  (chapel, hut, mill) = (1, 3, 7)

  // A range leaves out its end. The Ford ties with the Mill, and wins because it's on the left.
  if trail.min_position(chapel, mill + 1) is some(lowest) {
    Console.print("Lowest from Chapel to Mill: {stops[lowest].name}")
  }

  if trail.next_smaller(hut) is some(lower) {
    Console.print("First stop after Hut that's below it: {stops[lower].name}")
  }

  span = trail.span_as_max(chapel)
  Console.print(
    "Chapel is the high point from {stops[span.start].name} to {stops[span.end - 1].name}"
  )

  // The listing is lazy, so it does no work for the stops after the break.
  Console.print("Above 600 m:")
  for position in trail.largest_first(0, trail.size()) {
    stop = stops[position]
    if stop.meters <= 600 { break }
    Console.print("  {stop.name}, {stop.meters} m")
  }

  // Items that `<` can compare need no function. Here a tie goes to the latest day.
  rainfall = RangeExtremes<Int>.of([4, 0, 12, 0, 7], :rightmost)
  if rainfall.min_position(0, rainfall.size()) is some(day) {
    Console.print("Driest day to set out: day {day + 1}")
  }
}
