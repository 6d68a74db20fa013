# Reviews

## 2027-01-07, at 5ac2a13
I found no wrong answer, crash or hang. Two bugs stop a correct program from being released.

### Bugs
Each input is the whole of src/main.stet, in a project that has added the package.

**1. A function that builds an array can't claim `never panics`.**

    import me/range_extremes { RangeExtremes }

    fn lowest(numbers: [Int]) -> Size? {
      claim never panics

      RangeExtremes.of(copy numbers).min_position(0, numbers.size)
    }

    fn main() { Console.print("{lowest([5, 2, 8]) else -1}") }

- Right: it's proved and released, and prints 1. Rule 7 of NOTES.md excepts only `must not panic`. README.md called it proved that building doesn't panic, and said that `claim never panics` "on a function that asks for a minimum" takes under a minute.
- Seen: `stet prove --thorough` exits with 3 after 35 s: "src/main.stet:4: not proved: it may panic", for 13 places inside the package. `stet release` fails. `stet run` prints 1.
- The proof also fails with `claim terminates` in its place, for a function that only builds an array with a plain `<`, and for `skipping_nans` with a wrapped maximum. This program's failed at 0cec29d too, before holes and wrapped ranges.
- A function that's given the array does prove `never panics` of a minimum, wrapped or not, with or without holes.

**2. Nor can one that starts a listing and takes a position from it.**

    import me/range_extremes { RangeExtremes }

    fn best(array: RangeExtremes<Int>) -> Size? {
      claim never panics

      var listing = array.smallest_first(0, array.size())
      listing.next()
    }

    fn main() { Console.print("{best(RangeExtremes<Int>.of([5, 2, 8])) else -1}") }

- Right: it's proved and released, and prints 1, by rule 7. README.md called it proved that a listing doesn't panic, and said that a program can rely on any call, and that a new listing is valid.
- Seen: `stet prove --thorough` exits with 3: "src/main.stet:4: not proved: it may panic", for five places inside the package. `stet release` fails. `stet run` prints 1.
- It proves if `next` is called through a helper that says `proved require listing.is_valid()` and `claim never panics`.

### Known gaps, for the owner to decide
- One step of a long listing can stall. With 20,000,000 random Ints, a tenth of them missing, four calls of `next` took 0.14, 0.8, 2.8 and 3.1 s, and no other took over 30 ms. The first was call 140,619. README.md says that a batch passes over the whole range. Is that all right for a program that has to respond promptly?
- A program that says `must not panic` is still refused, here after five minutes of proving. Rule 7 allows that. If the exception is meant to cover bug 1 too, the rule should say so.

### What else I tried
All of this passed, in callers that aren't committed.
- Every query against a plain scan or sort, in an optimized build, on 4,000 generated arrays of up to 4,500,000 Ints, each with and without holes. They had eleven shapes, many ties, eight patterns of holes and either side for ties, with sizes and ranges at the edges of blocks and of the array. With holes, the comparison panicked on a missing item.
- The same arrays under one of six faulty comparisons, for wrapped ranges, searches, spans and listings.
- Wrapped ranges of floats, which aren't proved here: NaNs of both signs, both zeros and the infinities, alone and inside tuples, lists and Frozens.
- Bad starts and lengths, up to Int's limits. A listing that's copied just before and after its first batch. README.md's examples.
- A test for missing items that keeps state, which the proofs leave out. It was asked once about each of a million items, in order.
- Times on 20,000,000 Ints in seven orders. A wrapped minimum took 0.1 to 1 µs, and a whole listing 0.5 to 9 s.
- Importers that rely on a minimum's order, for Texts, tuples, a wrapped range of floats with NaNs, and records with holes that are compared by a Text or a float. `must only panic explicitly` with wrapped calls, and `never panics` of a search and a span.
