# Reviews
Each is of the commit that it names. Their programs that couldn't be released are now in importers/, and rule 7 of NOTES.md has the limits that are left.

## 2027-01-07, at 5ac2a13
I found no wrong answer, crash or hang. Two bugs stop a correct program from being released.

### Bugs
Each input is the whole of src/main.stet, in a project that has added the package.

**1. A function that builds an array can't claim `never panics`.**

    import me/range_extremes { RangeExtremes }

    fn lowest(numbers: [Int]) -> Size? {
      claim never panics

      RangeExtremes.of(copy numbers).min_position(0, numbers.size)
    }

    fn main() { Console.print("{lowest([5, 2, 8]) else -1}") }

- Right: it's proved and released, and prints 1. Rule 7 of NOTES.md excepts only `must not panic`. README.md called it proved that building doesn't panic, and said that `claim never panics` "on a function that asks for a minimum" takes under a minute.
- Seen: `stet prove --thorough` exits with 3 after 35 s: "src/main.stet:4: not proved: it may panic", for 13 places inside the package. `stet release` fails. `stet run` prints 1.
- The proof also fails with `claim terminates` in its place, for a function that only builds an array with a plain `<`, and for `skipping_nans` with a wrapped maximum. This program's failed at 0cec29d too, before holes and wrapped ranges.
- A function that's given the array does prove `never panics` of a minimum, wrapped or not, with or without holes.

**2. Nor can one that starts a listing and takes a position from it.**

    import me/range_extremes { RangeExtremes }

    fn best(array: RangeExtremes<Int>) -> Size? {
      claim never panics

      var listing = array.smallest_first(0, array.size())
      listing.next()
    }

    fn main() { Console.print("{best(RangeExtremes<Int>.of([5, 2, 8])) else -1}") }

- Right: it's proved and released, and prints 1, by rule 7. README.md called it proved that a listing doesn't panic, and said that a program can rely on any call, and that a new listing is valid.
- Seen: `stet prove --thorough` exits with 3: "src/main.stet:4: not proved: it may panic", for five places inside the package. `stet release` fails. `stet run` prints 1.
- It proves if `next` is called through a helper that says `proved require listing.is_valid()` and `claim never panics`.

### Known gaps, for the owner to decide
- One step of a long listing can stall. With 20,000,000 random Ints, a tenth of them missing, four calls of `next` took 0.14, 0.8, 2.8 and 3.1 s, and no other took over 30 ms. The first was call 140,619. README.md says that a batch passes over the whole range. Is that all right for a program that has to respond promptly?
- A program that says `must not panic` is still refused, here after five minutes of proving. Rule 7 allows that. If the exception is meant to cover bug 1 too, the rule should say so.

### What else I tried
All of this passed, in callers that aren't committed.
- Every query against a plain scan or sort, in an optimized build, on 4,000 generated arrays of up to 4,500,000 Ints, each with and without holes. They had eleven shapes, many ties, eight patterns of holes and either side for ties, with sizes and ranges at the edges of blocks and of the array. With holes, the comparison panicked on a missing item.
- The same arrays under one of six faulty comparisons, for wrapped ranges, searches, spans and listings.
- Wrapped ranges of floats, which aren't proved here: NaNs of both signs, both zeros and the infinities, alone and inside tuples, lists and Frozens.
- Bad starts and lengths, up to Int's limits. A listing that's copied just before and after its first batch. README.md's examples.
- A test for missing items that keeps state, which the proofs leave out. It was asked once about each of a million items, in order.
- Times on 20,000,000 Ints in seven orders. A wrapped minimum took 0.1 to 1 µs, and a whole listing 0.5 to 9 s.
- Importers that rely on a minimum's order, for Texts, tuples, a wrapped range of floats with NaNs, and records with holes that are compared by a Text or a float. `must only panic explicitly` with wrapped calls, and `never panics` of a search and a span.

## 2027-01-07, at 6c15c31
A second review of the same code. I too found no wrong answer, crash or hang. Three more bugs stop a correct program from being released, and a fourth slows its proof. All go against rule 7 of NOTES.md.

### Bugs
Each input is the whole of src/main.stet, in a project that has added the package. For 1 to 3, `stet run` prints the right answer, `stet prove --thorough` exits with 3 after about 40 s, and `stet release` fails. Their proofs failed at 0cec29d too.

**1. Adding an unrelated array breaks a proof that passed.**

    import me/range_extremes { RangeExtremes }

    fn shares_less(a: Int, b: Int) -> Bool { a.gcd(360) < b.gcd(360) }

    fn lowest(numbers: [Int]) -> Size {
      require numbers.size > 0
      claim result < numbers.size and every number in numbers { numbers[result] <= number }

      RangeExtremes.of(copy numbers).min_position(0, numbers.size) else panic("there's a number")
    }

    fn main() {
      Console.print("{lowest([5, 2, 8])}")
      Console.print("{RangeExtremes<Int>([50, 21, 8], shares_less).min_position(0, 3) else -1}")
    }

- Right: it's released, and prints 1 and 1. The claim relies only on an array from `of`, which README.md says is sound. Nothing is claimed of the second array.
- Seen: "src/main.stet:7: not proved: the proof obligation on orders.stet:23 isn't proved". The message doesn't mention the second array or its comparison.
- It also fails if the second comparison is `names[a] < names[b]` for a list of Texts, compares two suffixes of a text, or finds a node's depth by a loop or by recursion. With a depth, the package's own claims at range_extremes.stet:372 and 373 are what's refused.
- It proves without the second array, or if that one holds u32s. It also proves with `a.abs() < b.abs()`, or with `depths[a] < depths[b]` for a list of Ints.

**2. A program can't rely on a minimum of ids that are compared by their names.**

    import me/range_extremes { RangeExtremes }

    fn is_earlier(a: Int, b: Int, names: [Text]) -> Bool { names[a] < names[b] }

    fn first_by_name(ids: [Int], names: [Text]) -> Size {
      require ids.size > 0, ids.all(id => 0 <= id < names.size)
      claim result < ids.size
      claim every id in ids { not names[id] < names[ids[result]] }

      prove is_strict_weak_order(ids, (a, b) => is_earlier(a, b, names))
      RangeExtremes(copy ids, is_earlier(_, _, names)).min_position(0, ids.size) else panic("no ids")
    }

    fn main() { Console.print("{first_by_name([0, 1], ["fig", "ash"])}") }

- Right: it's released, and prints 1. It does both things that README.md asks for: the `prove` line for a comparison of Texts, and a `require` for one that may panic.
- Seen: "src/main.stet:8: not proved: the proof obligation on orders.stet:23 isn't proved". Positions that are compared by their suffixes of a text fail in the same way.
- It proves if `names` holds Ints, or if the comparison is `(names.get(a) else "") < (names.get(b) else "")`.

**3. What holds of a search or a span "whatever the comparison says" can't be relied on with some comparisons.**

    import me/range_extremes { RangeExtremes }

    fn is_earlier(a: Int, b: Int, names: [Text]) -> Bool { names[a] < names[b] }

    fn ask(array: RangeExtremes<Int>, position: Size) -> Size? {
      require position < array.size()
      claim if result is some(found) { found > position }

      array.next_smaller(position)
    }

    fn main() {
      array = RangeExtremes<Int>([0, 1], is_earlier(_, _, ["fig", "ash"]))
      Console.print("{ask(array, 0) else -1}")
    }

- Right: it's released, and prints 1. README.md says that a nearest item is on the side that was asked for, and that this "holds of any array that your function is given".
- Seen: "src/main.stet:7: not proved: the proof obligation on orders.stet:23 isn't proved". It proves with the `get` of bug 2.
- With a comparison that finds a node's depth by `while at != 0 { (at, steps) = (parents[at], steps + 1) }`, it's refused at range_extremes.stet:372 and 373. So is a claim that `span_as_min(position).start <= position`. That a minimum is inside its range does prove with that comparison.

**4. A program with both kinds of array waits for a listing's proofs, though it relies on none.**

    import me/range_extremes { ExtremesWithHoles, RangeExtremes }

    fn half(size: Size) -> Size {
      claim result <= size

      size / 2
    }

    fn is_earlier(a: Int, b: Int, names: [Text]) -> Bool { names[a] < names[b] }

    fn main() {
      ids = RangeExtremes<Int>([0, 1], is_earlier(_, _, ["fig", "ash"]))
      levels = ExtremesWithHoles<Int>.of([12, -9999], level => level == -9999)
      Console.print("{half(4)} {ids.smallest_first(0, 2).list()} {levels.min_position(0, 2) else -1}")
    }

- Right: it proves only that the arrays hold their indexes, whatever the comparison is, as README.md says. With either array alone, `stet prove --fresh` takes 8 or 9 s.
- Seen: it passes after 60 s, and says meanwhile that it's proving claims for `RangeExtremes.smallest_first` and `Listing.next`. With `of` for both arrays, it takes 21 s, and names `Listing.next` too. The longest of the variations took 82 s, and none failed.

### For the owner to decide
- Bugs 1 to 3 have workarounds, but README.md doesn't give them, and no message leads to them. If the prover can't be brought round, should rule 7 and README.md say which comparisons a program can rely on?

### What else I tried
All of this passed, in callers that aren't committed.
- The ticket's cases that have an answer, for ties to each side.
- Minimums, wrapped ranges, searches, spans and listings of 19 item types, built from known ranks, with and without holes, in an optimized build, on up to 300,001 items. They included integers of 8 to 128 bits, Bool, Char, `()`, F32, subnormal F64s, Duration, arrays, Box, Frozen and an Ordered record with a NaN. Three of the types also ran as JavaScript.
- An array of 2^32 + 1,000 bytes, with answers on both sides of 2^32.
- Sixteen tasks, and then threads, that list one array at once. A comparison that queries another array, or builds and lists one. A comparison that panics during a parallel build or a listing, and listings that a CPU or memory limit stops. All of those on one core too.
- Memory on 100,000,000 Ints, at its peak: 1.4 more bytes an item, and 9.6 with holes, as README.md says.
- Long items. `of` is up to 100 times slower than a plain `<` on rows of 5,000 floats, but it listed 20,000 of them in half a second.
- Importers that rely on a minimum of u8s, F32s, Durations, optionals with holes, and an array in a record's field. `must only panic explicitly` with a listing, and with answers used as indexes.
