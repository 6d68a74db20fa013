# Proving a program that imports range_extremes
You need this page only if your program makes claims. [README.md](README.md) says what the package proves, and lists its [limits](README.md#limits). The example programs that are named here are in importers/.

## If your claims have nothing to do with the package
You needn't do anything. Your program proves only that an array holds the index and the numbering that were built for it, and that a listing's positions are inside its range. That doesn't depend on your items or your comparison, even one that may panic or never end.

## Relying on an answer
Your claims can rely on what's proved of any call, and Stet then proves that again for your items and your comparison. terms.stet and with_holes_terms.stet define the words in the package's claims.

What holds even with a faulty comparison holds of any array that your function is given. The rest needs `array.is_sound()`, which says that the comparison is proper:
- `of` claims that. For your own comparison of numbers, the prover works it out where you build the array. A plain `<` isn't proper for floats that have a NaN among different numbers.
- A function that's given an array can ask for it with `proved require`.
- If your comparison is of Texts, write `prove is_strict_weak_order(items, (a, b) => is_less(a, b))` before you build the array, as minimum_by_text.stet does.
- If it may panic, as arithmetic does when it overflows, show that it doesn't for these items. A `require` on them will do, as in minimum_may_overflow.stet. minimum_by_name.stet takes both steps.

With holes, `array.has(position)` says that a position is inside the array and its item is present. It's for claims only. every_call.stet and every_call_with_holes.stet rely on each kind of call that doesn't wrap, and minimum_of_wrapped_range.stet on those that do.

## Relying on a listing
A claim about a listing's first few positions needs no step, even one that says that there are that many. See listing_order_may_overflow.stet and listing_order_with_holes.stet.

In a loop over a listing, write `invariant listing.is_valid()`, as listing_each_once.stet does. To rely on its order there, add `invariant listing.is_sound()`, as listing_ties_and_length.stet does.

## Claiming that you never panic
A function that builds an array, asks it anything or takes positions from a listing can `claim never panics` and `claim terminates`. It needs no step or invariant, as never_panics_every_call.stet shows.

## Getting round the limits
- **`must not panic`** is refused for unproved guards inside the package. Write `must only panic explicitly`, as limit_must_not_panic_way_round.stet does.
- **`claim never panics` and `claim terminates`** have to be true of every comparison that your program stores for that item type. So `names[a] < names[b]` on Ints has them refused for every array of Ints, even one from `of`, and even if you require the ids to be inside the names. Give the array with that comparison an item type of its own. To make the claims of that array itself, have its comparison answer for any two items. limit_never_panics_way_round.stet does both. The limit comes from how Stet proves a call of a stored function, as limit_never_panics.stet shows.

## How long a proof takes
These are first proofs on four cores, after `stet add`, which takes about 40 seconds. Later ones come from the cache.

| Your claims rely on | The first proof takes |
|-|-|
| Nothing in the package | About 10 seconds, and about a minute with seven item types |
| A minimum or a maximum | 10 to 15 seconds |
| A nearest item or a span | About 25 seconds |
| A listing | 30 seconds to about a minute |
| Building never panicking | About 40 seconds |
| A listing never panicking | About three minutes with both kinds of array |

Each further item type or kind of array adds to those. A claim of your own may need `stet prove --thorough`, which searches as long as a release does. listing_order_with_holes_beside_other.stet has such a claim.

`stet prove deps` proves all of the package's claims. A release doesn't need it.
