# Programs that import the package
These check rule 7 of NOTES.md, which says that a program can be proved and released with the package. Each is a whole program, and NAME.stet is run by the script NAME.sh. That's in test/ if it's quick enough for the gate, and otherwise in slow/. Run a script from the package's top. steps.sh has the steps that they share.

A name begins with the promise that its program checks:

| Name | The promise |
|-|-|
| `unrelated_claim_…` | A claim that has nothing to do with the package is proved, without waiting for the package's. |
| `minimum_…` | A program can rely on a minimum or a maximum. |
| `search_…` | It can rely on what holds of a nearest item or a span, whatever the comparison says. |
| `listing_…` | It can rely on a listing's order, its length, and its having each position once. |
| `every_…` | It can rely on many kinds of call at once. |
| `never_panics_…` | It can claim that it never panics, and that it ends. |
| `false_claim_…` | A false claim is refused at its own line. slow/false_claim_order.sh spoils two true programs, and has none of its own. |
| `limit_…` | A limit in README.md still holds, or with `_way_round`, the way round it works. |

The rest of the name says what makes that hard. For example, `may_overflow` describes its comparison, and `beside_other` says that it also has an array that it claims nothing of.
