// Lets a claim speak of a call that may not return.
//
// The user's comparison may panic or loop forever, and so may all that calls it. Code that grows a
// list may run out of memory. A proof knows nothing of such a call until it's shown to return. For
// a comparison, that means looking into each one that the program stores for that item type, and
// the proof fails on some of those.

// Makes the call. As the program runs, the result is never none. But to a proof, an optional result
// is none if the call doesn't return, so wherever this is `some`, there's nothing left to show.
pub fn if_returns<R: Owned>(call: fn() -> R) -> R? { call() }

// Whether the call returns, and its answer is true.
//
// In a claim, `if f() returns x { … }` holds if f doesn't return, or if the block is true. So
// `not (if f() returns x { … })` says that f does return, and that the block is false.
pub spec fn returns_true(call: fn() -> Bool) -> Bool {
  not (if if_returns(call) returns some(answer) { not answer })
}
