// Holds the user's comparison where no other module can reach it. So a claim that counts the calls
// of `Comparison.is_less` counts all of the user's.

pub type Comparison<T: Owned> { function: fn(T, T) -> Bool }

pub fn Comparison.new(take function: fn(T, T) -> Bool) -> Comparison<T> { Comparison { function } }

pub inline fn Comparison.is_less(self, a: T, b: T) -> Bool { @answer(a, b) else never }

// Whether the comparison returns true. It might not return at all.
pub spec fn Comparison.says_less(self, a: T, b: T) -> Bool {
  not (if @answer(a, b) returns some(answer) { not answer })
}

// The claims ask about this call, and not the stored one. To a proof, it's none if the comparison
// doesn't return. Without the optional, a proof has to look into each comparison that the program
// stores for T, and fails on some that may panic or loop.
fn Comparison.answer(self, a: T, b: T) -> Bool? { @function(a, b) }
