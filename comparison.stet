// Holds the user's comparison where no other module can reach it. So a claim that counts the calls
// of `Comparison.is_less` counts all of the user's.
import ./returning { if_returns, returns_true }

pub type Comparison<T: Owned> { function: fn(T, T) -> Bool }

pub fn Comparison.new(take function: fn(T, T) -> Bool) -> Comparison<T> { Comparison { function } }

// This goes through `if_returns` so that it makes the same call as `says_less` asks about.
pub inline fn Comparison.is_less(self, a: T, b: T) -> Bool {
  if_returns(() => @function(a, b)) else never
}

// Whether the comparison returns true. It might not return at all.
pub spec fn Comparison.says_less(self, a: T, b: T) -> Bool { returns_true(() => @function(a, b)) }
