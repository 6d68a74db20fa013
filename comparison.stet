// Holds the user's comparison where no other module can reach it. So a claim that counts the calls
// of `Comparison.is_less` counts all of the user's.

pub type Comparison<T: Owned> { function: fn(T, T) -> Bool }

pub fn Comparison.new(take function: fn(T, T) -> Bool) -> Comparison<T> { Comparison { function } }

pub inline fn Comparison.is_less(self, a: T, b: T) -> Bool { @function(a, b) }

// Whether the comparison returns true. It might not return at all.
pub spec fn Comparison.says_less(self, a: T, b: T) -> Bool {
  not (if @is_less(a, b) returns answer { not answer })
}
