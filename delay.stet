// How far ahead a deadline can be, on a cycle counter that wraps.

// The counter's range is 2^32. Two readings can only be put in order if they're less than half of
// that apart.
pub const half_range = 1 << 31

// The cycles from now to a deadline.
pub type Delay = u32 where it < half_range
