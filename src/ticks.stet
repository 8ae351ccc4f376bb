// Simulated time.

pub const max_ticks = 1 << 56

// A moment or a length of time.
pub type Ticks = Int where 0 <= it <= max_ticks

// A number of Ticks that is at least one.
pub type Span = Int where 1 <= it <= max_ticks
