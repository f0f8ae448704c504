// Time is counted in ticks, whose length the user chooses. The limits leave room to add two times
// and a few spans in 64 bits.

// That's 126 years of nanoseconds.
pub const max_time = 4_000_000_000_000_000_000

// That's 3 years of nanoseconds.
pub const max_span = 100_000_000_000_000_000

// An estimate of the show's time at an alarm, which may be outside what either clock can read.
internal type Estimate = Int where -max_time <= it <= 2 * (max_time + max_span)

// A reading of the controller's clock or of the show's.
pub type Time = Int where 0 <= it <= max_time

// A length of time, such as a cycle or a limit.
pub type Span = Int where 0 <= it <= max_span
