// What the command line's numbers may be.

pub type Count = Int where it >= 1

// The old system takes a freeze's limit in whole milliseconds.
pub type Span = Duration where it >= 1ms, "must be at least 1ms"
