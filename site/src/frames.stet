// Timing for the loops that run once a frame.

// Frame times are in milliseconds. When the browser stalls, a long gap counts as a short one, so
// that he doesn't crash unseen.
pub fn seconds_between(earlier: F64, later: F64) -> F64 { min(later - earlier, 100.0) / 1000.0 }
