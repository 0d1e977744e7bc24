// Returns the megabytes of spans that are kept, and the number of dropped ids.
fn room_in(megabytes: Int) -> (Int, Int) {
  limits = fit(Limits { spans: 1_000_000, traces: 100_000 }, megabytes << 20)
  (limits.bytes >> 20, limits.dropped_ids)
}

// README.md and NOTES.md give these figures.
expect room_in(64) == (5, 6_710)
expect room_in(256) == (58, 26_843)
expect room_in(1_024) == (288, 100_000)
