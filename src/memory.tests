// Returns the megabytes of spans that are kept, and the number of dropped ids.
fn room_in(megabytes: Int) -> (Int, Int) {
  limits = fit(Limits { spans: 1_000_000, traces: 100_000 }, megabytes << 20)
  (limits.bytes >> 20, limits.dropped_ids)
}

// README.md and NOTES.md give these figures.
expect room_in(64) == (5, 6_710)
expect room_in(256) == (58, 26_843)
expect room_in(1_024) == (288, 100_000)

fn connections_in(megabytes: Int) -> Int {
  memory = megabytes << 20
  max_connections(fit(Limits { spans: 1_000_000, traces: 100_000 }, memory), memory)
}

expect connections_in(16) == 343
expect connections_in(256) == 4_325
expect connections_in(1_024) == 14_008
expect connections_in(each(256..5_000)) > 4_200
