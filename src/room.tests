import ./samples { Few, sample }
import ./span { Name }
import ./state { Limits }

const budget = 100_000
const slack = 1_000

with Shared = state.new(Limits { spans: 1_000, traces: 1_000, bytes: budget })

fn send(trace: Int, spans: Int = 1) {
  for id in 1..=spans {
    span = sample(u64(id), none, 0, 9)
    _ = shared_state.change(Shared, (state, _) => state.add(trace.zero_pad(6), span))
  }
}

fn fill(first: Int = 0) {
  for trace in first..first + 200 { send(trace) }
}

fn kept() -> List<Name> {
  shared_state.read(Shared, state => state.trace_ids()).sorted()
}

// The most that any read would reserve.
fn needed() -> Int {
  shared_state.read(Shared, state => {
    reads = state.trace_ids().map(id => state.bytes_to_read(id))
    max(state.bytes_to_report(), reads.max() else 0)
  })
}

// Dropping traces frees nothing here, which is the worst that partly used pages can do.
fn watch_for(time: Duration, free: Int) { tasks.limit_waits(time, () => watch(slack, () => free)) }

test "every read gets room, at the cost of the quietest traces" (sizes: List<Few>, free: i16) {
  for trace, size in sizes { send(trace, spans: 1 + size) }
  before = kept()
  had_room = needed() + slack <= free

  watch_for(20s, free)
  expect kept().is_empty() or needed() + slack <= free
  expect kept() == before.last_items(kept().size)
  if had_room { expect kept() == before }
}

test "no more is dropped than it takes, and the budget comes back with the memory" {
  fill()
  (full, half) = (kept().size, needed() / 2)
  watch_for(20s, half + slack)
  expect half * 9 / 10 < needed() <= half

  watch_for(20s, budget)
  fill(200)
  expect kept().size == full
}

test "senders can't use up the room as fast as it's made" {
  fill()
  half = needed() / 2
  _ = tasks.all(
    () => watch_for(8s, half + slack),
    () => {
      for trace in 200..2_200 {
        send(trace)
        _ = tasks.sleep(5ms)
      }
    },
  )

  expect half * 9 / 10 < needed() <= half
}

test "what a report uses, and what it leaves behind, costs no trace" {
  fill()
  (before, enough, began) = (kept(), needed(), Clock.monotonic())
  _ = tasks.all(
    () => tasks.limit_waits(5s, () => watch(slack, () => {
      elapsed = Clock.monotonic() - began
      if elapsed <= 1s { enough + slack } else if elapsed <= 2s + 10ms { 0 } else { enough }
    })),
    () => {
      _ = tasks.sleep(1s)
      _ = exclusively(1s, () => tasks.sleep(1s))
    },
  )

  expect kept() == before
}
