import ./choice { Filter }
import ./samples { job, named, sample }
import ./span { Time }
import ./state { Limits }
import ./traces { collect }

// It keeps three traces, and remembers one dropped id.
with Shared = state.new(Limits { spans: 9, traces: 3, dropped_ids: 1 })

test "a report goes on past traces that were dropped or forgotten" {
  for number, trace_id in ["forgotten", "dropped", "a", "b", "c"] {
    collect(trace_id, sample(1, none, 0, 1 << number))
  }

  expect load_tree("forgotten") fails :unknown_trace
  expect load_tree("dropped") fails :dropped
  var sieve = Sieve(Filter {}), tally = Tally()
  sift(["a", "dropped", "b", "forgotten", "c"], edit sieve, (_, tree) => tally.add(tree))
  expect (tally.requests, sieve.skipped, tally.total) == (3, 0, 4 + 8 + 16)
}

test "a report that runs beside senders counts the traces that stay" {
  for number, trace_id in ["a", "b", "c"] { collect(trace_id, sample(1, none, 0, 1 << number)) }
  (reply, _, _) = simulate(
    only: [],
    () => tasks.all(
      () => run(:shares, Choice {}, _ => {}),
      () => collect("d", sample(2, 1, 0, 9)),
      () => collect("e", sample(2, 1, 0, 9)),
    ),
  )

  // Each sender starts a trace with no root, which pushes out first "a" and then "b". Nothing
  // pushes out "c", whose time is 4.
  expect [
    "OK 1 requests=3 skipped=0 total=7",
    "OK 1 requests=2 skipped=0 total=6",
    "OK 1 requests=2 skipped=0 total=5",
    "OK 1 requests=1 skipped=0 total=4",
    "OK 1 requests=2 skipped=1 total=6",
    "OK 1 requests=1 skipped=1 total=4",
    "OK 1 requests=1 skipped=2 total=4",
  ].has(reply.lines()[0])
}

// The slowest two of three requests are chosen, and `change` runs before the second is read again.
// Returns the counted requests' ids and durations, and the number that were skipped.
fn count_slowest_around(change: fn()) -> (List<Text>, Int) {
  for (trace_id, end) in [("b", 8), ("a", 9), ("c", 7)] {
    collect(trace_id, sample(1, none, 0, end))
  }

  var counted = List<Text>()
  skipped = for_each_chosen(
    Choice { filter: Filter { min: 5 }, slowest: 500 },
    (trace_id, tree) => {
      if counted.is_empty() { change() }
      counted.push("{trace_id} {tree.root().duration()}")
    },
  )

  (counted, skipped)
}

fn send_root(trace_id: Name, end: Time) {
  collect(trace_id, sample(1, none, 0, end)) catch _ { panic("a span was refused") }
}

test "a slow request that stops being complete during a report is skipped" {
  span = each(sample(3, 2, 0, 1), sample(1, none, 0, 20), sample(2, none, 0, 1))
  expect count_slowest_around(() => { expect collect("b", span) succeeds }) == (["a 9"], 1)
}

test "a slow request that's dropped during a report isn't replaced by a faster one" {
  expect count_slowest_around(() => send_root("d", 6)) == (["a 9"], 0)
}

test "a slow request that's forgotten and sent anew has to pass the filter again" {
  end = each(4, 6)
  (counted, skipped) = count_slowest_around(() => {
    for trace_id in ["d", "e", "b"] { send_root(trace_id, end) }
  })

  expect counted.join(", ") == if end == 6 { "a 9, b 6" } else { "a 9" }
  expect skipped == 0
}

test "reports that run beside senders see each request once, at one moment" {
  for (trace_id, end) in [("a", 10), ("b", 20), ("c", 40)] { send_root(trace_id, end) }
  choice = Choice { slowest: 1_000 }
  (shares, requests, blamed, _, _) = simulate(
    only: [],
    () => tasks.all(
      () => run(:shares, choice, _ => {}),
      () => run(:requests(20), choice, _ => {}),
      () => run(:blamed(named("work"), 20), choice, _ => {}),
      () => collect("b", sample(1, none, 0, 80)),
      () => collect("c", sample(2, 1, 0, 30, "query")),
    ),
  )

  // One sender makes b conflicting, and the other gives most of c's time to a query.
  expect [
    "OK 1 requests=3 skipped=0 total=70\n100.0% 70 3 app work\n",
    "OK 1 requests=2 skipped=1 total=50\n100.0% 50 2 app work\n",
    "OK 2 requests=3 skipped=0 total=70\n57.1% 40 3 app work\n42.9% 30 1 app query\n",
    "OK 2 requests=2 skipped=1 total=50\n60.0% 30 1 app query\n40.0% 20 2 app work\n",
  ].has(shares)

  (a, b, c) = ("10 0 a app work\n", "20 0 b app work\n", "40 0 c app work\n")
  expect [
    "OK 3 requests=3 skipped=0 total=70\n{c}{b}{a}",
    "OK 2 requests=2 skipped=1 total=50\n{c}{a}",
  ].has(requests)

  expect [
    "OK 3 requests=3 skipped=0 total=70\n40 {c}20 {b}10 {a}",
    "OK 2 requests=2 skipped=1 total=50\n40 {c}10 {a}",
    "OK 3 requests=3 skipped=0 total=40\n20 {b}10 {a}10 {c}",
    "OK 2 requests=2 skipped=1 total=20\n10 {a}10 {c}",
  ].has(blamed)
}

test "a report sees a span as a call or as a job, while senders race to say which" {
  send_root("a", 10)
  call = sample(2, 1, 0, 6, "audit")
  collect("a", call)
  (shares, _, _) = simulate(
    only: [],
    () => tasks.all(
      () => run(:shares, Choice { slowest: 1_000 }, _ => {}),
      () => collect("a", job(2, 1, 0, 6, "audit")),
      () => collect("a", call),
    ),
  )

  as_call = "OK 2 requests=1 skipped=0 total=10\n60.0% 6 1 app audit\n40.0% 4 1 app work\n"
  as_job = "OK 1 requests=1 skipped=0 total=10\n100.0% 10 1 app work\n"
  expect shares == as_call or shares == as_job
  expect run(:shares, Choice {}, _ => {}) == as_job
}

fn each_report() -> Report {
  each(Report.shares, :requests(20), :blamed(named("work"), 20))
}

test "a report that waits 30 seconds for its turn is refused" {
  kind = each_report()
  _ = tasks.all(
    () => slots.run_when_free("reports", () => 1, 1s, () => tasks.sleep(40s)),
    () => {
      _ = tasks.sleep(1s)
      began = Clock.monotonic()
      expect run(kind, Choice {}, _ => {}) fails :busy
      expect 30s <= Clock.monotonic() - began < 31s
      expect run(kind, Choice {}, _ => {}) == "OK 0 requests=0 skipped=0 total=0\n"
    },
  )
}

test "a report that's canceled partway, as by a shutdown, is refused" {
  collect("a", sample(1, none, 0, 9))
  (kind, choice) = (each_report(), each(Choice {}, Choice { slowest: 10 }))
  expect tasks.limit_waits(1s, () => run(kind, choice, _ => { _ = tasks.sleep(2s) })) fails :busy
}
