import runtime
import server/scenarios { wait, write_bytes }
import ./choice { Filter }
import ./samples { Few, job, named, sample }
import ./span { Time }
import ./state { Limits }

// It keeps three traces, and remembers one dropped id.
with Shared = state.new(Limits { spans: 9, traces: 3, dropped_ids: 1 })

test "a repeat pushes out nothing when memory is short" {
  for trace_id in ["a", "b", "c"] { collect(trace_id, sample(1, none, 0, 9)) }
  runtime.simulate_memory_shortage(true)
  collect("c", sample(1, none, 0, 9))
  expect kept_ids() == Set.of(["a", "b", "c"])
}

test "a shortage costs one trace for each new span, and no more" (steps: List<(Few, Few, Bool)>) {
  for (trace_number, number, is_short) in steps {
    trace_id: Name = "t{trace_number % 5}"
    span = sample(1, none, number % 3, 9)
    known_answer = answer_if_not_new(trace_id, span)
    before = kept_ids()

    runtime.simulate_memory_shortage(is_short)
    answer = answer_to(trace_id, span)
    lost = before.difference(kept_ids()).size
    if known_answer is some(expected) {
      expect answer == expected and kept_ids() == before
    } else if is_short {
      expect answer == "busy" and lost == min(before.size, 1)
    } else {
      expect answer == "OK" and lost == Int(before.size == 3 and not before.has(trace_id))
    }
  }
}

fn answer_if_not_new(trace_id: Name, span: Span) -> Text? {
  spans = shared_state.read(Shared, state => state.spans_of(trace_id)) catch refusal {
    return if refusal is :dropped { "dropped" } else { none }
  }

  if spans.has(span) { "OK" } else { none }
}

fn answer_to(trace_id: Name, span: Span) -> Text {
  collect(trace_id, span) catch refusal { return refusal.name }
  "OK"
}

fn kept_ids() -> Set<Name> {
  Set.of(shared_state.read(Shared, state => state.trace_ids()))
}

test "a report goes on past traces that were dropped or forgotten" {
  for number, trace_id in ["forgotten", "dropped", "a", "b", "c"] {
    collect(trace_id, sample(1, none, 0, 1 << number))
  }

  expect load_tree("forgotten") fails :unknown_trace
  expect load_tree("dropped") fails :dropped
  var sieve = Sieve(Filter {}), tally = Tally()
  sift(["a", "dropped", "b", "forgotten", "c"], edit sieve, (_, tree) => tally.add(tree))
  expect (tally.requests, sieve.skipped, tally.total) == (3, 0, 4 + 8 + 16)
}

test "a report that runs beside senders counts the traces that stay" {
  for number, trace_id in ["a", "b", "c"] { collect(trace_id, sample(1, none, 0, 1 << number)) }
  (reply, _, _) = simulate(
    only: [],
    () => tasks.all(
      () => run_report(:shares, Choice {}, _ => {}),
      () => collect("d", sample(2, 1, 0, 9)),
      () => collect("e", sample(2, 1, 0, 9)),
    ),
  )

  // Each sender starts a trace with no root, which pushes out first "a" and then "b". Nothing
  // pushes out "c", whose time is 4.
  expect [
    "OK 1 requests=3 skipped=0 total=7",
    "OK 1 requests=2 skipped=0 total=6",
    "OK 1 requests=2 skipped=0 total=5",
    "OK 1 requests=1 skipped=0 total=4",
    "OK 1 requests=2 skipped=1 total=6",
    "OK 1 requests=1 skipped=1 total=4",
    "OK 1 requests=1 skipped=2 total=4",
  ].has(reply.lines()[0])
}

// The slowest two of three requests are chosen, and `change` runs before the second is read again.
// Returns the counted requests' ids and durations, and the number that were skipped.
fn count_slowest_around(change: fn()) -> (List<Text>, Int) {
  for (trace_id, end) in [("b", 8), ("a", 9), ("c", 7)] {
    collect(trace_id, sample(1, none, 0, end))
  }

  var counted = List<Text>()
  skipped = for_each_chosen(
    Choice { filter: Filter { min: 5 }, slowest: 500 },
    (trace_id, tree) => {
      if counted.is_empty() { change() }
      counted.push("{trace_id} {tree.root().duration()}")
    },
  )

  (counted, skipped)
}

fn send_root(trace_id: Name, end: Time) {
  collect(trace_id, sample(1, none, 0, end)) catch _ { panic("a span was refused") }
}

test "a slow request that stops being complete during a report is skipped" {
  span = each(sample(3, 2, 0, 1), sample(1, none, 0, 20), sample(2, none, 0, 1))
  expect count_slowest_around(() => { expect answer_to("b", span) == "OK" }) == (["a 9"], 1)
}

test "a slow request that's dropped during a report isn't replaced by a faster one" {
  expect count_slowest_around(() => send_root("d", 6)) == (["a 9"], 0)
}

test "a slow request that's forgotten and sent anew has to pass the filter again" {
  end = each(4, 6)
  (counted, skipped) = count_slowest_around(() => {
    for trace_id in ["d", "e", "b"] { send_root(trace_id, end) }
  })

  expect counted.join(", ") == if end == 6 { "a 9, b 6" } else { "a 9" }
  expect skipped == 0
}

test "reports that run beside senders see each request once, at one moment" {
  for (trace_id, end) in [("a", 10), ("b", 20), ("c", 40)] { send_root(trace_id, end) }
  choice = Choice { slowest: 1_000 }
  (shares, requests, blamed, _, _) = simulate(
    only: [],
    () => tasks.all(
      () => run_report(:shares, choice, _ => {}),
      () => run_report(:requests(20), choice, _ => {}),
      () => run_report(:blamed(named("work"), 20), choice, _ => {}),
      () => collect("b", sample(1, none, 0, 80)),
      () => collect("c", sample(2, 1, 0, 30, "query")),
    ),
  )

  // One sender makes b conflicting, and the other gives most of c's time to a query.
  expect [
    "OK 1 requests=3 skipped=0 total=70\n100.0% 70 3 app work\n",
    "OK 1 requests=2 skipped=1 total=50\n100.0% 50 2 app work\n",
    "OK 2 requests=3 skipped=0 total=70\n57.1% 40 3 app work\n42.9% 30 1 app query\n",
    "OK 2 requests=2 skipped=1 total=50\n60.0% 30 1 app query\n40.0% 20 2 app work\n",
  ].has(shares)

  (a, b, c) = ("10 0 a app work\n", "20 0 b app work\n", "40 0 c app work\n")
  expect [
    "OK 3 requests=3 skipped=0 total=70\n{c}{b}{a}",
    "OK 2 requests=2 skipped=1 total=50\n{c}{a}",
  ].has(requests)

  expect [
    "OK 3 requests=3 skipped=0 total=70\n40 {c}20 {b}10 {a}",
    "OK 2 requests=2 skipped=1 total=50\n40 {c}10 {a}",
    "OK 3 requests=3 skipped=0 total=40\n20 {b}10 {a}10 {c}",
    "OK 2 requests=2 skipped=1 total=20\n10 {a}10 {c}",
  ].has(blamed)
}

test "a report sees a span as a call or as a job, while senders race to say which" {
  send_root("a", 10)
  call = sample(2, 1, 0, 6, "audit")
  collect("a", call)
  (shares, _, _) = simulate(
    only: [],
    () => tasks.all(
      () => run_report(:shares, Choice { slowest: 1_000 }, _ => {}),
      () => collect("a", job(2, 1, 0, 6, "audit")),
      () => collect("a", call),
    ),
  )

  as_call = "OK 2 requests=1 skipped=0 total=10\n60.0% 6 1 app audit\n40.0% 4 1 app work\n"
  as_job = "OK 1 requests=1 skipped=0 total=10\n100.0% 10 1 app work\n"
  expect shares == as_call or shares == as_job
  expect run_report(:shares, Choice {}, _ => {}) == as_job
}

fn each_report() -> Report {
  each(Report.shares, :requests(20), :blamed(named("work"), 20))
}

test "a report that waits 30 seconds for its turn is refused" {
  kind = each_report()
  _ = tasks.all(
    () => slots.run_when_free("reports", () => 1, 1s, () => tasks.sleep(40s)),
    () => {
      _ = tasks.sleep(1s)
      began = Clock.monotonic()
      expect run_report(kind, Choice {}, _ => {}) fails :busy
      expect 30s <= Clock.monotonic() - began < 31s
      expect run_report(kind, Choice {}, _ => {}) == "OK 0 requests=0 skipped=0 total=0\n"
    },
  )
}

test "a report that's canceled partway, as by a shutdown, is refused" {
  collect("a", sample(1, none, 0, 9))
  (kind, choice) = (each_report(), each(Choice {}, Choice { slowest: 10 }))
  expect tasks.limit_waits(1s, () => run_report(kind, choice, _ => {
    _ = tasks.sleep(2s)
  })) fails :busy
}

// Work takes no time in a scene, so a sleep stands in for another reader's long report.
fn serve_beside_slow_report() -> u8 {
  _ = tasks.all(
    () => listener.serve(
      "127.0.0.1",
      scenarios.port,
      options,
      _ => {},
      connection => handle_connection(edit connection),
      send_goodbye,
    ),
    () => slots.run_when_free("reports", () => 1, 1s, () => tasks.sleep(20s)),
  )

  0
}

test "earlier replies don't wait for a report's turn" with scenarios {
  scenarios.run(serve_beside_slow_report, () => {
    expect write_bytes("a", "SPAN t 1 - 0 9 web home\nPATH t\nSHARES\n", 1s).bytes()
      == "OK\nOK 1 complete total=9\n0 9 9 1 web home\n"

    wait(20s)
    expect write_bytes("a", "", 1s).bytes()
      == "OK 1 requests=1 skipped=0 total=9\n100.0% 9 1 web home\n"
  })
}
