import runtime
import server/scenarios { wait, write_bytes }
import ./choice { Filter }
import ./samples { Few, named, sample }
import ./state { Limits }

// It keeps three traces, and remembers one dropped id.
with Shared = state.new(Limits { spans: 9, traces: 3, dropped_ids: 1 })

test "a repeat pushes out nothing when memory is short" {
  for trace_id in ["a", "b", "c"] { collect(trace_id, sample(1, none, 0, 9)) }
  runtime.simulate_memory_shortage(true)
  collect("c", sample(1, none, 0, 9))
  expect kept_ids() == Set.of(["a", "b", "c"])
}

test "a shortage costs one trace for each new span, and no more" (steps: List<(Few, Few, Bool)>) {
  for (trace_number, number, is_short) in steps {
    trace_id: Name = "t{trace_number % 5}"
    span = sample(1, none, number % 3, 9)
    known_answer = answer_if_not_new(trace_id, span)
    before = kept_ids()

    runtime.simulate_memory_shortage(is_short)
    answer = answer_to(trace_id, span)
    lost = before.difference(kept_ids()).size
    if known_answer is some(expected) {
      expect answer == expected and kept_ids() == before
    } else if is_short {
      expect answer == "busy" and lost == min(before.size, 1)
    } else {
      expect answer == "OK" and lost == Int(before.size == 3 and not before.has(trace_id))
    }
  }
}

fn answer_if_not_new(trace_id: Name, span: Span) -> Text? {
  spans = shared_state.read(Shared, state => state.spans_of(trace_id)) catch refusal {
    return if refusal is :dropped { "dropped" } else { none }
  }

  if spans.has(span) { "OK" } else { none }
}

fn answer_to(trace_id: Name, span: Span) -> Text {
  collect(trace_id, span) catch refusal { return refusal.name }
  "OK"
}

fn kept_ids() -> Set<Name> {
  Set.of(shared_state.read(Shared, state => state.trace_ids()))
}

test "a report goes on past traces that were dropped or forgotten" {
  for number, trace_id in ["forgotten", "dropped", "a", "b", "c"] {
    collect(trace_id, sample(1, none, 0, 1 << number))
  }

  expect load_tree("forgotten") fails :unknown_trace
  expect load_tree("dropped") fails :dropped
  var sieve = Sieve(Filter {}), tally = Tally()
  sift(["a", "dropped", "b", "forgotten", "c"], edit sieve, (_, tree) => tally.add(tree))
  expect (tally.requests, sieve.skipped, tally.total) == (3, 0, 4 + 8 + 16)
}

test "a report that runs beside senders counts the traces that stay" {
  for number, trace_id in ["a", "b", "c"] { collect(trace_id, sample(1, none, 0, 1 << number)) }
  (reply, _, _) = simulate(
    only: [],
    () => tasks.all(
      () => run_report(:shares, Choice {}, _ => {}),
      () => collect("d", sample(2, 1, 0, 9)),
      () => collect("e", sample(2, 1, 0, 9)),
    ),
  )

  // Each sender starts a trace with no root, which pushes out first "a" and then "b". Nothing
  // pushes out "c", whose time is 4.
  expect [
    "OK 1 requests=3 skipped=0 total=7",
    "OK 1 requests=2 skipped=0 total=6",
    "OK 1 requests=2 skipped=0 total=5",
    "OK 1 requests=1 skipped=0 total=4",
    "OK 1 requests=2 skipped=1 total=6",
    "OK 1 requests=1 skipped=1 total=4",
    "OK 1 requests=1 skipped=2 total=4",
  ].has(reply.lines()[0])
}

fn each_report() -> Report {
  each(Report.shares, :requests(20), :blamed(named("work"), 20))
}

test "a report that waits 30 seconds for its turn is refused" {
  kind = each_report()
  _ = tasks.all(
    () => slots.run_when_free("reports", () => 1, 1s, () => tasks.sleep(40s)),
    () => {
      _ = tasks.sleep(1s)
      began = Clock.monotonic()
      expect run_report(kind, Choice {}, _ => {}) fails :busy
      expect 30s <= Clock.monotonic() - began < 31s
      expect run_report(kind, Choice {}, _ => {}) == "OK 0 requests=0 skipped=0 total=0\n"
    },
  )
}

test "a report that's canceled partway, as by a shutdown, is refused" {
  collect("a", sample(1, none, 0, 9))
  expect tasks.limit_waits(1s, () => run_report(each_report(), Choice {}, _ => {
    _ = tasks.sleep(2s)
  })) fails :busy
}

// Work takes no time in a scene, so a sleep stands in for another reader's long report.
fn serve_beside_slow_report() -> u8 {
  _ = tasks.all(
    () => listener.serve(
      "127.0.0.1",
      scenarios.port,
      options,
      _ => {},
      connection => handle_connection(edit connection),
      send_goodbye,
    ),
    () => slots.run_when_free("reports", () => 1, 1s, () => tasks.sleep(20s)),
  )

  0
}

test "earlier replies don't wait for a report's turn" with scenarios {
  scenarios.run(serve_beside_slow_report, () => {
    expect write_bytes("a", "SPAN t 1 - 0 9 web home\nPATH t\nSHARES\n", 1s).bytes()
      == "OK\nOK 1 complete total=9\n0 9 9 1 web home\n"

    wait(20s)
    expect write_bytes("a", "", 1s).bytes()
      == "OK 1 requests=1 skipped=0 total=9\n100.0% 9 1 web home\n"
  })
}
