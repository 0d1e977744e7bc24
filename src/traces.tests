import runtime
import ./samples { Few, sample }
import ./state { Limits }

// It keeps three traces, and remembers one dropped id.
with Shared = state.new(Limits { spans: 9, traces: 3, dropped_ids: 1 })

test "a repeat pushes out nothing when memory is short" {
  for trace_id in ["a", "b", "c"] { collect(trace_id, sample(1, none, 0, 9)) }
  runtime.simulate_memory_shortage(true)
  collect("c", sample(1, none, 0, 9))
  expect kept_ids() == Set.of(["a", "b", "c"])
}

test "a shortage costs one trace for each new span, and no more" (steps: List<(Few, Few, Bool)>) {
  for (trace_number, number, is_short) in steps {
    trace_id: Name = "t{trace_number % 5}"
    span = sample(1, none, number % 3, 9)
    known_answer = answer_if_not_new(trace_id, span)
    before = kept_ids()

    runtime.simulate_memory_shortage(is_short)
    answer = answer_to(trace_id, span)
    lost = before.difference(kept_ids()).size
    if known_answer is some(expected) {
      expect answer == expected and kept_ids() == before
    } else if is_short {
      expect answer == "busy" and lost == min(before.size, 1)
    } else {
      expect answer == "OK" and lost == Int(before.size == 3 and not before.has(trace_id))
    }
  }
}

fn answer_if_not_new(trace_id: Name, span: Span) -> Text? {
  spans = shared_state.read(Shared, state => state.spans_of(trace_id)) catch refusal {
    return if refusal is :dropped { "dropped" } else { none }
  }

  if spans.has(span) { "OK" } else { none }
}

fn answer_to(trace_id: Name, span: Span) -> Text {
  collect(trace_id, span) catch refusal { return refusal.name }
  "OK"
}

fn kept_ids() -> Set<Name> {
  Set.of(shared_state.read(Shared, state => state.trace_ids()))
}
