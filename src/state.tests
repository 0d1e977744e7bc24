import ./samples { Few, sample }
import ./span { operation_of }

const small = Limits { spans: 5, traces: 3, spans_per_trace: 3, dropped_ids: 2 }

fn numbered(number: Int) -> Span { sample(u64(number + 1), none, 0, 9) }

test "the quietest trace makes room, and its late spans are refused" {
  var state = State(small)
  for number, trace_id in ["a", "b", "c", "a", "d"] { expect state.add(trace_id, numbered(number)) }
  expect state.trace_ids().sorted() == ["a", "c", "d"]
  expect not state.add("b", numbered(9))
  expect state.spans_of("b") fails :dropped
}

test "a trace that's too large is dropped whole, but a repeat doesn't count" {
  var state = State(each(small, Limits { spans: 3, traces: 1 }))
  for number in [0, 1, 2, 2] { expect state.add("a", numbered(number)) }
  expect not state.add("a", numbered(3))
  expect state.spans_of("a") fails :dropped
  expect state.span_count == 0
}

test "a span that differs from a kept one in any field isn't a repeat" {
  first = sample(1, 5, 4, 9)
  second = each(
    Span { ..first, id: 2 },
    Span { ..first, parent: none },
    Span { ..first, start: 3 },
    Span { ..first, end: 8 },
    Span { ..first, operation: operation_of("other", "work") },
    Span { ..first, operation: operation_of("app", "other") },
  )
  var state = State(small)
  for span in each([first, second, first], [second, first, second]) { expect state.add("a", span) }
  expect Set.of(state.spans_of("a")) == Set.of([first, second]) and state.span_count == 2
}

test "a span that's sent again by JOB counts twice, and can take its trace over the limit" {
  var state = State(small)
  marked = Span { ..numbered(0), is_job: true }
  for span in [numbered(0), marked, marked, numbered(0), numbered(1)] {
    expect state.add("a", span)
  }

  expect state.span_count == 3
  expect not state.add("a", Span { ..numbered(1), is_job: true })
  expect state.spans_of("a") fails :dropped
}

test "the limits hold, and a kept trace has all its spans" (arrivals: List<(Few, Few)>) {
  var state = State(Limits { ..small, dropped_ids: 8 }), sent = Map<Name, Set<Span>>()
  for (trace_number, number) in arrivals {
    trace_id: Name = "t{trace_number}"
    sent.get_or_insert(trace_id, Set()).add(numbered(number))
    is_kept = state.add(trace_id, numbered(number))

    kept = state.trace_ids()
    expect is_kept == kept.has(trace_id)
    for id in kept { expect Set.of(state.spans_of(id)) == sent[id] }
    expect state.span_count == kept.sum(id => sent[id].size)
    expect kept.size <= small.traces and state.span_count <= small.spans
  }
}

test "only the latest dropped ids are remembered" {
  var state = State(small)
  for number in 0..6 { expect state.add("t{number}", numbered(0)) }
  expect state.spans_of("t0") fails :unknown_trace
  expect state.spans_of("t1") fails :dropped
}

test "a shortage doesn't pile up dropped ids" {
  var state = State(Limits { ..small, dropped_ids: 200 })
  for number in 0..10 {
    state.drop_one_in_shortage()
    expect state.add("t{number}", numbered(0))
  }

  expect state.trace_ids() == ["t9"] and state.dropped.keys() == ["t7", "t8"]
}

// A slow model of which traces are kept. Both lists have the quietest or oldest first.
data Model { kept: List<(Name, Set<Span>)> = [], dropped: List<Name> = [] }

fn weigh(trace_id: Name, spans: Set<Span>) -> Int {
  empty_trace_bytes(trace_id) + spans.keys().sum(span => span_bytes(span))
}

fn Model.add(edit self, limits: Limits, trace_id: Name, span: Span) -> Bool {
  if @dropped.has(trace_id) { return false }
  var spans = Set<Span>()
  if @kept.find_where(trace => trace.0 == trace_id) is some(at) {
    if @kept[at].1.has(span) { return true }
    spans = @kept.remove(at).1
  }

  spans.add(span)
  fits = spans.size <= limits.spans_per_trace
    and spans.size <= limits.spans
    and weigh(trace_id, spans) <= limits.bytes
  if fits { @kept.push((trace_id, spans)) } else { @dropped.push(trace_id) }
  while @kept.size > limits.traces
      or @kept.sum(trace => trace.1.size) > limits.spans
      or @kept.sum(((id, kept)) => weigh(id, kept)) > limits.bytes {
    @dropped.push(@kept.remove(0).0)
  }

  @dropped = copy @dropped.last_items(limits.dropped_ids)
  fits
}

test "the store drops just the traces that the model does" (
  arrivals: List<(Few, Few)>,
  spare: Few,
) {
  expect_same_as_model(Limits { ..small, spans: 2 + spare }, arrivals)
}

test "the limit on bytes agrees with the model" (
  arrivals: List<(Few, Few)>,
  traces: Few,
  spans: Few,
) {
  exact = (1 + traces % 3) * empty_trace_bytes("t0") + spans * span_bytes(numbered(0))
  expect_same_as_model(Limits { ..small, bytes: exact - each(0, 1) }, arrivals)
}

fn expect_same_as_model(limits: Limits, arrivals: [(Few, Few)]) {
  var state = State(limits), model = Model {}
  for (trace_number, number) in arrivals {
    trace_id: Name = "t{trace_number % 6}"
    span = sample(1, none, number % 4, 9)
    expect state.add(trace_id, span) == model.add(limits, trace_id, span)

    expect state.trace_ids().sorted() == model.kept.map(trace => copy trace.0).sorted()
    for (id, spans) in model.kept { expect Set.of(state.spans_of(id)) == spans }
    expect state.dropped.keys() == model.dropped
    expect state.id_bytes == model.kept.sum(trace => trace.0.size)
  }
}

test "a repeat doesn't save a quiet trace" {
  var state = State(small)
  for trace_id in ["a", "b", "c", "a", "d"] { expect state.add(trace_id, numbered(0)) }
  expect state.trace_ids().sorted() == ["b", "c", "d"]
}

test "sending a span again by JOB does save a quiet trace" {
  var state = State(small)
  for trace_id in ["a", "b", "c"] { expect state.add(trace_id, numbered(0)) }
  expect state.add("a", Span { ..numbered(0), is_job: true })
  expect state.add("d", numbered(0))
  expect state.trace_ids().sorted() == ["a", "c", "d"]
}

test "a trace is dropped whole to make room for one span" {
  var state = State(Limits { spans: 4, traces: 9 })
  for number, trace_id in ["a", "a", "b", "c", "c"] { expect state.add(trace_id, numbered(number)) }
  expect state.trace_ids().sorted() == ["b", "c"] and state.span_count == 3
}
