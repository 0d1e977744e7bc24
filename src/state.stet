// The spans that have arrived, which all connections share.
//
// A trace is kept or dropped as a whole. Keeping only the spans that fit would make its tree depend
// on their order, and blame parents for their lost children.
import shared_state { KeyQueue, SharedState, Table, Visitor }
import ./memory { empty_trace_bytes, max_trace_bytes, span_bytes }
import ./operation_pool { OperationPool }
import ./refusal { Refusal }
import ./span { Name, Span }

pub shared port Shared = SharedState<State>

pub type Quota = Int where it >= 1

// These never change while the server runs.
pub data Limits {
  spans: Quota,
  traces: Quota,
  bytes: Quota = Int.max_value(),  // the spans' budget, as memory.stet estimates their sizes
  spans_per_trace: Quota = 10_000,
  dropped_ids: Quota = 100_000,
}

// A trace is just a set of spans, so it has no record of their order or of repeats.
type Trace { spans: Table<Span, ()> = Table(), bytes: Size = 0 }

pub type State {
  limits: Limits,
  byte_limit: Quota,  // `limits.bytes`, or less while room.stet needs the memory for readers
  traces: Table<Name, Trace> = Table(),
  span_count: Size = 0,
  bytes: Size = 0,
  pub readonly added: Int = 0,  // how many spans have ever been added
  id_bytes: Size = 0,           // the total size of the traces' ids
  quietest_first: KeyQueue<Name> = KeyQueue(),
  operations: OperationPool = OperationPool(),

  // Without these, a dropped trace's late root would look like a complete request.
  dropped: KeyQueue<Name> = KeyQueue(),
}

fn State.new(limits: Limits) -> State { State { limits, byte_limit: limits.bytes } }

fn Trace.visit_tables(edit self, edit visitor: Visitor) { @spans.visit(edit visitor) }

fn State.visit_tables(edit self, edit visitor: Visitor) {
  @traces.visit_with_rows(edit visitor, Trace.visit_tables)
  @quietest_first.visit(edit visitor)
  @operations.visit(edit visitor)
  @dropped.visit(edit visitor)
}

pub fn new(limits: Limits) -> SharedState<State> {
  shared_state.new(State(limits), State.visit_tables)
}

// Returns false if the span's trace has been dropped, now or earlier. That isn't a failure, since
// a failure would undo the dropping.
pub fn State.add(edit self, trace_id: Name, span: Span) -> Bool {
  // A trace that's kept has just the spans that it had, and this one if it's this one's trace.
  claim every id: Name, other: Span {
    if @traces.has(id) {
      is_new = id == trace_id and other == span and not (old self).dropped.has(trace_id)
      @holds(id, other) == ((old self).holds(id, other) or is_new)
    }
  }

  // A dropped trace's late span is refused, and a repeat is accepted. Neither drops anything.
  spec is_late = (old self).dropped.has(trace_id)
  claim if is_late { not result and identical(self, old self) }

  // Below the limits, a span is accepted and nothing is dropped.
  spec fits = (old self).holds(trace_id, span) or (old self).has_room_for(trace_id, span)
  claim if not is_late and fits {
    result and every id: Name {
      @traces.has(id) == ((old self).traces.has(id) or id == trace_id)
        and @dropped.has(id) == (old self).dropped.has(id)
    }
  }

  if @dropped.has(trace_id) { return false }
  edit kept = @traces.get_or_insert(trace_id, Trace {})
  if kept.spans.has(span) { return true }

  bytes = span_bytes(span) + if kept.spans.is_empty() { empty_trace_bytes(trace_id) } else { 0 }
  if kept.spans.is_empty() { @id_bytes += trace_id.size }
  kept.spans.put(Span { ..span, operation: @operations.intern(span.operation) }, ())
  kept.bytes += bytes
  @span_count += 1
  @added += 1
  @bytes += bytes
  if kept.spans.size() > min(@limits.spans_per_trace, @limits.spans) or kept.bytes > @byte_limit {
    @drop_trace(trace_id)
    return false
  }

  @quietest_first.remove(trace_id)
  @quietest_first.push_back(trace_id)
  @drop_excess()
  true
}

fn State.drop_excess(edit self) {
  claim only_drops(old self, self)
  claim identical(self, old self) or (old self).is_over_limits()

  while @is_over_limits() { @drop_quietest() }
}

fn State.is_over_limits(self) -> Bool {
  @span_count > @limits.spans or @traces.size() > @limits.traces or @bytes > @byte_limit
}

// Drops a step's worth of the quietest traces, and stops new spans from taking their place.
pub fn State.lower_byte_limit(edit self) {
  claim only_drops(old self, self)

  @byte_limit = max(@bytes - @byte_limit_step(), 1)
  @drop_excess()
}

pub fn State.raise_byte_limit(edit self) {
  claim identical(@traces, old @traces)

  @byte_limit = min(@byte_limit + @byte_limit_step(), @limits.bytes)
}

fn State.byte_limit_step(self) -> Int { @limits.bytes.ceil_div(100) }

// This is the last resort, for a span that finds no memory although no limit has been reached. It
// moves no limit. It forgets old ids too, or they would take over the room that their traces left.
pub fn State.drop_one_in_shortage(edit self) {
  claim only_drops(old self, self)

  if not @traces.is_empty() { @drop_quietest() }
  @keep_dropped_ids(max(@traces.size(), @limits.dropped_ids / 100))
}

// Drops the trace that has gone longest without a new span.
fn State.drop_quietest(edit self) {
  trace_id = @quietest_first.first() else panic("an empty store is within its limits")
  @drop_trace(trace_id)
}

fn State.drop_trace(edit self, trace_id: Name) {
  @span_count -= @traces.at(trace_id).spans.size()
  @bytes -= @traces.at(trace_id).bytes
  @id_bytes -= trace_id.size
  @traces.remove(trace_id)
  @quietest_first.remove(trace_id)
  @dropped.push_back(trace_id)
  @keep_dropped_ids(@limits.dropped_ids)
}

fn State.keep_dropped_ids(edit self, count: Int) {
  while @dropped.size() > count { _ = @dropped.pop_front() }
}

// Returns the spans in no particular order.
pub fn State.spans_of(self, trace_id: Name) -> List<Span> fails Refusal {
  claim succeeds == (@traces.has(trace_id) and not @dropped.has(trace_id))
  claim if succeeds {
    every span in result { @holds(trace_id, span) }
  }

  claim if succeeds {
    every span: Span {
      if @holds(trace_id, span) { result.has(span) }
    }
  }

  if @dropped.has(trace_id) { fail Refusal.dropped }
  found = @traces.get(trace_id) else fail Refusal.unknown_trace
  found.spans.keys()
}

pub fn State.trace_ids(self) -> List<Name> {
  claim every id in result { @traces.has(id) }
  claim every id: Name {
    if @traces.has(id) { result.has(id) }
  }

  claim result.all_distinct(id => id)

  @traces.keys()
}

pub fn State.bytes_to_read(self, trace_id: Name) -> Int {
  memory.bytes_to_read(@traces.get(trace_id)?.bytes else 0)
}

pub fn State.bytes_to_report(self) -> Int {
  memory.bytes_to_report(@span_count, @traces.size(), @id_bytes, @largest_bytes())
}

// Whether `free` bytes are enough for a report, and for a read of any one trace.
pub fn State.can_be_read_in(self, free: Int) -> Bool {
  // This is asked often, so it only looks at every trace if one could be too large.
  @traces.is_empty()
    or @most_reserved(max_trace_bytes(@limits)) <= free
    or @most_reserved(@largest_bytes()) <= free
}

// The most that one reader would reserve, if the largest trace had this many bytes.
fn State.most_reserved(self, largest: Int) -> Int {
  for_report = memory.bytes_to_report(@span_count, @traces.size(), @id_bytes, largest)
  max(for_report, memory.bytes_to_read(largest))
}

fn State.largest_bytes(self) -> Int {
  var largest = 0
  @traces.each((_, kept) => { largest = max(largest, kept.bytes) })
  largest
}

// Returns false for a repeat, and for a dropped trace's late span.
pub fn State.is_new(self, trace_id: Name, span: Span) -> Bool {
  if @traces.get(trace_id) is some(kept) { return not kept.spans.has(span) }
  not @dropped.has(trace_id)
}

spec fn State.holds(self, trace_id: Name, span: Span) -> Bool {
  @traces.get(trace_id) is some(found) and found.spans.has(span)
}

// Adding this span would pass none of the limits.
spec fn State.has_room_for(self, trace_id: Name, span: Span) -> Bool {
  size = if @traces.get(trace_id) is some(found) { found.spans.size() } else { 0 }
  bytes = span_bytes(span) + if size == 0 { empty_trace_bytes(trace_id) } else { 0 }
  size < min(@limits.spans_per_trace, @limits.spans)
    and max(@bytes, @traces.get(trace_id)?.bytes else 0) + bytes <= @byte_limit
    and @span_count < @limits.spans
    and @traces.size() + Int(not @traces.has(trace_id)) <= @limits.traces
}

// Whole traces may be gone, but no other has changed.
spec fn only_drops(before: State, after: State) -> Bool {
  every id: Name {
    not after.traces.has(id) or identical(after.traces.get(id), before.traces.get(id))
  }
}
