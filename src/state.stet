// The spans that have arrived, which all connections share.
import shared_state { SharedState, Table, Visitor }
import ./refusal { Refusal }
import ./span { Name, Span }

pub shared port Shared = SharedState<State>

// A trace is just a set of spans, so it has no record of their order or of repeats.
type Trace { spans: Table<Span, ()> = Table() }

pub type State { traces: Table<Name, Trace> = Table() }

fn Trace.visit_tables(edit self, edit visitor: Visitor) { @spans.visit(edit visitor) }

fn State.visit_tables(edit self, edit visitor: Visitor) {
  @traces.visit_with_rows(edit visitor, Trace.visit_tables)
}

pub fn new() -> SharedState<State> { shared_state.new(State {}, State.visit_tables) }

pub fn State.add(edit self, trace_id: Name, span: Span) {
  @traces.get_or_insert(trace_id, Trace {}).spans.put(span, ())
}

// Returns the spans in no particular order.
pub fn State.spans_of(self, trace_id: Name) -> List<Span> fails Refusal {
  found = @traces.get(trace_id) else fail Refusal.unknown_trace
  found.spans.keys()
}

pub fn State.trace_ids(self) -> List<Name> { @traces.keys() }
