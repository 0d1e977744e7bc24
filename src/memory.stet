// Divides the process's memory between the kept spans, the work of reading them and connections.
//
// At startup, `fit` gives spans a budget that leaves room to read them, and `max_connections` gives
// connections the rest. Both go by estimates. As the server runs, `free_for_readers` works out what
// is really left, and room.stet keeps fewer spans if that's too little.
//
// The sizes were measured on the built program. The scripts in test/ check that they leave enough
// room.
import ./span { max_name_size, Name, Span }
import ./state { Limits }

// Parts of the process's memory limit.
table Part           | numerator: Int | denominator: Int {
  // The runtime stops readers once this much is in use, so the other parts come out of it.
  usable             | 3              | 4

  // `fit` hands these out for the worst case. They leave a 20th, about what the next two take.
  traces_and_readers | 3              | 5
  dropped_ids        | 1              | 10

  // No reader can have these, so `free_for_readers` takes them off. The second is for the store's
  // pages that aren't measured as long-lived.
  held_by_listener   | 1              | 64
  unmeasured_pages   | 1              | 32

  // This is kept free beyond what a reader needs. room.stet says why.
  slack              | 1              | 64
}

fn Part.of(self, memory: Int) -> Int { memory / @denominator * @numerator }

const span_overhead = 256
const max_span_bytes = span_overhead + 2 * max_name_size
const max_dropped_id_bytes = 1_000

// What an idle connection takes, and the part of that which isn't measured as long-lived.
const connection_bytes = 18_000
const unmeasured_connection_bytes = 7_000

// The most of the program's own code that counts against a memory limit.
const code_bytes = 1_500 << 10

// Assembling a trace can take this many times its size.
const assembly_factor = 2

// Answering for one can take more. The most is for a path, which needs the tree, up to two lines
// for each span, and those lines again as a reply.
const reading_factor = 4

pub fn span_bytes(span: Span) -> Size {
  span_overhead + span.operation.service.size + span.operation.name.size
}

// The store's tables hold several copies of a trace's id.
pub fn empty_trace_bytes(trace_id: Name) -> Size { 448 + 4 * trace_id.size }

pub fn max_trace_bytes(limits: Limits) -> Int {
  empty_trace_bytes("x".repeat(max_name_size)) + limits.spans_per_trace * max_span_bytes
}

// What TREE or PATH reserves.
pub fn bytes_to_read(trace_bytes: Int) -> Int { reading_factor * trace_bytes }

// What a report reserves. It holds its tally or roster, and one trace at a time.
pub fn bytes_to_report(spans: Size, traces: Size, id_bytes: Size, largest_trace: Int) -> Int {
  // The most is when every span has its own operation and every request is ranked. A report copies
  // the traces' ids, but not the operations' names.
  tally = 160 * spans + 224 * traces + 4 * id_bytes
  tally + assembly_factor * largest_trace
}

// Lowers the limits so that a full store can still be read.
pub fn fit(limits: Limits, memory: Int) -> Limits {
  room = Part.traces_and_readers.of(memory)

  // As much again as the store is left for a report, and for pages that are partly used. Beside
  // those there's room to hold and read the largest trace, which in a small store is all of it.
  factor = 1 + reading_factor
  for_largest = factor * limits.spans_per_trace * max_span_bytes
  bytes = max((room - for_largest) / 2, room / (2 + factor))
  dropped_ids = min(limits.dropped_ids, Part.dropped_ids.of(memory) / max_dropped_id_bytes)
  Limits { ..limits, bytes, dropped_ids }
}

// What a reader can reserve while no other is at work.
pub fn free_for_readers(memory: Int, long_lived: Int, connections: Int) -> Int {
  unmeasured =
    Part.unmeasured_pages.of(memory) + connections * unmeasured_connection_bytes + code_bytes

  // The listener adds a sixth to whatever isn't long-lived.
  in_use = long_lived + unmeasured / 6 * 7
  Part.usable.of(memory) - Part.held_by_listener.of(memory) - in_use
}

// A full store and its report usually take only a quarter more than the spans' budget, where `fit`
// allowed for over twice it. Connections get what that and the dropped ids leave.
//
// The listener lowers this if it's over one for each 40 KB of the memory, as it is at 64 MB.
pub fn max_connections(limits: Limits, memory: Int) -> Int {
  when_full = limits.bytes / 4 * 5 + limits.dropped_ids * max_dropped_id_bytes
  (free_for_readers(memory, when_full, 0) - slack(memory)) / connection_bytes
}

pub fn slack(memory: Int) -> Int { Part.slack.of(memory) }
