// Divides the process's memory between the kept spans, the work of reading them and connections.
//
// The sizes are estimates, which were measured on the built program. The scripts in test/ check
// that they leave enough room.
import ./span { max_name_size, Name, Span }
import ./state { Limits }

const span_overhead = 256
const max_span_bytes = span_overhead + 2 * max_name_size
const max_dropped_id_bytes = 1_000

// What an idle connection takes, and the part of that which isn't measured as long-lived.
const connection_bytes = 18_000
const unmeasured_connection_bytes = 7_000

// The most of the program's own code that counts against a memory limit.
const code_bytes = 1_500 << 10

// Assembling a trace can take this many times its size.
pub const assembly_factor = 2

// Answering for one can take more. The most is for a path, which needs the tree, up to two lines
// for each span, and those lines again as a reply.
pub const reading_factor = 4

pub fn span_bytes(span: Span) -> Size {
  span_overhead + span.operation.service.size + span.operation.name.size
}

// The store's tables hold several copies of a trace's id.
pub fn empty_trace_bytes(trace_id: Name) -> Size { 448 + 4 * trace_id.size }

pub fn max_trace_bytes(limits: Limits) -> Int {
  empty_trace_bytes("x".repeat(max_name_size)) + limits.spans_per_trace * max_span_bytes
}

// The most that a report holds for these spans and traces, which is when every span has its own
// operation and every request is ranked. It shares the store's names, but copies the ids.
pub fn tally_bytes(spans: Size, traces: Size, id_bytes: Size) -> Int {
  160 * spans + 224 * traces + 4 * id_bytes
}

// Lowers the limits so that a full store can still be read. The runtime stops readers once 75% of
// the memory is in use, so traces and their readers get 60%, and dropped ids get 10%.
pub fn fit(limits: Limits, memory: Int) -> Limits {
  room = memory / 5 * 3

  // As much again as the store is left for a report, and for pages that are partly used. Beside
  // those there's room to hold and read the largest trace, which in a small store is all of it.
  factor = 1 + reading_factor
  for_largest = factor * limits.spans_per_trace * max_span_bytes
  bytes = max((room - for_largest) / 2, room / (2 + factor))
  dropped_ids = min(limits.dropped_ids, memory / 10 / max_dropped_id_bytes)
  Limits { ..limits, bytes, dropped_ids }
}

// What a reader can reserve while no other is at work.
pub fn free_for_readers(memory: Int, long_lived: Int, connections: Int) -> Int {
  // Up to a 32nd of the memory may be in the store's pages without being measured as long-lived.
  unmeasured = memory / 32 + connections * unmeasured_connection_bytes + code_bytes

  // The listener holds back a 64th of the memory, and a sixth as much again as isn't long-lived.
  memory / 4 * 3 - memory / 64 - long_lived - unmeasured / 6 * 7
}

// Connections get what's left by a full store and its report, which usually take a quarter more
// than its share, and by the dropped ids.
pub fn max_connections(limits: Limits, memory: Int) -> Int {
  when_full = limits.bytes / 4 * 5 + limits.dropped_ids * max_dropped_id_bytes
  (free_for_readers(memory, when_full, 0) - slack(memory)) / connection_bytes
}

// How much is kept free beyond what a reader needs.
pub fn slack(memory: Int) -> Int { memory / 64 }
