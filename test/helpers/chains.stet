// Makes traces that are chains whose spans all have their own names, so that their paths and their
// shares are as large as they can be.
import ./client { send_spans }

// Traces are numbered, and the id and each name are padded to `name_size`.
pub data Chains { name_size: Size, trace_size: Size }

pub fn Chains.id(self, trace: Int) -> Text { trace.zero_pad(@name_size) }

// The root is at depth 0, and lasts for 100,000 microseconds.
pub fn Chains.span(self, trace: Int, depth: Size) -> Text {
  parent = if depth == 0 { "-" } else { depth.to_radix(16) }
  place = "{(depth + 1).to_radix(16)} {parent} {depth} {100_000 - depth}"
  "{@id(trace)} {place} {@operation(trace, depth)}"
}

pub fn Chains.operation(self, trace: Int, depth: Size) -> Text {
  name = (trace * @trace_size + depth).zero_pad(@name_size)
  "{name} {name}"
}

// Sends the traces from 1 to `last`.
pub fn Chains.send(self, last: Int) {
  var spans = List<Text>()
  for trace in 1..=last {
    for depth in 0..@trace_size { spans.push(@span(trace, depth)) }
  }

  for batch in spans.chunks(10_000) { send_spans(batch) }
}

// Sends more than the memory can hold, and returns the last trace's number.
pub fn Chains.overfill(self, megabytes: Int) -> Int {
  last = (megabytes << 20).ceil_div((300 + 2 * @name_size) * @trace_size)
  @send(last)
  last
}
