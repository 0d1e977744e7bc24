// How the scenes talk to the server. One that's about a connection itself uses `write_bytes`.
import server/scenarios { write_bytes }
import /src/span { Span }

// Sends one or more lines on the named connection, which stays open. Returns the lines that arrive
// within a second, each of which has to end in a plain line feed.
pub fn ask(lines: Str, connection: Str = "reader") -> List<Text> {
  reply = write_bytes(connection, "{lines}\n", 1s).bytes().utf8_lossy()
  expect reply.ends_with("\n") and not reply.has('\r')
  reply.lines().map(line => copy line)
}

// Sends SPAN and JOB lines, and expects an OK for each.
pub fn send_spans(lines: [Text]) {
  if lines.is_empty() { return }
  expect ask(lines.join("\n"), "service") == List<Text>.filled(lines.size, "OK")
}

pub fn span_lines(trace_id: Str, spans: [Span]) -> List<Text> {
  spans.map(span => {
    command = if span.is_job { "JOB" } else { "SPAN" }
    parent = span.parent.map(id => id.to_radix(16)) else "-"
    "{command} {trace_id} {span.id.to_radix(16)} {parent} {span.start} {span.end} {span.operation}"
  })
}

// The lines of one request. Its root is the last.
pub fn checkout(trace_id: Str) -> List<Text> {
  [
    "SPAN {trace_id} e d 50 80 bank authorize",
    "SPAN {trace_id} f d 95 400 mail send receipt",
    "SPAN {trace_id} b a 10 40 cart load",
    "SPAN {trace_id} c a 10 25 users load",
    "SPAN {trace_id} d a 45 90 pay charge",
    "SPAN {trace_id} a - 0 100 web POST /checkout",
  ]
}
