// Parses a line into a request. README.md describes the protocol.
import ./choice { Filter }
import ./refusal { Refusal }
import ./span { Name, Operation, Span, SpanId, Time }

pub type Request =
  | span(trace: Name, span: Span)
  | tree(trace: Name)
  | path(trace: Name)
  | shares(filter: Filter)

pub fn parse(line: [u8]) -> Request fails Refusal {
  words = line.words().list()
  command = words.first() else fail Refusal.unknown_command
  arguments = words[1..]
  match command {
    "SPAN" => parse_span(arguments)
    "TREE" => :tree(parse_trace(arguments))
    "PATH" => :path(parse_trace(arguments))
    "SHARES" if arguments.is_empty() => :shares(Filter {})
    "SHARES" => :shares(Filter { operation: parse_operation(arguments) })
    else => fail Refusal.unknown_command
  }
}

fn parse_span(arguments: [[u8]]) -> Request {
  [trace, id, parent, start_word, end_word, ..] = arguments else fail Refusal.bad_arguments
  operation = parse_operation(arguments[5..])
  start = parse_time(start_word)
  end = parse_time(end_word)
  if end < start { fail Refusal.bad_time }

  parent_id: SpanId? = if parent == "-" { none } else { parse_id(parent) }
  :span(parse_name(trace), Span { id: parse_id(id), parent: parent_id, start, end, operation })
}

fn parse_trace(arguments: [[u8]]) -> Name {
  [trace] = arguments else fail Refusal.bad_arguments
  parse_name(trace)
}

// An operation comes last on its line, so that its name can have spaces, as "GET /cart" does.
fn parse_operation(words: [[u8]]) -> Operation {
  [service, _, ..] = words else fail Refusal.bad_arguments
  Operation { service: parse_name(service), name: parse_name(words[1..].join(" ")) }
}

// Names end up on readers' terminals, so a sender mustn't be able to put escape codes in them.
fn parse_name(bytes: [u8]) -> Name {
  text = bytes.utf8() else fail Refusal.bad_name
  if text.chars.any(char => char.is_unsafe_to_print()) { fail Refusal.bad_name }
  Name.of(text) else fail Refusal.bad_name
}

fn parse_id(word: [u8]) -> SpanId {
  number = word.parse_digits_u64(16) else fail Refusal.bad_id
  SpanId.of(number) else fail Refusal.bad_id
}

fn parse_time(word: [u8]) -> Time {
  number = word.parse_digits(10) else fail Refusal.bad_time
  Time.of(number) else fail Refusal.bad_time
}
