// Parses a line into a request. README.md describes the protocol.
import ./choice { Choice, Filter, Permille }
import ./refusal { Refusal }
import ./span { Name, Operation, operation_of, Span, SpanId, Time }

pub type Request =
  | span(trace: Name, span: Span)
  | tree(trace: Name)
  | path(trace: Name)
  | report(kind: Report, choice: Choice)

pub type Report = shares | requests(limit: Limit) | blamed(operation: Operation, limit: Limit)

// The most lines that a report lists.
pub type Limit = Int where 1 <= it <= 1_000

const default_limit = 20

type ReportCommand = shares | requests | blamed

data Options { choice: Choice, limit: Limit? }

pub fn parse(line: [u8]) -> Request fails Refusal {
  words = line.words().list()
  command = words.first() else fail Refusal.unknown_command
  arguments = words[1..]
  match command {
    "SPAN" => parse_span(arguments, is_job: false)
    "JOB" => parse_span(arguments, is_job: true)
    "TREE" => :tree(parse_trace(arguments))
    "PATH" => :path(parse_trace(arguments))
    "SHARES" => parse_report(:shares, arguments)
    "REQUESTS" => parse_report(:requests, arguments)
    "BLAMED" => parse_report(:blamed, arguments)
    else => fail Refusal.unknown_command
  }
}

fn parse_span(arguments: [[u8]], is_job: Bool) -> Request {
  [trace, id, parent, start_word, end_word, ..] = arguments else fail Refusal.bad_arguments
  operation = parse_operation(arguments[5..])
  start = parse_time(start_word)
  end = parse_time(end_word)
  if end < start { fail Refusal.bad_time }

  parent_id: SpanId? = if parent == "-" { none } else { parse_id(parent) }
  :span(parse_name(trace), Span {
    id: parse_id(id),
    parent: parent_id,
    start,
    end,
    operation,
    is_job,
  })
}

fn parse_report(command: ReportCommand, arguments: [[u8]]) -> Request {
  (words, rest) = split_options(arguments)
  var options = parse_options(words)
  if command is :shares and options.limit is not none { fail Refusal.bad_option }
  limit = options.limit else default_limit

  // BLAMED looks for its operation on the paths. For the others, it's a filter on the root.
  if command is not :blamed { options.choice.filter.operation = parse_root(rest) }
  kind: Report = match command {
    :shares => :shares
    :requests => :requests(limit)
    :blamed => :blamed(parse_operation(rest), limit)
  }

  :report(kind, options.choice)
}

// Returns the leading words that have an `=`, and the words after those and one `--`.
fn split_options(arguments: [[u8]]) -> ([[u8]], [[u8]]) {
  count = arguments.find_where(word => not word.has('=')) else arguments.size
  has_separator = arguments.get(count) is some(word) and word == "--"
  (arguments[..count], arguments[count + Int(has_separator)..])
}

fn parse_options(words: [[u8]]) -> Options {
  var filter = Filter {}, slowest: Permille? = none, limit: Limit? = none
  for word in words {
    (name, some(value)) = word.cut('=') else fail Refusal.bad_option
    match name {
      "from" => set_once(edit filter.from, time_in(value))
      "to" => set_once(edit filter.to, time_in(value))
      "min" => set_once(edit filter.min, time_in(value))
      "max" => set_once(edit filter.max, time_in(value))
      "slowest" => set_once(edit slowest, percentage_in(value))
      "limit" => set_once(edit limit, limit_in(value))
      else => fail Refusal.bad_option
    }
  }

  if is_backward(filter.from, filter.to) or is_backward(filter.min, filter.max) {
    fail Refusal.bad_option
  }

  Options { choice: Choice { filter, slowest }, limit }
}

// `parsed` is none if the option's value was malformed or out of range.
fn set_once<T: Plain>(edit option: T?, parsed: T?) {
  if option is not none or parsed is none { fail Refusal.bad_option }
  option = parsed
}

fn is_backward(first: Time?, second: Time?) -> Bool {
  first is some(low) and second is some(high) and low > high
}

fn parse_root(words: [[u8]]) -> Operation? {
  if words.is_empty() { none } else { parse_operation(words) }
}

fn parse_trace(arguments: [[u8]]) -> Name {
  [trace] = arguments else fail Refusal.bad_arguments
  parse_name(trace)
}

// An operation comes last on its line, so that its name can have spaces, as "GET /cart" does.
fn parse_operation(words: [[u8]]) -> Operation {
  [service, _, ..] = words else fail Refusal.bad_arguments
  operation_of(parse_name(service), parse_name(words[1..].join(" ")))
}

// Names end up on readers' terminals, so a sender mustn't be able to put escape codes in them.
fn parse_name(bytes: [u8]) -> Name {
  text = bytes.utf8() else fail Refusal.bad_name
  if text.chars.any(char => char.is_unsafe_to_print()) { fail Refusal.bad_name }
  Name.of(text) else fail Refusal.bad_name
}

fn parse_id(word: [u8]) -> SpanId {
  number = word.parse_digits_u64(16) else fail Refusal.bad_id
  SpanId.of(number) else fail Refusal.bad_id
}

fn parse_time(word: [u8]) -> Time { time_in(word) else fail Refusal.bad_time }

fn time_in(word: [u8]) -> Time? { Time.of(try word.parse_digits(10)) }

fn limit_in(word: [u8]) -> Limit? { Limit.of(try word.parse_digits(10)) }

fn percentage_in(word: [u8]) -> Permille? {
  (whole, decimals) = word.cut('.')
  if decimals is some(digits) and digits.size != 1 { return none }
  tenths = try (decimals else "0").parse_digits(10)
  Permille.of((try whole.parse_digits_max(10, 100)) * 10 + tenths)
}
