test "a span's operation is the rest of its line" {
  operation = operation_of("web", "GET /café")
  expect parse("SPAN t1 0A 1f 5 9 web  GET \t/café ")
    == :span("t1", Span { id: 10, parent: 31, start: 5, end: 9, operation })
}

test "a root has no parent, and ids and times use their whole range" {
  operation = operation_of("a", "b")
  root = Span { id: u64.max_value(), parent: none, start: 0, end: Int.max_value(), operation }
  expect parse("SPAN t ffffffffffffffff - 0 9223372036854775807 a b") == :span("t", root)
}

test "a span's numbers are read as they were written" (
  id: SpanId,
  parent: SpanId?,
  a: Time,
  b: Time,
) {
  span = Span {
    id,
    parent,
    start: min(a, b),
    end: max(a, b),
    operation: operation_of("Web", "Get"),
  }

  parent_word = parent.map(number => number.to_radix(16)) else "-"
  expect parse("SPAN 0T {id.to_radix(16)} {parent_word} {span.start} {span.end} Web Get")
    == :span("0T", span)
}

test "a name can have 256 bytes" {
  name: Name = "é".repeat(128)
  expect parse("PATH {name}") == :path(name)
  expect parse("SHARES {name} {name}")
    == :report(:shares, Choice { filter: Filter { operation: operation_of(name, name) } })
  expect parse("PATH {name}x") fails :bad_name
}

expect parse("") fails :unknown_command
expect parse("span t 1 - 0 9 a b") fails :unknown_command
expect parse(each("SPAN", "SPAN t 1 - 0 9", "SPAN t 1 - 0 9 a")) fails :bad_arguments
expect parse(each("TREE", "TREE t u", "PATH", "SHARES web")) fails :bad_arguments

test "a bad id is refused" {
  id = each("0", "g", "-1", "0x1", "10000000000000000")
  expect parse("SPAN t {id} - 0 9 a b") fails :bad_id
  expect parse("SPAN t 1 {id} 0 9 a b") fails :bad_id
}

test "a bad time is refused" {
  times = each("9 8", "-1 5", "0 1.5", "0 9223372036854775808")
  expect parse("SPAN t 1 - {times} a b") fails :bad_time
}

test "a bad name is refused" {
  name = each("x".repeat(257), "\u{1b}[2J")
  expect parse("SPAN {name} 1 - 0 9 a b") fails :bad_name
  expect parse("SPAN t 1 - 0 9 {name} b") fails :bad_name
  expect parse("SPAN t 1 - 0 9 a {name}") fails :bad_name
}

expect parse(concat(["SPAN t 1 - 0 9 a ", [0xff]])) fails :bad_name

test "no arguments make the parser panic" (arguments: List<u8>) {
  _ = parse(concat(["SPAN t 1 ", arguments])) catch _ { return }
}

test "a job has a span's words, and is refused as a span would be" {
  ids = "{each("t", "\u{1b}")} {each("0A", "0")} {each("-", "1f", "g")}"
  words = "{ids} {each("5 9", "9 5", "5")} {each("web GET /", "web", "web \u{1b}")}"
  request = parse("SPAN {words}") catch refusal {
    expect refusal_of("JOB {words}") == refusal
    return
  }

  :span(trace, span) = request else panic("SPAN sends a span")
  expect not span.is_job and parse("JOB {words}") == :span(trace, Span { ..span, is_job: true })
}

fn refusal_of(line: Str) -> Refusal? {
  _ = parse(line) catch refusal { return refusal }
  none
}

test "options come in any order, before the root" {
  operation = operation_of("web", "GET /?min=1")
  expect parse("SHARES max=9223372036854775807 to=02 min=0 from=2 web GET /?min=1")
    == :report(:shares, Choice {
      filter: Filter { operation, from: 2, to: 2, min: 0, max: Int.max_value() },
    })
}

test "one -- ends the options" {
  service: Name = each("k=v", "min=1", "--", "web")
  operation = operation_of(service, "--")
  expect parse("SHARES -- {service} --")
    == :report(:shares, Choice { filter: Filter { operation } })
  expect parse("SHARES min=3 -- {service} --")
    == :report(:shares, Choice { filter: Filter { operation, min: 3 } })
}

expect parse("SHARES --") == parse("SHARES")
expect parse(each("SHARES -- web", "SHARES -- min=1", "SHARES min=1 web")) fails :bad_arguments

test "a bad option is refused, whatever follows it" {
  options = each("mni=5", "MIN=5", "=", "=5", "min=1 min=1", "from=2 to=1", "max=1 min=2")
  rest = each("", "web", "web home", "web \u{1b}")
  expect parse("{each("SHARES", "REQUESTS", "BLAMED")} {options} {rest}") fails :bad_option
}

test "an option's time is written as a span's is" {
  value = each("", "-1", "+1", "1.5", "1ms", "1=1", "9223372036854775808")
  expect parse("SHARES {each("from", "to", "min", "max")}={value}") fails :bad_option
}

expect parse("REQUESTS") == :report(:requests(20), Choice {})
expect parse("REQUESTS limit=1") == :report(:requests(1), Choice {})

expect parse("REQUESTS limit=1000 to=5")
  == :report(:requests(1_000), Choice { filter: Filter { to: 5 } })

expect parse("REQUESTS limit={each("", "0", "1001", "+1", "1.0", "1 limit=1")}") fails :bad_option
expect parse("SHARES limit=20 {each("", "web")}") fails :bad_option

test "a percentage is read as it was written" (slowest: Permille) {
  expected = Request.report(:shares, Choice { slowest })
  expect parse("SHARES slowest={slowest / 10}.{slowest % 10}") == expected
  if slowest % 10 == 0 { expect parse("SHARES slowest={slowest / 10}") == expected }
}

test "a bad percentage is refused" {
  out_of_range = ["0", "0.0", "100.1", "101", "9223372036854775807"]
  malformed = ["", "0.25", "1.00", "1.", ".5", "1..", "1.x", "-1", "+1", "1e1", "5%"]
  for value in out_of_range { expect parse("SHARES slowest={value}") fails :bad_option }
  for value in malformed { expect parse("SHARES slowest={value}") fails :bad_option }
}

expect parse("SHARES slowest=1 slowest=1") fails :bad_option

test "BLAMED's operation isn't a filter on the root" {
  operation = operation_of("db", "lock row")
  expect parse("BLAMED db lock row") == :report(:blamed(operation, 20), Choice {})
  expect parse("BLAMED limit=3 -- db lock row") == :report(:blamed(operation, 3), Choice {})
}

expect parse(each("BLAMED", "BLAMED --", "BLAMED db")) fails :bad_arguments
