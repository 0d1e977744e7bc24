// Checks the built server, for what a simulation can't show: real sockets and the largest sizes.
// The program's path is in PROGRAM, and a free port is in PORT.
import exec
import net
import settings
import tasks
import unix
import server/listener { Connection }

const max_spans = 10_000

fn main() {
  with_server("1G", [], () => {
    check_deepest_trace()
    check_widest_trace()
  })

  with_server("1G", [], () => check_span_limit(1_000_000))
  with_server("1G", ["--max-spans", "1010000"], () => check_span_limit(1_010_000))
  with_server("1G", [], check_trace_limits)
  with_server("64M", [], check_short_of_memory)
  with_server("64M", [], check_report_of_many_names)
  check_full_servers("16M", 1_000)
  check_full_servers("64M", 5_000)
  check_full_servers("96M", max_spans)
}

// A hundred services each send a part of one chain.
fn check_deepest_trace() {
  _ = tasks.map_index(100, service => {
    report(List.filled_by(max_spans / 100, i => {
      id = i * 100 + service + 1
      parent = if id == 1 { "-" } else { (id - 1).to_radix(16) }
      "deep {id.to_radix(16)} {parent} {id} {100_001 - id} app call"
    }))
  })

  expect_summary("TREE deep", "OK 10000 complete")
  expect_summary("PATH deep", "OK 19999 complete total=99999")
}

// Every call has its own name, and each name is as long as it can be.
fn check_widest_trace() {
  report(["wide 1 - 0 100000 app root"])
  report(List.filled_by(max_spans - 1, i => {
    "wide {(i + 2).to_radix(16)} 1 {2 * i + 1} {2 * i + 2} {i.zero_pad(256)} {i.zero_pad(256)}"
  }))

  expect_summary("TREE wide", "OK 10000 complete")
  expect_summary("PATH wide", "OK 19999 complete total=100000")
  expect_summary("SHARES", "OK 1001 requests=2 skipped=0 total=199999")
  expect_summary("SPAN wide ffff 1 0 1 app one too many", "ERR dropped")
}

// Exactly this many spans are kept, and one more pushes out the oldest trace.
fn check_span_limit(limit: Size) {
  traces = limit / max_spans
  for trace in 0..traces {
    report(List.filled_by(max_spans, i => {
      "{trace} {(i + 1).to_radix(16)} {if i == 0 { "-" } else { "1" }} 0 10 app call"
    }))
  }

  expect_summary("SHARES", "OK 1 requests={traces} skipped=0 total={traces * 10}")
  expect_summary("SPAN last 1 - 0 10 app call", "OK")
  expect_summary("PATH 0", "ERR dropped")
  expect_summary("PATH 1", "OK 1 complete total=10")
}

// The latest 100,000 traces are kept, and the ids of the 100,000 before them.
fn check_trace_limits() {
  for batch in 0..20 {
    report(List.filled_by(10_000, i => "{batch * 10_000 + i} 1 - 0 10 app call"))
  }

  expect_summary("SPAN last 1 - 0 10 app call", "OK")
  expect_summary("PATH 0", "ERR unknown_trace")
  expect_summary("PATH 1", "ERR dropped")
  expect_summary("PATH 100000", "ERR dropped")
  expect_summary("PATH 100001", "OK 1 complete total=10")
  expect_summary("SHARES", "OK 1 requests=100000 skipped=0 total=1000000")
}

// This sends more than fits, so traces are dropped while the reader is adding them up.
fn check_short_of_memory() {
  _ = tasks.all(
    () => {
      for batch in 0..20 {
        report(List.filled_by(5_000, i => {
          "{(batch * 5_000 + i).zero_pad(256)} 1 - 0 9 {"s".repeat(256)} {"o".repeat(256)}"
        }))
      }
    },
    () => {
      for _ in 0..20 {
        _ = tasks.sleep(50ms)
        if not ask("SHARES").starts_with("OK") { panic("a report was refused") }
      }
    },
  )

  expect_summary("PATH {99_999.zero_pad(256)}", "OK 1 complete total=9")
  if not ask("SHARES").starts_with("OK 1 ") { panic("a full server can't report") }
}

// This sends more than fits, from a service that puts ids in its operations' names.
fn check_report_of_many_names() {
  for batch in 0..20 {
    report(List.filled_by(10_000, i => {
      (trace, call) = (batch * 500 + i / 20, i % 20)
      place = if call == 0 { "- 0 100" } else { "1 {call} {call + 1}" }
      "{trace} {(call + 1).to_radix(16)} {place} users GET /users/{trace}/items/{call}"
    }))
  }

  if not ask("SHARES").starts_with("OK 1001 ") { panic("a full server can't report") }
}

// Whatever fills the memory, every kind of read still works.
fn check_full_servers(memory: Setting, largest_trace: Size) {
  megabytes = memory.trim_suffix("M").to_int() else panic("{memory} isn't in megabytes")
  for name_size in [8, 256] {
    for trace_size in [1, 33, largest_trace] {
      with_server(memory, [], () => check_full_server(megabytes, name_size, trace_size))
    }
  }
}

fn check_full_server(megabytes: Int, name_size: Size, trace_size: Size) {
  newest = overfill(megabytes, name_size, trace_size)
  expect_summary("TREE {newest}", "OK {trace_size} complete")
  expect_summary("PATH {newest}", "OK {2 * trace_size - 1} complete total=100000")

  summary = ask("SHARES")
  requests = summary.cut('=').1?.cut(' ').0.to_int() else panic("SHARES gave {summary}")
  if requests == 0 or not summary.ends_with(" skipped=0 total={requests * 100_000}") {
    panic("SHARES gave {summary}")
  }
}

// Sends more than the memory can hold, and returns the last trace's id. Each trace is a chain whose
// spans all have their own names, which makes its path and its shares as large as they can be.
fn overfill(megabytes: Int, name_size: Size, trace_size: Size) -> Text {
  traces = (megabytes << 20).ceil_div((300 + 2 * name_size) * trace_size)
  var spans = List<Text>()
  for trace in 1..=traces {
    for depth in 0..trace_size {
      parent = if depth == 0 { "-" } else { depth.to_radix(16) }
      place = "{(depth + 1).to_radix(16)} {parent} {depth} {100_000 - depth}"
      name = (trace * trace_size + depth).zero_pad(name_size)
      spans.push("{trace.zero_pad(name_size)} {place} {name} {name}")
    }
  }

  for batch in spans.chunks(10_000) { report(batch) }
  traces.zero_pad(name_size)
}

fn port() -> net.Port { settings.port("PORT") else panic("PORT isn't set") }

fn with_server(memory: Setting, flags: [Text], run_checks: fn()) {
  program = Env.get("PROGRAM") else panic("PROGRAM isn't set")
  command = exec.any_program(program, ["--listen", "127.0.0.1:{port()}"] + flags)
  start = exec.Start {
    output: :pipe,
    error: :inherit,
    settings: [exec.EnvVar { name: "STET_MEMORY", value: memory }],
  }

  :started(server) = exec.start(command, start) else panic("the server didn't start")
  if Exec.stream(server, :output)?.next() is none { panic("the server didn't start") }

  run_checks()

  // On Windows, :term is a kill.
  stopped = exec.stop(server, :term, 10s)
  if stopped is not :exited(0) and Process.system() is not :windows {
    panic("the server didn't stop cleanly")
  }
}

fn with_connection<R: Owned>(talk: fn(edit Connection) -> R fails listener.EndReason) -> R {
  socket = net.connect("127.0.0.1", port()) catch _ { panic("can't connect") }
  var connection = listener.wrap_outgoing(socket.id(), 60s)
  talk(edit connection) catch _ { panic("the server ended a connection") }
}

fn report(spans: [Text]) {
  with_connection(connection => {
    connection.send(spans.map(span => "SPAN {span}\n").join(""))
    for _ in spans {
      if connection.read_line(1_024) != "OK" { panic("a span was refused") }
    }
  })
}

// Reads the whole reply, and returns its first line.
fn ask(request: Str) -> Text {
  with_connection(connection => {
    connection.send("{request}\n")
    summary = connection.read_line(1_024).utf8_lossy()
    if summary.words().list() is ["OK", word, ..] {
      count = word.to_int() else panic("a listing has no count")
      for _ in 0..count { _ = connection.read_line(1_024) }
    }

    summary
  })
}

fn expect_summary(request: Str, expected: Str) {
  summary = ask(request)
  if summary != expected { panic("{request} gave {summary}, and not {expected}") }
}
