// Checks the built server when it's short of memory, which a simulation can't show.
import net
import tasks
import ./client { ask, ask_and_stall, expect_summary, first_line, report, with_server }

fn main() {
  with_server("64M", [], check_short_of_memory)
  with_server("64M", [], check_report_of_many_names)
  with_server("96M", [], check_stalled_readers)
  with_server("16M", [], check_idle_connections)
  check_full_servers("16M", 1_000)
  check_full_servers("64M", 5_000)
  check_full_servers("96M", 10_000)
}

// This sends more than fits, so traces are dropped while the reader is adding them up.
fn check_short_of_memory() {
  _ = tasks.all(
    () => {
      for batch in 0..20 {
        report(List.filled_by(5_000, i => {
          "{(batch * 5_000 + i).zero_pad(256)} 1 - 0 9 {"s".repeat(256)} {"o".repeat(256)}"
        }))
      }
    },
    () => {
      for _ in 0..20 {
        _ = tasks.sleep(50ms)
        if not ask("SHARES").starts_with("OK") { panic("a report was refused") }
      }
    },
  )

  expect_summary("PATH {99_999.zero_pad(256)}", "OK 1 complete total=9")
  if not ask("SHARES").starts_with("OK 1 ") { panic("a full server can't report") }
}

// This sends more than fits, from a service that puts ids in its operations' names.
fn check_report_of_many_names() {
  for batch in 0..20 {
    report(List.filled_by(10_000, i => {
      (trace, call) = (batch * 500 + i / 20, i % 20)
      place = if call == 0 { "- 0 100" } else { "1 {call} {call + 1}" }
      "{trace} {(call + 1).to_radix(16)} {place} users GET /users/{trace}/items/{call}"
    }))
  }

  if not ask("SHARES").starts_with("OK 1001 ") { panic("a full server can't report") }
}

// The replies that these readers leave unread would fill the memory.
fn check_stalled_readers() {
  trace = overfill(1, 256, 10_000)
  var stalled = List<net.Conn>()
  for _ in 0..10 {
    stalled.push(ask_and_stall("TREE {trace}"))
    expect_summary("PATH {trace}", "OK 19999 complete total=100000")
    expect_summary("SHARES", "OK 1001 requests=1 skipped=0 total=100000")
  }
}

// A connection that doesn't fit is told so, and the others' memory costs no traces.
fn check_idle_connections() {
  newest = overfill(16, 8, 1)
  before = ask("SHARES")
  var idle = List<net.Conn>()
  loop {
    socket = ask_and_stall("SPAN {newest} 1 - 0 100000 {newest} {newest}")
    reply = first_line(socket)
    if reply == "ERR busy" { break }
    if reply != "OK" { panic("a repeat gave {reply}") }
    idle.push(socket)
  }

  if idle.size < 400 { panic("only {idle.size} connections fit") }
  idle.clear()
  _ = tasks.sleep(1s)
  expect_summary("SHARES", before)
}

// Whatever fills the memory, every kind of read still works.
fn check_full_servers(memory: Setting, largest_trace: Size) {
  megabytes = memory.trim_suffix("M").to_int() else panic("{memory} isn't in megabytes")
  for name_size in [8, 256] {
    for trace_size in [1, 33, largest_trace] {
      with_server(memory, [], () => check_full_server(megabytes, name_size, trace_size))
    }
  }
}

fn check_full_server(megabytes: Int, name_size: Size, trace_size: Size) {
  newest = overfill(megabytes, name_size, trace_size)
  expect_summary("TREE {newest}", "OK {trace_size} complete")
  expect_summary("PATH {newest}", "OK {2 * trace_size - 1} complete total=100000")

  summary = ask("SHARES")
  requests = summary.cut('=').1?.cut(' ').0.to_int() else panic("SHARES gave {summary}")
  if requests == 0 or not summary.ends_with(" skipped=0 total={requests * 100_000}") {
    panic("SHARES gave {summary}")
  }
}

// Sends more than the memory can hold, and returns the last trace's id. Each trace is a chain whose
// spans all have their own names, which makes its path and its shares as large as they can be.
fn overfill(megabytes: Int, name_size: Size, trace_size: Size) -> Text {
  traces = (megabytes << 20).ceil_div((300 + 2 * name_size) * trace_size)
  var spans = List<Text>()
  for trace in 1..=traces {
    for depth in 0..trace_size {
      parent = if depth == 0 { "-" } else { depth.to_radix(16) }
      place = "{(depth + 1).to_radix(16)} {parent} {depth} {100_000 - depth}"
      name = (trace * trace_size + depth).zero_pad(name_size)
      spans.push("{trace.zero_pad(name_size)} {place} {name} {name}")
    }
  }

  for batch in spans.chunks(10_000) { report(batch) }
  traces.zero_pad(name_size)
}
