// Checks that the built server's readers are answered, or told ERR busy, when it's short of memory.
import net
import tasks
import ./helpers/chains { Chains }
import ./helpers/client {
  ask, ask_and_hang_up, ask_and_stall, expect_summary, send_spans, with_server,
}

fn main() {
  with_server("64M", [], check_reports_beside_drops)
  with_server("64M", [], check_report_of_many_names)
  with_server("96M", [], check_stalled_readers)
  with_server("96M", [], check_reads_without_memory)
}

// This sends more than fits, so traces are dropped while the reader is adding them up.
fn check_reports_beside_drops() {
  blamed = "BLAMED slowest=100 limit=1000 {"s".repeat(256)} {"o".repeat(256)}"
  _ = tasks.all(
    () => {
      for batch in 0..20 {
        send_spans(List.filled_by(5_000, i => {
          "{(batch * 5_000 + i).zero_pad(256)} 1 - 0 9 {"s".repeat(256)} {"o".repeat(256)}"
        }))
      }
    },
    () => {
      for _ in 0..20 {
        _ = tasks.sleep(50ms)
        for request in ["SHARES", "REQUESTS slowest=100 limit=1000", blamed] {
          if not ask(request).starts_with("OK") { panic("a report was refused") }
        }
      }
    },
  )

  expect_summary("PATH {99_999.zero_pad(256)}", "OK 1 complete total=9")
  if not ask("SHARES").starts_with("OK 1 ") { panic("a full server can't report") }
  if not ask(blamed).starts_with("OK 1000 ") { panic("a full server can't list its requests") }
}

// This sends more than fits, from a service that puts ids in its operations' names.
fn check_report_of_many_names() {
  for batch in 0..20 {
    send_spans(List.filled_by(10_000, i => {
      (trace, call) = (batch * 500 + i / 20, i % 20)
      place = if call == 0 { "- 0 100" } else { "1 {call} {call + 1}" }
      "{trace} {(call + 1).to_radix(16)} {place} users GET /users/{trace}/items/{call}"
    }))
  }

  if not ask("SHARES").starts_with("OK 1001 ") { panic("a full server can't report") }
}

// The replies that these readers leave unread would fill the memory.
fn check_stalled_readers() {
  trace = send_largest_trace()
  var stalled = List<net.Conn>()
  for _ in 0..10 {
    stalled.push(ask_and_stall("TREE {trace}"))
    expect_summary("PATH {trace}", "OK 19999 complete total=100000")
    expect_summary("SHARES", "OK 1001 requests=1 skipped=0 total=100000")
  }
}

// Ten readers hold the memory. One that has closed its sending side gives up, and another waits.
fn check_reads_without_memory() {
  trace = send_largest_trace()
  var stalled = List<net.Conn>()
  for _ in 0..10 { stalled.push(ask_and_stall("TREE {trace}")) }
  _ = tasks.sleep(300ms)

  for request in [
    "PATH {trace}",
    "TREE {trace}",
    "SHARES",
    "REQUESTS",
    "BLAMED slowest=1 web home",
  ] {
    reply = ask_and_hang_up(request)
    if reply != "ERR busy\n" {
      panic("{request} gave {reply.first_bytes(80)}, and not ERR busy")
    }
  }

  expect_summary("PATH {trace}", "OK 19999 complete total=100000")
}

// Returns its id.
fn send_largest_trace() -> Text {
  chains = Chains { name_size: 256, trace_size: 10_000 }
  chains.send(last: 1)
  chains.id(1)
}
