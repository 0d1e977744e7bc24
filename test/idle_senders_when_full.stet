// Checks that idle senders don't shut out the reports of a full 256 MB server. It needs a limit of
// at least 8,192 open files.
import net
import tasks
import ./helpers/chains { Chains }
import ./helpers/client {
  ask, Batch, connect, expect_summary_on, fill_with_idle_senders, with_server,
}

const min_senders = 4_200

fn main() {
  with_server("256M", [], check_ordinary_senders)
  with_server("256M", [], check_senders_that_stop_mid_line)
}

fn check_ordinary_senders() {
  reader = connect()
  expect_summary_on(reader, "SHARES", "OK 0 requests=0 skipped=0 total=0")

  var senders = List<net.Conn>()
  for sender in 0..5_250 {
    spans = List.filled_by(500, i => {
      id = i % 10 + 1
      rest = if id == 1 { "- 0 100 web home" } else { "1 {id} {id + 1} db query" }
      "{sender}-{i / 10} {id.to_radix(16)} {rest}"
    })

    batch = Batch { spans }
    if batch.send_and_stay() is some(socket) { senders.push(socket) }
  }

  expect_summary_on(reader, "SHARES", "OK 2 requests=19750 skipped=0 total=1975000")
  if senders.size < min_senders { panic("only {senders.size} senders fit") }
}

// A sender that writes through a buffer usually stops in the middle of a line. This reader says
// nothing until they've all come.
fn check_senders_that_stop_mid_line() {
  chains = Chains { name_size: 128, trace_size: 10 }
  newest = chains.overfill(64)
  before = ask("SHARES")
  reader = connect()
  _ = tasks.sleep(5s)

  repeats = List.filled(30, chains.span(newest, depth: 0))
  batch = Batch { spans: repeats, unfinished: "SPAN a 1" }

  // One at a time, they'd take 20 ms each to be accepted.
  senders = fill_with_idle_senders(batch, group_size: 100, _ => {})
  expect_summary_on(reader, "SHARES", before)
  if senders.size < min_senders { panic("only {senders.size} senders fit") }
}
