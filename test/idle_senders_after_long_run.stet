// Checks that a worn server reports with any number of idle senders, up to as many as it takes.
//
// They come a few at a time, so some report is asked for just as the memory is about to run out.
import ./helpers/client {
  ask_on, Batch, connect, fill_with_idle_senders, megabytes_in, requests_in, send_spans,
  with_server,
}

fn main() {
  check_worn_server("16M")
  check_worn_server("24M")
  check_worn_server("32M")
}

fn check_worn_server(memory: Setting) {
  with_server(memory, [], () => {
    wear(megabytes_in(memory))
    check_reports_as_senders_come()
  })
}

// Fills the server with each size of id and name in turn. Some traces that have no root keep
// getting spans, and so hold on to the pages of each size.
fn wear(megabytes: Int) {
  var trace = 0
  for size in 16..=144 by 32 {
    var spans = List<Text>()
    for _ in 0..(megabytes << 18) / (1_500 + 12 * size) {
      trace += 1
      for id in 1..=4 {
        name = (4 * trace + id).zero_pad(size)
        spans.push(
          "{trace.zero_pad(size)} {id} {if id == 1 { "-" } else { "1" }} 0 100 {name} {name}"
        )
        if id == 1 and trace % 8 == 0 {
          spans.push("long{trace / 8 % 40} {trace.to_radix(16)} 1 0 1 {name} {name}")
        }
      }
    }

    for batch in spans.chunks(1_000) { send_spans(batch, may_be_dropped: true) }
  }
}

fn check_reports_as_senders_come() {
  reader = connect()
  batch = Batch { spans: ["idle 1 - 0 100 web home"], may_be_dropped: true }
  _ = fill_with_idle_senders(batch, group_size: 10, senders => {
    summary = ask_on(reader, "SHARES")
    if not (requests_in(summary) is some(n) and summary.ends_with(" total={n * 100}")) {
      panic("with {senders} senders, SHARES gave {summary}")
    }
  })
}
