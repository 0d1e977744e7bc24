// Checks that the built server still reports after millions of spans whose names change length.
// It takes about a minute, so it's run by hand:
//
//     stet build && PROGRAM=tmp/main PORT=9412 stet run slow/long_run.stet
import /test/helpers/client { ask_and_hang_up, expect_summary, send_spans, with_server }

fn main() {
  with_server("1G", [], check_names_that_get_shorter)
  with_server("1G", [], check_names_that_get_longer)
}

fn check_names_that_get_shorter() {
  send_run([250, 200, 150, 120, 100, 80], requests_each: 80_000, long_traces: ["batch"], gap: 50)

  expect_summary("SHARES", "OK 8 requests=79165 skipped=0 total=8916400")
  expect_summary("BLAMED from=5 to=5 web home", "OK 0 requests=0 skipped=0 total=0")
  reply = ask_and_hang_up("REQUESTS limit=1")
  if reply != "OK 1 requests=79165 skipped=0 total=8916400\n1000000 0 batch batch run\n" {
    panic("REQUESTS gave {reply}")
  }
}

fn check_names_that_get_longer() {
  long_traces: List<Text> = List.filled_by(10, i => if i == 0 { "batch" } else { "batch{i}" })
  send_run([20, 40, 60, 80, 100], requests_each: 100_000, long_traces: long_traces, gap: 10)

  expect_summary("SHARES", "OK 7 requests=72543 skipped=0 total=17253300")
}

// Sends short requests with each size of name in turn. The long traces take turns to get a span,
// once in every `gap` requests.
fn send_run(name_sizes: [Size], requests_each: Size, long_traces: [Text], gap: Size) {
  send_spans(long_traces.map(id => "{id} 1 - 0 1000000 batch run"))
  for first in 0..name_sizes.size * requests_each by 1_000 {
    name = "x".repeat(name_sizes[first / requests_each])
    var spans = List<Text>()
    for trace in first..first + 1_000 {
      spans.push("{trace} 1 - 0 100 web home")
      for id in 2..=10 {
        spans.push("{trace} {id.to_radix(16)} 1 {id} {id + 1} db {name}")
      }

      if trace % gap == 0 {
        long = long_traces[trace / gap % long_traces.size]
        spans.push("{long} {(trace + 2).to_radix(16)} 1 {trace} {trace + 1} db {name}")
      }
    }

    send_spans(spans)
  }
}
