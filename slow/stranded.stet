// Strands so many pages that the built server has to keep fewer spans, and checks its reports.
//
//     stet build && PROGRAM=tmp/main PORT=9412 stet run slow/stranded.stet
import tasks
import /test/helpers/client { ask, expect_summary, send_spans, with_server }
import /test/helpers/history { History, Shape }

fn main() {
  with_server("256M", [], () => {
    var past = History(gap: 30)
    for size in 16..=112 by 16 {
      past.refill(never_repeating(size))
      past.check_reports()
    }

    // From here on, the long traces hold so many pages that even they have to go.
    for size in 128..=256 by 16 {
      for batch in past.next_spans(never_repeating(size)).chunks(10_000) {
        send_spans(batch, may_be_dropped: true)
      }

      for request in ["SHARES", "REQUESTS slowest=100", "BLAMED batch run"] {
        summary = ask(request)
        if not summary.starts_with("OK ") { panic("{request} gave {summary}") }
      }
    }

    check_budget_comes_back()
  })
}

fn never_repeating(size: Size) -> Shape {
  Shape { id_size: size, name_size: size, trace_size: 4, has_own_names: true }
}

// Each of these requests counts as 743 bytes, and the full budget is 61,330,636.
fn check_budget_comes_back() {
  _ = tasks.sleep(10s)
  requests = List.filled_by(100_000, i => "{i.zero_pad(8)} 1 - 0 1 web home")
  for batch in requests.chunks(10_000) { send_spans(batch) }
  expect_summary("SHARES", "OK 1 requests=82544 skipped=0 total=82544")
}
