// Checks the built server, for what a simulation can't show: real sockets and the largest sizes.
import tasks
import ./helpers/client { expect_summary, send_spans, with_server }

const max_spans = 10_000

fn main() {
  with_server("1G", [], () => {
    check_deepest_trace()
    check_widest_trace()
    check_most_overlaps()
    check_most_jobs()
    check_most_jobs_spotted_late()
  })

  with_server("1G", [], () => check_span_limit(1_000_000))
  with_server("1G", ["--max-spans", "1010000"], () => check_span_limit(1_010_000))
  with_server("1G", [], check_trace_limits)
}

// A hundred services each send a part of one chain.
fn check_deepest_trace() {
  _ = tasks.map_index(100, service => {
    send_spans(List.filled_by(max_spans / 100, i => {
      id = i * 100 + service + 1
      parent = if id == 1 { "-" } else { (id - 1).to_radix(16) }
      "deep {id.to_radix(16)} {parent} {id} {100_001 - id} app call"
    }))
  })

  expect_summary("TREE deep", "OK 10000 complete")
  expect_summary("PATH deep", "OK 19999 complete total=99999")
  expect_summary("BLAMED app call", "OK 1 requests=1 skipped=0 total=99999")
}

// Every call has its own name, and each name is as long as it can be.
fn check_widest_trace() {
  send_spans(["wide 1 - 0 100000 app root"])
  send_spans(List.filled_by(max_spans - 1, i => {
    "wide {(i + 2).to_radix(16)} 1 {2 * i + 1} {2 * i + 2} {i.zero_pad(256)} {i.zero_pad(256)}"
  }))

  expect_summary("TREE wide", "OK 10000 complete")
  expect_summary("PATH wide", "OK 19999 complete total=100000")
  expect_summary("SHARES", "OK 1001 requests=2 skipped=0 total=199999")
  expect_summary("SPAN wide ffff 1 0 1 app one too many", "ERR dropped")
}

// Each of 2,000 short calls wins a tie with all of the long ones, and then a long one is cut.
fn check_most_overlaps() {
  send_spans(["overlaps 1 - 0 100000 app start"])
  send_spans(List.filled_by(max_spans - 1, i => {
    times = if i < 2_000 { "{99_999 - i} {100_000 - i}" } else { "0 {100_001 + i}" }
    "overlaps {(i + 2).to_radix(16)} 1 {times} app {if i < 2_000 { "short" } else { "long" }}"
  }))

  expect_summary("PATH overlaps", "OK 2001 complete total=100000")
  expect_summary("SHARES app start", "OK 2 requests=1 skipped=0 total=100000")
}

// The jobs cover all of the root's time, and the one call still shows.
fn check_most_jobs() {
  send_spans(["jobs 1 - 0 100000 app spawn", "jobs 2 1 10 90 db query"])
  jobs = List.filled_by(max_spans - 2, i => "jobs {(i + 3).to_radix(16)} 1 {i} 200000 app job")
  send_spans(jobs, "JOB")

  expect_summary("TREE jobs", "OK 10000 complete")
  expect_summary("PATH jobs", "OK 3 complete total=100000")
  expect_summary("SHARES app spawn", "OK 2 requests=1 skipped=0 total=100000")
  expect_summary("BLAMED app job", "OK 0 requests=0 skipped=0 total=0")
  expect_summary("BLAMED db query", "OK 1 requests=1 skipped=0 total=80")
  expect_summary("JOB jobs ffff 1 0 1 app one too many", "ERR dropped")
}

// Every span comes by both commands, so half as many fill the trace.
fn check_most_jobs_spotted_late() {
  spans = List.filled_by(max_spans / 2, i => {
    "late {(i + 1).to_radix(16)} {if i == 0 { "-" } else { "1" }} {i} 100000 app job"
  })

  send_spans(spans)
  expect_summary("PATH late", "OK 2 complete total=100000")
  send_spans(spans, "JOB")
  expect_summary("TREE late", "OK 5000 complete")
  expect_summary("PATH late", "OK 1 complete total=100000")
  expect_summary("JOB late ffff 1 0 1 app one too many", "ERR dropped")
}

// Exactly this many spans are kept, and one more pushes out the oldest trace.
fn check_span_limit(limit: Size) {
  traces = limit / max_spans
  for trace in 0..traces {
    send_spans(List.filled_by(max_spans, i => {
      "{trace} {(i + 1).to_radix(16)} {if i == 0 { "-" } else { "1" }} 0 10 app call"
    }))
  }

  expect_summary("SHARES", "OK 1 requests={traces} skipped=0 total={traces * 10}")
  expect_summary("SPAN last 1 - 0 10 app call", "OK")
  expect_summary("PATH 0", "ERR dropped")
  expect_summary("PATH 1", "OK 1 complete total=10")
}

// The latest 100,000 traces are kept, and the ids of the 100,000 before them.
fn check_trace_limits() {
  for batch in 0..20 {
    send_spans(List.filled_by(10_000, i => "{batch * 10_000 + i} 1 - 0 10 app call"))
  }

  expect_summary("SPAN last 1 - 0 10 app call", "OK")
  expect_summary("PATH 0", "ERR unknown_trace")
  expect_summary("PATH 1", "ERR dropped")
  expect_summary("PATH 100000", "ERR dropped")
  expect_summary("PATH 100001", "OK 1 complete total=10")
  expect_summary("SHARES", "OK 1 requests=100000 skipped=0 total=1000000")
  expect_summary("SHARES slowest=0.1", "OK 1 requests=100 skipped=0 total=1000")
  expect_summary("REQUESTS", "OK 20 requests=100000 skipped=0 total=1000000")
  expect_summary(
    "BLAMED slowest=100 limit=1000 app call",
    "OK 1000 requests=100000 skipped=0 total=1000000",
  )
}
