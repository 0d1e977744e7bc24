// Checks that the built server can still be read, whatever has filled its memory.
import ./helpers/chains { Chains }
import ./helpers/client { ask, expect_summary, megabytes_in, requests_in, with_server }

fn main() {
  check_full_servers("16M", 1_000)
  check_full_servers("64M", 5_000)
  check_full_servers("96M", 10_000)
}

fn check_full_servers(memory: Setting, largest_trace: Size) {
  for name_size in [8, 256] {
    for trace_size in [1, 33, largest_trace] {
      chains = Chains { name_size, trace_size }
      with_server(memory, [], () => check_full_server(megabytes_in(memory), chains))
    }
  }
}

fn check_full_server(megabytes: Int, chains: Chains) {
  newest = chains.overfill(megabytes)
  expect_summary("TREE {chains.id(newest)}", "OK {chains.trace_size} complete")
  expect_summary("PATH {chains.id(newest)}", "OK {2 * chains.trace_size - 1} complete total=100000")

  summary = ask("SHARES")
  requests = requests_in(summary) else panic("SHARES gave {summary}")
  if requests == 0 or not summary.ends_with(" skipped=0 total={requests * 100_000}") {
    panic("SHARES gave {summary}")
  }

  expect_summary("SHARES slowest=100", summary)
  all = "OK {min(requests, 1_000)} requests={requests} skipped=0 total={requests * 100_000}"
  expect_summary("REQUESTS limit=1000", all)
  expect_summary("REQUESTS limit=1000 slowest=100", all)

  // The newest root waits for its child for all but its first and last microseconds.
  root = chains.operation(newest, depth: 0)
  time = if chains.trace_size == 1 { 100_000 } else { 2 }
  expect_summary("BLAMED slowest=100 {root}", "OK 1 requests=1 skipped=0 total={time}")
}
