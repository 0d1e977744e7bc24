// Checks how many connections the built server takes, and that one more is told so.
import tasks
import ./helpers/chains { Chains }
import ./helpers/client {
  ask, Batch, connect, expect_summary, expect_summary_on, fill_with_idle_senders, with_server,
}

fn main() {
  with_server("16M", [], check_connections_cost_no_traces)
  with_server("64M", [], () => check_limit(1_638))
}

fn check_connections_cost_no_traces() {
  chains = Chains { name_size: 8, trace_size: 1 }
  newest = chains.overfill(16)
  before = ask("SHARES")

  repeat = Batch { spans: [chains.span(newest, depth: 0)] }
  var idle = fill_with_idle_senders(repeat, group_size: 1, _ => {})
  if idle.size < 340 { panic("only {idle.size} connections fit") }

  idle.clear()
  _ = tasks.sleep(1s)
  expect_summary("SHARES", before)
}

fn check_limit(limit: Size) {
  first = connect()
  others = tasks.map_index(limit - 1, max_tasks: 100, _ => connect())
  expect_summary_on(first, "PATH x", "ERR unknown_trace")
  for socket in others { expect_summary_on(socket, "PATH x", "ERR unknown_trace") }

  expect_summary("PATH x", "ERR busy")
  expect_summary_on(first, "SHARES", "OK 0 requests=0 skipped=0 total=0")
  for socket in others { expect_summary_on(socket, "PATH x", "ERR unknown_trace") }
}
