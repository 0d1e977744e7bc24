// critical-path --listen HOST:PORT
//
// Collects spans, and shows what each request was waiting for. README.md lists the commands.

import cli
import net
import runtime
import tasks
import server/listener
import ./memory
import ./room
import ./state { Limits, Quota, Shared }
import ./talk

data Options is cli.Cli {
  listen: net.Address,           // where clients connect
  max_spans: Quota = 1_000_000,  // how many spans to keep
  max_traces: Quota = 100_000,   // how many requests to keep
}

// The exit code is 2 for a bad option, and 1 for any other failure.
fn main() {
  Options { listen: address, max_spans, max_traces } = cli.read<Options>("critical-path")
  var limits = Limits { spans: max_spans, traces: max_traces }
  var options = talk.options
  if runtime.read(:memory_limit) is some(bytes) {
    limits = memory.fit(limits, bytes)
    options.max_connections = memory.max_connections(limits, bytes)
  }

  with Shared = state.new(limits) {
    has_listened = listener.serve(
      address.host,
      address.port,
      options,
      port => Console.line("listening on {address.line_with_port(port)}"),
      connection => talk.handle_connection(edit connection),
      talk.send_goodbye,
      background: room.keep_free,
    )
    if not has_listened { tasks.quit(1) }
  }
}
