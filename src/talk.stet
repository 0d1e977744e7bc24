// Handles one connection: it reads each line, carries out the request, and sends the reply.
import net
import shared_state
import server/listener
import ./protocol { Request }
import ./refusal { Refusal }
import ./replies
import ./reports
import ./span { Name }
import ./state { Shared }
import ./traces { collect, load_tree }
import ./tree { Tree }

const max_line_size = 1_024

// A request waits 30 seconds for memory, so an unread reply has to be given up sooner than that.
pub const options: listener.Options = listener.Options {
  idle_timeout: 10m,
  write_timeout: 20s,
  shutdown_timeout: 4s,
  files_per_connection: 0,
  evict_when_full: :never,  // A reader keeps its place, even if it hasn't asked anything yet.
}

pub fn handle_connection(edit connection: listener.Connection) {
  var has_had_ok = false
  loop {
    line = read_request(edit connection) catch :too_long {
      // One oversized span mustn't cost a service the spans that it has sent behind it.
      connection.skip_line()
      connection.send("ERR line_too_long\n")
      continue
    }

    reply = respond(edit connection, protocol.parse(line)) catch Refusal(refusal) {
      connection.send("ERR {refusal.name}\n")

      // Until it has had an OK, the client may be a web page, whose later lines mustn't be run.
      if refusal is :unknown_command and not has_had_ok { return }
      continue
    }

    connection.send(reply)
    has_had_ok = true
  }
}

fn read_request(edit connection: listener.Connection) -> List<u8> {
  // The listener only frees a buffer that's empty, and a sender may go idle halfway through a line.
  waiting = connection.buffered()
  is_unfinished = 0 < waiting.size <= max_line_size and not waiting.has('\n')
  start: List<u8> = if is_unfinished { connection.read_some(max_line_size) } else { [] }

  connection.mark_idle()  // A shutdown doesn't wait for a connection that is between requests.
  rest = connection.read_line(max_line_size - start.size)
  if is_unfinished { start + rest } else { rest }
}

fn respond(edit connection: listener.Connection, request: Request) -> Text {
  // Unread replies may be holding the memory, so no trace is read until some has been reserved.
  claim before load_tree(_) { listener.Connection.reserve_memory returned _ }

  // Earlier replies are sent before a request waits for that, or for its turn.
  claim before listener.Connection.reserve_memory(_, _) { listener.Connection.flush returned _ }
  claim before reports.run() { listener.Connection.flush returned _ }

  // A read that can't get memory ends its connection as `:full`, whose goodbye is `ERR busy`.
  claim not listener.Connection.reserve_memory failed :full or fails listener.EndReason.full

  match request {
    :span(trace_id, span) => {
      collect(trace_id, span)
      "OK\n"
    }
    :tree(trace_id) => replies.tree_reply(reserve_and_load(edit connection, trace_id))
    :path(trace_id) => replies.path_reply(reserve_and_load(edit connection, trace_id))
    :report(kind, choice) => {
      connection.flush()
      reports.run(kind, choice, bytes => connection.reserve_memory(bytes))
    }
  }
}

fn reserve_and_load(edit connection: listener.Connection, trace_id: Name) -> Tree {
  connection.flush()
  connection.reserve_memory(shared_state.read(Shared, state => state.bytes_to_read(trace_id)))
  load_tree(trace_id)
}

// The listener calls this whenever a connection ends, unless handle_connection returned normally.
pub fn send_goodbye(socket: net.Conn, reason: listener.EndReason) {
  match reason {
    :full => _ = Net.write(socket, "ERR busy\n")
    :draining | :idle | :too_long | :stopped(_) | :closed | :aborted => {}
  }
}
