// Handles one connection: it reads each line, carries out the request, and sends the reply.
import cores
import net
import shared_state
import tasks
import server/config
import server/listener
import server/slots
import ./choice { Choice, Permille, Sieve }
import ./protocol { Report, Request }
import ./refusal { Refusal }
import ./replies
import ./room
import ./roster { Roster }
import ./shares { Tally }
import ./span { Name, Span }
import ./state { Shared }
import ./tree { assemble, Tree }

const max_line_size = 1_024

// A request waits 30 seconds for memory, so an unread reply has to be given up sooner than that.
pub const options: listener.Options = listener.Options {
  idle_timeout: 10m,
  write_timeout: 20s,
  shutdown_timeout: 4s,
  files_per_connection: 0,
  evict_when_full: :never,  // A reader keeps its place, even if it hasn't asked anything yet.
}

pub fn handle_connection(edit connection: listener.Connection) {
  var has_had_ok = false
  loop {
    line = read_request(edit connection) catch :too_long {
      // One oversized span mustn't cost a service the spans that it has sent behind it.
      connection.skip_line()
      connection.send("ERR line_too_long\n")
      continue
    }

    reply = respond(edit connection, protocol.parse(line)) catch Refusal(refusal) {
      connection.send("ERR {refusal.name}\n")

      // Until it has had an OK, the client may be a web page, whose later lines mustn't be run.
      if refusal is :unknown_command and not has_had_ok { return }
      continue
    }

    connection.send(reply)
    has_had_ok = true
  }
}

fn read_request(edit connection: listener.Connection) -> List<u8> {
  // The listener only frees a buffer that's empty, and a sender may go idle halfway through a line.
  waiting = connection.buffered()
  is_unfinished = 0 < waiting.size <= max_line_size and not waiting.has('\n')
  start: List<u8> = if is_unfinished { connection.read_some(max_line_size) } else { [] }

  connection.mark_idle()  // A shutdown doesn't wait for a connection that is between requests.
  rest = connection.read_line(max_line_size - start.size)
  if is_unfinished { start + rest } else { rest }
}

fn respond(edit connection: listener.Connection, request: Request) -> Text {
  // Unread replies may be holding the memory, so no trace is read until some has been reserved.
  claim before load_tree(_) { listener.Connection.reserve_memory returned _ }

  // Earlier replies are sent before a request waits for that, or for its turn.
  claim before listener.Connection.reserve_memory(_, _) { listener.Connection.flush returned _ }
  claim before run_report() { listener.Connection.flush returned _ }

  // A read that can't get memory ends its connection as `:full`, whose goodbye is `ERR busy`.
  claim not listener.Connection.reserve_memory failed :full or fails listener.EndReason.full

  match request {
    :span(trace_id, span) => {
      collect(trace_id, span)
      "OK\n"
    }
    :tree(trace_id) => replies.tree_reply(reserve_and_load(edit connection, trace_id))
    :path(trace_id) => replies.path_reply(reserve_and_load(edit connection, trace_id))
    :report(kind, choice) => {
      connection.flush()
      run_report(kind, choice, bytes => connection.reserve_memory(bytes))
    }
  }
}

fn collect(trace_id: Name, span: Span) {
  // The store's limits leave room, so this is a last resort. Only refusing could leave the server
  // full forever, and dropping until there's room could empty it without freeing any.
  if not config.has_memory_for_growth()
      and shared_state.read(Shared, state => state.is_new(trace_id, span)) {
    shared_state.change(Shared, (state, _) => state.drop_one_in_shortage())
    fail Refusal.busy
  }

  is_kept = shared_state.change(Shared, (state, _) => state.add(trace_id, span))
  if not is_kept { fail Refusal.dropped }
}

fn reserve_and_load(edit connection: listener.Connection, trace_id: Name) -> Tree {
  connection.flush()
  connection.reserve_memory(shared_state.read(Shared, state => state.bytes_to_read(trace_id)))
  load_tree(trace_id)
}

fn load_tree(trace_id: Name) -> Tree {
  assemble(shared_state.read(Shared, state => state.spans_of(trace_id)))
}

// A report reads every trace, so running many at once would only slow the senders down.
fn run_report<E>(kind: Report, choice: Choice, reserve_memory: fn(Int) fails E) -> Text {
  reply = slots.run_when_free("reports", () => 1, 30s, () => {
    room.wait_until_made()
    reserve_memory(shared_state.read(Shared, state => state.bytes_to_report()))
    built = room.exclusively(30s, () => build_report(kind, choice) else fail Refusal.busy)
    built else fail Refusal.busy
  })

  reply else fail Refusal.busy
}

// Sorting is done on another thread, so that senders don't wait. Returns none if it's canceled.
fn build_report(kind: Report, choice: Choice) -> Text? {
  match kind {
    :shares => {
      var tally = Tally()
      skipped = for_each_chosen(choice, (_, tree) => tally.add(tree))
      cores.compute(() => replies.shares_reply(tally, skipped))
    }
    :requests(limit) => {
      var roster = Roster()
      skipped = for_each_chosen(choice, (trace_id, tree) => roster.add(trace_id, tree))
      cores.compute(() => replies.requests_reply(roster, skipped, limit))
    }
    :blamed(operation, limit) => {
      var roster = Roster()
      skipped = for_each_chosen(choice, (id, tree) => roster.add_blamed(operation, id, tree))
      cores.compute(() => replies.blamed_reply(roster, skipped, limit))
    }
  }
}

// Returns the number of traces that were skipped.
fn for_each_chosen(choice: Choice, count: fn(Name, Tree) fails Refusal) -> Size {
  var sieve = Sieve(choice.filter)
  var trace_ids = shared_state.read(Shared, state => state.trace_ids())
  if choice.slowest is some(part) { trace_ids = find_slowest(trace_ids, edit sieve, part) }

  // The slowest go through the sieve again, since they may have changed since they were ranked.
  sift(trace_ids, edit sieve, count)
  sieve.skipped
}

// There's no room to keep the trees until they've all been ranked, so this returns only ids.
fn find_slowest(trace_ids: [Name], edit sieve: Sieve, part: Permille) -> List<Name> {
  var roster = Roster()
  sift(trace_ids, edit sieve, (trace_id, tree) => roster.add(trace_id, tree))
  cores.compute(() => roster.slowest(part)) else fail Refusal.busy
}

// Other connections run between one trace and the next, and may drop some that are still to come.
fn sift(trace_ids: [Name], edit sieve: Sieve, count: fn(Name, Tree) fails Refusal) {
  // Each trace is looked up in turn, and each one that's still there goes to the sieve.
  claim before load_tree(trace_id) { trace_ids.get(load_tree.calls.size) == trace_id }
  claim if succeeds { load_tree.calls.size == trace_ids.size }
  claim before Sieve.admit(_, tree) { last load_tree returned loaded and identical(loaded, tree) }
  claim if succeeds {
    after load_tree(_) returned _ { Sieve.admit called }
  }

  // A request is counted if it's admitted, and as it was when it was admitted.
  claim before count_request(trace_id, tree, _) {
    last Sieve.admit returned true
      and last load_tree(loaded_id) returned loaded
      and loaded_id == trace_id
      and identical(loaded, tree)
  }

  claim if succeeds {
    after Sieve.admit(_, _) returned true { count_request called }
  }

  for trace_id in trace_ids {
    if not tasks.yield_now() { fail Refusal.busy }
    tree = load_tree(trace_id) catch :dropped | :unknown_trace { continue }
    if sieve.admit(tree) { count_request(trace_id, tree, count) }
  }
}

fn count_request(trace_id: Name, tree: Tree, count: fn(Name, Tree) fails Refusal) {
  count(trace_id, tree) catch _ { panic("a complete tree has one root") }
}

// The listener calls this whenever a connection ends, unless handle_connection returned normally.
pub fn send_goodbye(socket: net.Conn, reason: listener.EndReason) {
  match reason {
    :full => _ = Net.write(socket, "ERR busy\n")
    :draining | :idle | :too_long | :stopped(_) | :closed | :aborted => {}
  }
}
