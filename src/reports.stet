// Runs SHARES, REQUESTS and BLAMED, each of which reads every trace.
import cores
import shared_state
import tasks
import server/slots
import ./choice { Choice, Permille, Sieve }
import ./protocol { Report }
import ./refusal { Refusal }
import ./replies
import ./room
import ./roster { Roster }
import ./shares { Tally }
import ./span { Name }
import ./state { Shared }
import ./traces { load_tree }
import ./tree { Tree }

const max_wait = 30s

// Fails as `busy` if the wait for either of its turns runs out, or if it's canceled.
pub fn run<E>(kind: Report, choice: Choice, reserve_memory: fn(Int) fails E) -> Text {
  // The turn among reports comes first, so that those that wait for it hold no memory.
  one_at_a_time(() => {
    // Making room drops traces, and so lowers what there is to reserve.
    room.wait_until_made()
    reserve_memory(shared_state.read(Shared, state => state.bytes_to_report()))

    // No room can be made during this second turn. So it comes last, after the waits that may need
    // some to be made.
    room.exclusively(max_wait, () => build(kind, choice)) else fail Refusal.busy
  })
}

// Running many reports at once would only slow the senders down.
fn one_at_a_time<E>(report: fn() -> Text fails E) -> Text {
  slots.run_when_free("reports", () => 1, max_wait, report) else fail Refusal.busy
}

fn build(kind: Report, choice: Choice) -> Text {
  match kind {
    :shares => {
      var tally = Tally()
      skipped = for_each_chosen(choice, (_, tree) => tally.add(tree))
      off_thread(() => replies.shares_reply(tally, skipped))
    }
    :requests(limit) => {
      var roster = Roster()
      skipped = for_each_chosen(choice, (trace_id, tree) => roster.add(trace_id, tree))
      off_thread(() => replies.requests_reply(roster, skipped, limit))
    }
    :blamed(operation, limit) => {
      var roster = Roster()
      skipped = for_each_chosen(choice, (id, tree) => roster.add_blamed(operation, id, tree))
      off_thread(() => replies.blamed_reply(roster, skipped, limit))
    }
  }
}

// Sorting is done on another thread, so that senders don't wait.
fn off_thread<R: Copy + Owned>(work: pure fn() -> R allowing tasks.Pauses) -> R {
  cores.compute(work) else fail Refusal.busy
}

// Returns the number of traces that were skipped.
fn for_each_chosen(choice: Choice, count: fn(Name, Tree) fails Refusal) -> Size {
  var sieve = Sieve(choice.filter)
  var trace_ids = shared_state.read(Shared, state => state.trace_ids())
  if choice.slowest is some(part) { trace_ids = find_slowest(trace_ids, edit sieve, part) }

  // The slowest go through the sieve again, since they may have changed since they were ranked.
  sift(trace_ids, edit sieve, count)
  sieve.skipped
}

// There's no room to keep the trees until they've all been ranked, so this returns only ids.
fn find_slowest(trace_ids: [Name], edit sieve: Sieve, part: Permille) -> List<Name> {
  var roster = Roster()
  sift(trace_ids, edit sieve, (trace_id, tree) => roster.add(trace_id, tree))
  off_thread(() => roster.slowest(part))
}

// Other connections run between one trace and the next, and may drop some that are still to come.
fn sift(trace_ids: [Name], edit sieve: Sieve, count: fn(Name, Tree) fails Refusal) {
  // Each trace is looked up in turn, and each one that's still there goes to the sieve.
  claim before load_tree(trace_id) { trace_ids.get(load_tree.calls.size) == trace_id }
  claim if succeeds { load_tree.calls.size == trace_ids.size }
  claim before Sieve.admit(_, tree) { last load_tree returned loaded and identical(loaded, tree) }
  claim if succeeds {
    after load_tree(_) returned _ { Sieve.admit called }
  }

  // A request is counted if it's admitted, and as it was when it was admitted.
  claim before count_request(trace_id, tree, _) {
    last Sieve.admit returned true
      and last load_tree(loaded_id) returned loaded
      and loaded_id == trace_id
      and identical(loaded, tree)
  }

  claim if succeeds {
    after Sieve.admit(_, _) returned true { count_request called }
  }

  for trace_id in trace_ids {
    if not tasks.yield_now() { fail Refusal.busy }
    tree = load_tree(trace_id) catch :dropped | :unknown_trace { continue }
    if sieve.admit(tree) { count_request(trace_id, tree, count) }
  }
}

// A claim can't name the calls of a callback, so `sift` makes them all through this function.
fn count_request(trace_id: Name, tree: Tree, count: fn(Name, Tree) fails Refusal) {
  count(trace_id, tree) catch _ { panic("a complete tree has one root") }
}
