// Keeps enough memory free for one reader, even when the store takes more than its estimate.
//
// That happens when the sizes of ids, names or traces change during a long run, and leave pages
// partly used. So this goes by what the runtime measures, and keeps fewer spans while it has to.
import runtime
import shared_state
import tasks
import server/slots
import ./memory
import ./state { Shared }

const check_interval = 50ms

// The runtime's figures can be about 10 ms old.
const sample_time = 20ms

// It can take a second to notice that pages are free, so dropping faster would drop too much. At
// this pace, ten seconds empty the store.
const drop_interval = 100ms

// Runs until it's canceled.
pub fn keep_free() {
  if runtime.read(:memory_limit) is some(limit) { watch(memory.slack(limit), measure_free) }
}

// Moves the store's limit on bytes, by how much is free beyond what a reader needs:
// - With less than nothing, it lowers the limit until there's a slack to spare.
// - With less than one slack, it does that only if spans have been added. The little that a reader
//   leaves behind can use the slack up, and mustn't cost a trace.
// - With two slacks, it raises the limit. The spans that this lets in need room of their own, or
//   they'd take the first slack and have the limit lowered again at once.
fn watch(slack: Int, free: fn() -> Int) {
  spare_to_raise = 2 * slack
  var seen = 0
  while tasks.sleep(check_interval) is :woke {
    added = shared_state.read(Shared, state => state.added)
    spare_to_keep = if added == seen { 0 } else { slack }
    seen = added

    if not is_enough(free() - spare_to_keep) {
      _ = exclusively(0s, () => {
        // The first figure may have included a report that had just ended.
        if tasks.sleep(sample_time) is :woke and not is_enough(free() - spare_to_keep) {
          make_room(() => free() - slack)
        }
      })
    } else if is_enough(free() - spare_to_raise) {
      shared_state.change(Shared, (state, _) => state.raise_byte_limit())
    }
  }
}

fn make_room(free: fn() -> Int) {
  while not is_enough(free()) {
    shared_state.change(Shared, (state, _) => state.lower_byte_limit())
    if tasks.sleep(drop_interval) is not :woke { return }
  }
}

// Waits for `keep_free` to catch up. A report that reserved memory sooner could wait in vain for
// more than it's going to need.
pub fn wait_until_made() {
  while not is_enough(measure_free()) and tasks.sleep(sample_time) is :woke {}
  _ = exclusively(forever, () => {})  // It may still be making the slack.
}

// Part of a running report's memory is measured as the store's. So reports are built in here, and
// room is made in here, or asking for one could drop traces. Returns none if the wait runs out.
pub fn exclusively<R, E>(wait: Duration, work: fn() -> R fails E) -> R? {
  slots.run_when_free("room", () => 1, wait, work)
}

fn is_enough(free: Int) -> Bool {
  shared_state.read(Shared, state => state.can_be_read_in(free))
}

// A simulation has no memory limit.
fn measure_free() -> Int {
  limit = runtime.read(:memory_limit) else return Int.max_value()
  long_lived = runtime.read(:memory_long_lived) else panic("memory that's limited is measured")
  sockets = runtime.read(:handles_open) else panic("a native program can count its files")
  memory.free_for_readers(limit, long_lived, sockets)
}
