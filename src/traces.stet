// Puts spans into the store that all connections share, and takes trees out of it.
import shared_state
import server/config
import ./refusal { Refusal }
import ./span { Name, Span }
import ./state { Shared }
import ./tree { assemble, Tree }

pub fn collect(trace_id: Name, span: Span) {
  // The store's limits leave room, so this is a last resort. Only refusing could leave the server
  // full forever, and dropping until there's room could empty it without freeing any.
  if not config.has_memory_for_growth()
      and shared_state.read(Shared, state => state.is_new(trace_id, span)) {
    shared_state.change(Shared, (state, _) => state.drop_one_in_shortage())
    fail Refusal.busy
  }

  is_kept = shared_state.change(Shared, (state, _) => state.add(trace_id, span))
  if not is_kept { fail Refusal.dropped }
}

pub fn load_tree(trace_id: Name) -> Tree {
  assemble(shared_state.read(Shared, state => state.spans_of(trace_id)))
}
