// Decides which requests a report is about.
import ./span { Operation, Span, Time }
import ./tree { is_complete, Tree }

// With `slowest`, only that part of the complete requests that pass the filter is chosen.
pub data Choice { filter: Filter = Filter {}, slowest: Permille? = none }

// Tenths of a percent.
pub type Permille = Int where 1 <= it <= 1_000

// What a request's root has to be. A field that's none lets every root through.
pub data Filter {
  operation: Operation? = none,
  from: Time? = none,  // It starts at or after this,
  to: Time? = none,    // and before this.
  min: Time? = none,   // It lasts at least this long,
  max: Time? = none,   // and at most this long.
}

fn Filter.passes(self, root: Span) -> Bool {
  if @operation is some(operation) and root.operation != operation { return false }
  if @from is some(from) and root.start < from { return false }
  if @to is some(to) and root.start >= to { return false }
  if @min is some(least) and root.duration() < least { return false }
  if @max is some(most) and root.duration() > most { return false }
  true
}

// Lets through the complete requests that pass a filter.
pub type Sieve {
  pub readonly filter: Filter,
  pub readonly skipped: Size = 0,  // how many were held back only for not being complete
}

pub fn Sieve.new(take filter: Filter) -> Sieve {
  claim result.filter == filter and result.skipped == 0

  Sieve { filter }
}

pub fn Sieve.admit(edit self, tree: Tree) -> Bool {
  // A request that passes the filter is admitted if it's complete, and otherwise skipped.
  spec is_wanted = passes_filter(tree, old @filter)
  claim result == (is_wanted and is_complete(tree))
  claim @skipped == old @skipped + Int(is_wanted and not is_complete(tree))
  claim @filter == old @filter
  claim terminates

  // A request that has no root yet might turn out to pass.
  roots = tree.roots()
  if not roots.is_empty() and not roots.any(id => @filter.passes(tree.spans[id])) { return false }

  // A tree with a hole in it would put a missing span's time on its parent.
  if tree.status() is not :complete {
    @skipped += 1
    return false
  }

  true
}

// One root has to meet the whole filter, unless no root has arrived.
spec fn passes_filter(tree: Tree, filter: Filter) -> Bool {
  (every _, span in tree.spans { span.parent is not none })
    or any _, span in tree.spans { span.parent is none and meets(span, filter) }
}

// This mustn't call `Filter.passes`, which it checks.
spec fn meets(root: Span, filter: Filter) -> Bool {
  (filter.operation is none or root.operation == filter.operation)
    and (filter.from else root.start) <= root.start < (filter.to else root.start + 1)
    and root.start + (filter.min else 0) <= root.end
    and (filter.max is none or root.end <= root.start + (filter.max else 0))
}
