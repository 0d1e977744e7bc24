// Assembles one request's tree from the spans that have arrived.
part proofs/tree

import ./refusal { Refusal }
import ./span { Span, SpanId }

pub type Tree {
  pub readonly spans: Map<SpanId, Span>,  // in order of id

  // The ids of each parent's children. The roots are under none, and a key that isn't in `spans`
  // holds the place of a parent that hasn't arrived.
  pub readonly children: Map<SpanId?, List<SpanId>>,

  pub readonly has_conflict: Bool,  // Different spans came with the same id.
}
  claim every id, span in @spans { span.id == id }

  // A span is listed once, under the parent that it names, whether or not that has arrived.
  claim every id, span in @spans {
    @children.has(span.parent) and @children[span.parent].has(id)
  }
  claim every parent, ids in @children {
    every id in ids { @spans.has(id) and @spans[id].parent == parent }
  }
  claim every _, ids in @children { ids.all_distinct(id => id) }

pub type Status =
  | complete     // There's one root, and every span descends from it.
  | partial      // There isn't just one root, or some span doesn't descend from it.
  | conflicting  // Different spans came with the same id.

pub fn assemble(received: [Span]) -> Tree {
  // No span is lost, and none is made up.
  claim every span in received { result.spans.has(span.id) }
  claim every _, span in result.spans { received.has(span) }

  // Of different spans with one id, the right one is used, and the tree shows that they differed.
  claim every span in received { is_used_over(result.spans[span.id], span) }
  claim result.has_conflict == any span in received { differs(result.spans[span.id], span) }

  // The one that's used is a job exactly when that version came by JOB.
  claim every _, span in result.spans { span.is_job == received.has(Span { ..span, is_job: true }) }
  claim terminates

  link(in_rank_order(received))
}

// The tree depends only on which spans came, and not on their order or on how often each came.
pub proof fn arrival_order_is_ignored(first: [Span], second: [Span]) {
  require every span in first { second.has(span) }
  require every span in second { first.has(span) }
  claim if assemble(first) returns one and assemble(second) returns other { identical(one, other) }

  // Different spans never have the same rank, so there's only one sorted order.
  same_members_sorted(in_rank_order(first), in_rank_order(second), (a, b) => rank(a) < rank(b))
}

// Lists each span once.
fn in_rank_order(spans: [Span]) -> List<Span> {
  claim result.strictly_sorted((a, b) => rank(a) < rank(b))
  claim every span in spans { result.has(span) }
  claim every span in result { spans.has(span) }

  var sorted = spans.sorted_by(span => rank(span))
  sorted.dedup()
  sorted
}

// Every field is in the key, so that no tie is left for the order of arrival to break.
fn rank(span: Span) -> (u64, Int, Int, u64, Str, Str, Bool) {
  Span { id, parent, start, end, operation, is_job } = span
  (id, end, start, parent else 0, operation.service, operation.name, is_job)
}

// Of the spans that share an id, the last in the list is used.
fn link(sorted: [Span]) -> Tree {
  proved require every j in 0..sorted.size {
    every i in 0..j {
      sorted[i].id != sorted[j].id or is_used_over(sorted[j], sorted[i])
    }
  }

  claim every span in sorted {
    result.spans.has(span.id) and is_used_over(result.spans[span.id], span)
  }

  claim every _, span in result.spans { sorted.has(span) }
  claim result.has_conflict == any span in sorted { differs(result.spans[span.id], span) }

  var spans = Map<SpanId, Span>(), has_conflict = false
  for at, span in sorted {
    invariant every id, used in spans {
      used.id == id and any i in 0..at { sorted[i] == used }
    }

    invariant every i in 0..at {
      spans.has(sorted[i].id) and is_used_over(spans[sorted[i].id], sorted[i])
    }

    invariant has_conflict == any i in 0..at { differs(spans[sorted[i].id], sorted[i]) }

    if spans.get(span.id) is some(other) and other.conflicts_with(span) { has_conflict = true }
    spans[span.id] = span
  }

  var children = Map<SpanId?, List<SpanId>>()
  for id, span in spans {
    invariant every _, ids in children { ids.all_distinct(each => each) }
    invariant every parent, ids in children {
      every child in ids {
        not _rest.has(child) and spans.has(child) and spans[child].parent == parent
      }
    }

    invariant every child, done in spans {
      _rest.has(child) or (children.has(done.parent) and children[done.parent].has(child))
    }

    children.get_or_insert(span.parent, []).push(id)
  }

  Tree { spans, children, has_conflict }
}

pub fn Tree.children_of(self, parent: SpanId?) -> [SpanId] { @children.get(parent) else [] }

pub fn Tree.roots(self) -> [SpanId] {
  // Many claims call this, so it's tied to the spans themselves.
  claim every id, span in @spans { result.has(id) == (span.parent is none) }
  claim result.all_distinct(id => id) and every id in result { @spans.has(id) }

  @children_of(none)
}

pub fn Tree.root(self) -> read Span fails Refusal {
  match @roots() {
    [] => fail Refusal.no_root
    [id] => @spans[id]
    else => fail Refusal.many_roots
  }
}

// Returns the ids that some span names as its parent, but that haven't arrived.
pub fn Tree.missing_parents(self) -> List<SpanId> {
  claim every _, span in @spans {
    if span.parent is some(parent) { result.has(parent) == not @spans.has(parent) }
  }

  @children.keys().filter_map(parent => parent).filter(id => not @spans.has(id)).sorted()
}

pub fn Tree.status(self) -> Status {
  claim (result is :conflicting) == @has_conflict
  claim (result is :complete) == is_complete(self)
  claim terminates

  if @has_conflict { return :conflicting }
  [root] = @roots() else return :partial

  // A span has one parent, so no cycle can be reached from a root.
  var pending: List<SpanId> = [root], reached = 0
  spec var seen = List<SpanId>()
  while pending.pop() is some(id) {
    invariant reached == seen.size  // The code only counts the spans that the proof lists.
    invariant is_search(self, seen, pending)
    decreases @spans.size - reached

    proof search_goes_on(self, seen, pending, id)
    spec seen = seen + [id]
    reached += 1
    pending.extend(@children_of(id))
  }

  proof search_is_over(self, seen)

  if reached == @spans.size { :complete } else { :partial }
}

// No two spans shared an id, there's one root, and every span descends from it.
pub spec fn is_complete(tree: Tree) -> Bool {
  not tree.has_conflict
    and tree.roots().size == 1
    and every id, _ in tree.spans { descends_from_root(tree, id) }
}

// An Int in an `any` has only 64 bits, and this has no limit.
pub spec data Distance { generations: Int }

// The span is a root, or following its parents leads to one.
pub spec fn descends_from_root(tree: Tree, id: SpanId) -> Bool {
  any distance: Distance { is_root_at(tree, id, distance) }
}

spec fn is_root_at(tree: Tree, id: SpanId, distance: Distance) -> Bool {
  ancestor(tree, id, distance.generations) is some(top) and top.parent is none
}

// They differ in more than how they were sent. This mustn't call `conflicts_with`, which it checks.
spec fn differs(span: Span, other: Span) -> Bool { Span { ..span, is_job: other.is_job } != other }

// The one that ends last is used. A tie goes to the greater start, parent, service and operation.
// Only if all of those are equal does it go to a job. This mustn't call `rank`, which it checks.
spec fn is_used_over(used: Span, other: Span) -> Bool {
  if used.end != other.end { return used.end > other.end }
  if used.start != other.start { return used.start > other.start }
  if used.parent != other.parent { return (used.parent else 0) > (other.parent else 0) }
  if used.operation.service != other.operation.service {
    return used.operation.service > other.operation.service
  }

  if used.operation.name != other.operation.name {
    return used.operation.name > other.operation.name
  }

  used.is_job or not other.is_job
}

// Follows the spans' own parent ids, so that claims don't depend on `children`. With 0 generations,
// this is the span itself.
pub spec fn ancestor(tree: Tree, id: SpanId, generations: Int) -> Span? {
  span = tree.spans.get(id) else return none
  if generations <= 0 { return span }
  parent = span.parent else return none
  ancestor(tree, parent, generations - 1)
}
