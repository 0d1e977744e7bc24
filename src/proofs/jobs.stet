// Lemmas that the rules in blame.stet name the same span with and without a tree's jobs.
part of critical_path

proof fn same_spans_are_to_blame(
  tree: Tree,
  without: Tree,
  root: Span,
  path: [Piece],
  other_path: [Piece],
) {
  require lacks_only_jobs(tree, without), not is_in_job(tree, root.id)
  require every piece in path { is_all_to_blame(tree, root, piece) }
  require every piece in other_path { is_all_to_blame(without, root, piece) }
  claim blame_the_same(path, other_path)

  prove every piece in path {
    every other in other_path {
      if piece.start < other.end and other.start < piece.end { piece.span == other.span }
    }
  } by {
    if piece.start < other.end and other.start < piece.end {
      tick = max(piece.start, other.start)
      same_span_is_to_blame(tree, without, root, tick, piece.span, other.span)
    }
  }
}

proof fn same_span_is_to_blame(
  tree: Tree,
  without: Tree,
  root: Span,
  tick: Int,
  id: SpanId,
  other: SpanId,
) {
  require lacks_only_jobs(tree, without), not is_in_job(tree, root.id)
  require is_to_blame(tree, root, tick, id), is_to_blame(without, root, tick, other)
  claim id == other

  prove every distance: Distance {
    awaited_descendant(tree, root, tick, distance.generations)
        == awaited_descendant(without, root, tick, distance.generations)
      and if awaited_descendant(tree, root, tick, distance.generations) is some(piece) {
        awaited_child(tree, piece, piece.end, tick)
          == awaited_child(without, piece, piece.end, tick)
      }
  } by {
    same_descendant_is_awaited(tree, without, root, tick, distance.generations)
    if awaited_descendant(tree, root, tick, distance.generations) is some(piece) {
      same_child_is_awaited(tree, without, piece, piece.end, tick)
    }
  }

  only_one_is_to_blame(tree, root, tick, id, other)
}

proof fn same_descendant_is_awaited(
  tree: Tree,
  without: Tree,
  root: Span,
  tick: Int,
  generations: Int,
) {
  require lacks_only_jobs(tree, without), not is_in_job(tree, root.id)
  claim awaited_descendant(tree, root, tick, generations)
    == awaited_descendant(without, root, tick, generations)
  claim if awaited_descendant(tree, root, tick, generations) is some(piece) {
    not is_in_job(tree, piece.span)
  }

  if generations > 0 {
    same_descendant_is_awaited(tree, without, root, tick, generations - 1)
    if awaited_descendant(tree, root, tick, generations - 1) is some(parent) {
      same_child_is_awaited(tree, without, parent, parent.end, tick)
    }
  }
}

proof fn same_child_is_awaited(tree: Tree, without: Tree, parent: Piece, now: Int, tick: Int) {
  require lacks_only_jobs(tree, without), not is_in_job(tree, parent.span)
  claim awaited_child(tree, parent, now, tick) == awaited_child(without, parent, now, tick)
  claim if awaited_child(tree, parent, now, tick) is some(call) { not is_in_job(tree, call.span) }
  decreases max(now, 0)

  same_child_ends_last(tree, without, parent, now)
  if tree.spans.values().first_where(span => is_last_to_end(tree, parent, now, span)) is some(child)
      and trimmed(child, parent) is some(call) {
    same_child_is_awaited(tree, without, parent, call.start, tick)
  }
}

proof fn same_child_ends_last(tree: Tree, without: Tree, parent: Piece, now: Int) {
  require lacks_only_jobs(tree, without), not is_in_job(tree, parent.span)
  claim tree.spans.values().first_where(span => is_last_to_end(tree, parent, now, span))
    == without.spans.values().first_where(span => is_last_to_end(without, parent, now, span))

  // Both trees have all of the parent's calls.
  prove every id, span in tree.spans {
    if has_ended(span, parent, now) { without.spans.get(id) == span }
  } by {
    if trimmed(span, parent) is some(call) { call_is_outside_jobs(tree, parent.span, call) }
  }

  prove every span: Span {
    is_last_to_end(tree, parent, now, span) == is_last_to_end(without, parent, now, span)
  }
}

proof fn call_is_outside_jobs(tree: Tree, parent: SpanId, call: Piece) {
  require not is_in_job(tree, parent), is_call_of(tree, parent, call)
  claim not is_in_job(tree, call.span)
}

proof fn only_one_is_to_blame(tree: Tree, root: Span, tick: Int, id: SpanId, other: SpanId) {
  require is_to_blame(tree, root, tick, id), is_to_blame(tree, root, tick, other)
  claim id == other

  prove every near: Distance, far: Distance {
    if near.generations < far.generations {
      ends_wait(tree, root, tick, near.generations, far.generations)
    }
  } by {
    if near.generations < far.generations {
      nothing_deeper_is_awaited(tree, root, tick, near.generations, far.generations)
    }
  }
}

// If the span that's `near` generations down waits for no child, none is awaited further down.
spec fn ends_wait(tree: Tree, root: Span, tick: Int, near: Int, far: Int) -> Bool {
  piece = awaited_descendant(tree, root, tick, near) else return true
  far <= 0
    or awaited_child(tree, piece, piece.end, tick) is not none
    or awaited_descendant(tree, root, tick, far) is none
}

proof fn nothing_deeper_is_awaited(tree: Tree, root: Span, tick: Int, near: Int, far: Int) {
  require near < far
  claim ends_wait(tree, root, tick, near, far)
  decreases far - near

  if near < far - 1 { nothing_deeper_is_awaited(tree, root, tick, near, far - 1) }
}
