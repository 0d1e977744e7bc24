// Says which span is to blame for each microsecond of a request, as README.md and NOTES.md do.
//
// Only claims use this. It reads the spans' own parent ids, and mustn't share any code with
// critical_path.stet, which it checks.
import ./critical_path { Piece }
import ./span { Span, SpanId }
import ./tree { Distance, Tree }

pub spec fn is_all_to_blame(tree: Tree, root: Span, piece: Piece) -> Bool {
  every tick in piece.start..piece.end { is_to_blame(tree, root, tick, piece.span) }
}

// In the microsecond that begins at `tick`, the root was waiting for this span, which was waiting
// for none of its children.
pub spec fn is_to_blame(tree: Tree, root: Span, tick: Int, id: SpanId) -> Bool {
  any distance: Distance {
    awaited_descendant(tree, root, tick, distance.generations) is some(piece)
      and piece.span == id
      and awaited_child(tree, piece, piece.end, tick) is none
  }
}

// Follows who was waiting for whom at `tick`, down from the root.
pub spec fn awaited_descendant(tree: Tree, root: Span, tick: Int, generations: Int) -> Piece? {
  if generations <= 0 {
    if root.start == root.end { return none }
    return Piece { span: root.id, start: root.start, end: root.end }
  }

  parent = awaited_descendant(tree, root, tick, generations - 1) else return none
  awaited_child(tree, parent, parent.end, tick)
}

// Walks back from `now` to `tick`. A span was waiting for the child that ended last, and before
// that for the last to have ended by the time that one began. One that runs on past `now` is cut.
pub spec fn awaited_child(tree: Tree, parent: Piece, now: Int, tick: Int) -> Piece? {
  decreases max(now, 0)

  child = tree.spans.values().first_where(span => is_last_to_end(tree, parent, now, span))
    else return none
  call = trimmed(child, parent) else return none
  if call.end <= tick { return none }
  if call.start <= tick { return Piece { ..call, end: min(call.end, now) } }
  awaited_child(tree, parent, call.start, tick)
}

pub spec fn is_last_to_end(tree: Tree, parent: Piece, now: Int, child: Span) -> Bool {
  has_ended(child, parent, now) and every _, other in tree.spans {
    if has_ended(other, parent, now) { is_blamed_over(child, other, parent, now) }
  }
}

pub spec fn has_ended(span: Span, parent: Piece, now: Int) -> Bool {
  trimmed(span, parent) is some(call) and (call.end <= now or overlaps_slightly(call, now))
}

// The call began before `now`, and runs on for at most 2 ms and a quarter of its length.
pub spec fn overlaps_slightly(call: Piece, now: Int) -> Bool {
  overlap = call.end - now
  call.start < now < call.end and overlap <= 2_000 and 4 * overlap <= call.end - call.start
}

// The part of a child that's inside its parent. It's none if that's empty, for a job, or for any
// other span.
pub spec fn trimmed(span: Span, parent: Piece) -> Piece? {
  start = max(span.start, parent.start)
  end = min(span.end, parent.end)
  if span.parent != parent.span or span.is_job or start >= end { return none }
  Piece { span: span.id, start, end }
}

// The child that ends last is blamed, and one that's cut ends at `now`.
pub spec fn is_blamed_over(child: Span, other: Span, parent: Piece, now: Int) -> Bool {
  end = min(min(child.end, parent.end), now)
  other_end = min(min(other.end, parent.end), now)
  if end != other_end { end > other_end } else { wins_tie(child, other, parent) }
}

// A tie goes to the one that overran least, then to the one that's longer once it's trimmed, and
// then to the higher id.
pub spec fn wins_tie(child: Span, other: Span, parent: Piece) -> Bool {
  if child.end != other.end { return child.end < other.end }

  (start, other_start) = (max(child.start, parent.start), max(other.start, parent.start))
  if start != other_start { return start < other_start }
  child.id >= other.id
}
