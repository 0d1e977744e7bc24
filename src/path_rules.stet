// Says what a path must never do, whichever span the walk chooses.
//
// Only claims use this. It mustn't share any code with critical_path.stet, which it checks, or with
// blame.stet, so that it can't share a mistake there.
import ./critical_path { Piece }
import ./span { Span, SpanId }
import ./tree { ancestor, descends_from_root, Tree }

// Each piece starts where the one before it ends.
pub spec fn covers(pieces: [Piece], start: Int, end: Int) -> Bool {
  last = pieces.last() else return start == end
  pieces[0].start == start
    and last.end == end
    and every i in 1..pieces.size { pieces[i - 1].end == pieces[i].start }
}

pub spec fn total_length(pieces: [Piece]) -> Int { pieces.sum(piece => piece.end - piece.start) }

// A span isn't blamed for the moment when a call of its own finished, or in place of a call that
// ran on only slightly longer. Without those two rules, the root could be blamed for everything.
pub spec fn is_fair(tree: Tree, piece: Piece) -> Bool {
  may_be_blamed(tree, piece) and hides_no_call(tree, piece) and hides_no_late_call(tree, piece)
}

// The span and all of its ancestors were running, and it isn't an orphan or in a cycle. Neither it
// nor any span above it is background work, or a job that has a parent.
pub spec fn may_be_blamed(tree: Tree, piece: Piece) -> Bool {
  is_inside_ancestors(tree, piece)
    and descends_from_root(tree, piece.span)
    and not is_background(tree, piece.span)
    and not is_in_job(tree, piece.span)
}

pub spec fn is_inside_ancestors(tree: Tree, piece: Piece) -> Bool {
  tree.spans.has(piece.span) and every generations: Int {
    if ancestor(tree, piece.span, generations) is some(above) {
      above.start <= piece.start and piece.end <= above.end
    }
  }
}

// The span, or one above it, started once its parent had ended.
spec fn is_background(tree: Tree, id: SpanId) -> Bool {
  any generations: Int {
    generations > 0
      and ancestor(tree, id, generations - 1) is some(child)
      and ancestor(tree, id, generations) is some(parent)
      and child.start >= parent.end
  }
}

pub spec fn is_in_job(tree: Tree, id: SpanId) -> Bool {
  any generations: Int {
    ancestor(tree, id, generations) is some(above) and above.is_job and above.parent is not none
  }
}

pub spec fn hides_no_call(tree: Tree, piece: Piece) -> Bool {
  every _, child in tree.spans {
    if is_called_by(child, piece.span) and child.start < child.end { not ends_in(child.end, piece) }
  }
}

// A call that outlasts the piece does so by over 2 ms, or by over a third of its time inside it.
pub spec fn hides_no_late_call(tree: Tree, piece: Piece) -> Bool {
  every _, child in tree.spans {
    inside = piece.end - max(child.start, piece.start)
    beyond = child.end - piece.end
    if is_called_by(child, piece.span) and beyond > 0 { beyond > 2_000 or 3 * beyond > inside }
  }
}

spec fn ends_in(end: Int, piece: Piece) -> Bool { piece.start < end <= piece.end }

pub spec fn is_called_by(span: Span, parent: SpanId) -> Bool {
  span.parent == parent and not span.is_job
}

// `without` has just the spans of `tree`, less any number of jobs and spans below jobs.
pub spec fn lacks_only_jobs(tree: Tree, without: Tree) -> Bool {
  (every id, span in without.spans { tree.spans.get(id) == span })
    and every id, _ in tree.spans { without.spans.has(id) or is_in_job(tree, id) }
}

// Wherever the two paths cover the same time, they blame the same span.
pub spec fn blame_the_same(path: [Piece], other_path: [Piece]) -> Bool {
  every piece in path {
    every other in other_path {
      if piece.start < other.end and other.start < piece.end { piece.span == other.span }
    }
  }
}
