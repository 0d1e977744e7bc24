// Lemmas that `find` keeps to blame.stet and path_rules.stet as it goes down the tree.
part of critical_path

// The path so far and the pending steps cover the root between them.
spec fn covers_root(root: Span, path: [Piece], pending: [Step]) -> Bool {
  reached = path.last()?.end else root.start
  covers(path, root.start, reached) and covers_backward(pending, reached, root.end)
}

proof fn cover_adds_up(pieces: [Piece], start: Int, end: Int) {
  require covers(pieces, start, end)
  claim total_length(pieces) == end - start

  if pieces.last() is some(last) { cover_adds_up(pieces[..pieces.size - 1], start, last.start) }
}

// If the next step isn't settled, it has at least this many ancestors.
spec fn has_descended(tree: Tree, pending: [Step], descents: Int) -> Bool {
  0 <= descents <= tree.spans.size
    and if pending.last() is some(next) and not next.is_settled {
      ancestor(tree, next.piece.span, descents) is not none
    }
}

// A settled step keeps every rule, and any other is on its way to steps that do.
spec fn is_sound(tree: Tree, root: Span, step: Step) -> Bool {
  is_right(tree, root, step)
    and if step.is_settled { is_fair(tree, step.piece) } else { may_be_blamed(tree, step.piece) }
}

proof fn whole_is_sound(tree: Tree, root: Span, whole: Piece) {
  require tree.spans.get(root.id) == root, root.parent is none
  require whole.span == root.id, whole.start == root.start, whole.end == root.end
  claim is_sound(tree, root, Step { piece: whole, is_settled: false })
}

proof fn parts_are_sound(tree: Tree, root: Span, whole: Step, parts: [Step]) {
  require not whole.is_settled, is_sound(tree, root, whole)
  require every part in parts {
    is_part_of(tree, whole.piece, part) and follows_rules(tree, whole.piece, part)
  }

  claim every part in parts { is_sound(tree, root, part) } by {
    part_is_right(tree, root, whole, part)
    if not part.is_settled { child_descends_from_root(tree, part.piece.span) }
  }
}

spec fn is_awaited(tree: Tree, root: Span, tick: Int, piece: Piece) -> Bool {
  any distance: Distance {
    awaited_descendant(tree, root, tick, distance.generations) == piece
  }
}

// A settled step's span is to blame for all of it, and the root was waiting for any other step.
spec fn is_right(tree: Tree, root: Span, step: Step) -> Bool {
  every tick in step.piece.start..step.piece.end {
    if step.is_settled {
      is_to_blame(tree, root, tick, step.piece.span)
    } else {
      is_awaited(tree, root, tick, step.piece)
    }
  }
}

proof fn part_is_right(tree: Tree, root: Span, whole: Step, part: Step) {
  require not whole.is_settled, is_right(tree, root, whole)
  require is_part_of(tree, whole.piece, part), follows_rules(tree, whole.piece, part)
  claim is_right(tree, root, part)

  prove every tick in part.piece.start..part.piece.end {
    if part.is_settled {
      is_to_blame(tree, root, tick, part.piece.span)
    } else {
      is_awaited(tree, root, tick, part.piece)
    }
  } by {
    if not part.is_settled { child_is_awaited(tree, root, tick, whole.piece, part.piece) }
  }
}

proof fn child_is_awaited(tree: Tree, root: Span, tick: Int, parent: Piece, call: Piece) {
  require is_awaited(tree, root, tick, parent),
    awaited_child(tree, parent, parent.end, tick) == call
  claim is_awaited(tree, root, tick, call)

  prove every distance: Distance {
    if awaited_descendant(tree, root, tick, distance.generations) == parent {
      is_awaited(tree, root, tick, call)
    }
  } by {
    below = Distance { generations: max(distance.generations, 0) + 1 }
    prove awaited_descendant(tree, root, tick, below.generations) == call
  }
}
