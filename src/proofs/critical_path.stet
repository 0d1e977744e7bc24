// Lemmas that tie the walk over a sorted list of calls to the definitions in blame.stet.
part of critical_path

spec fn follows_rules(tree: Tree, parent: Piece, step: Step) -> Bool {
  every tick in step.piece.start..step.piece.end {
    awaited_child(tree, parent, parent.end, tick)
      == if step.is_settled { none } else { some(step.piece) }
  }
}

spec fn is_trimmed_child(tree: Tree, parent: Piece, call: Piece) -> Bool {
  tree.spans.has(call.span) and trimmed(tree.spans[call.span], parent) == call
}

spec fn ranks_before(tree: Tree, parent: Piece, call: Piece, other: Piece) -> Bool {
  tree.spans.get(call.span) is some(child)
    and tree.spans.get(other.span) is some(sibling)
    and wins_tie(child, sibling, parent)
}

// Each is a trimmed child, and would win a tie with those after it.
spec fn are_ranked(tree: Tree, parent: Piece, calls: [Piece]) -> Bool {
  (every call in calls { is_trimmed_child(tree, parent, call) }) and every j in 0..calls.size {
    every i in 0..j { ranks_before(tree, parent, calls[i], calls[j]) }
  }
}

// These are all the parent's trimmed children.
spec fn are_ranked_calls(tree: Tree, parent: Piece, calls: [Piece]) -> Bool {
  are_ranked(tree, parent, calls) and every _, child in tree.spans {
    if trimmed(child, parent) is some(call) { calls.has(call) }
  }
}

// What `divide` knows at `now`. The calls are ranked along `earlier` and then down `running`, and
// any child that's in neither runs too far past `now` to be cut.
spec fn is_walk(tree: Tree, parent: Piece, earlier: [Piece], running: [Piece], now: Int) -> Bool {
  are_ranked(tree, parent, earlier)
    and (every call in running { is_trimmed_child(tree, parent, call) and call.end >= now })
    and (every call in running {
      every other in earlier { ranks_before(tree, parent, other, call) }
    })
    and (every j in 0..running.size {
      every i in 0..j { ranks_before(tree, parent, running[j], running[i]) }
    })
    and every _, child in tree.spans {
      if trimmed(child, parent) is some(call) and has_ended(child, parent, now) {
        earlier.has(call) or running.has(call)
      }
    }
}

proof fn top_is_awaited(
  tree: Tree,
  parent: Piece,
  earlier: [Piece],
  running: [Piece],
  now: Int,
  call: Piece,
) {
  require is_walk(tree, parent, earlier, running, now), running.last() == call
  require every other in earlier { other.end < now }
  require call.end == now or overlaps_slightly(call, now)
  claim every tick in call.start..now {
    awaited_child(tree, parent, now, tick) == Piece { ..call, end: now }
  }

  claim every tick in parent.start..call.start {
    awaited_child(tree, parent, now, tick) == awaited_child(tree, parent, call.start, tick)
  }

  child = tree.spans[call.span]
  prove is_last_to_end(tree, parent, now, child)
  prove every _, span in tree.spans {
    if is_last_to_end(tree, parent, now, span) { span == child }
  }
}

proof fn gap_is_own_time(tree: Tree, parent: Piece, earlier: [Piece], now: Int, start: Int) {
  require is_walk(tree, parent, earlier, [], now), parent.start <= start < now
  require every call in earlier { call.end <= start }
  claim every tick in start..now { awaited_child(tree, parent, now, tick) is none }
  claim every tick in parent.start..start {
    awaited_child(tree, parent, now, tick) == awaited_child(tree, parent, start, tick)
  }

  prove every _, span in tree.spans {
    is_last_to_end(tree, parent, now, span) == is_last_to_end(tree, parent, start, span)
  }
}

spec fn is_awaited(tree: Tree, root: Span, tick: Int, piece: Piece) -> Bool {
  any distance: Distance {
    awaited_descendant(tree, root, tick, distance.generations) == piece
  }
}

// A settled step's span is to blame for all of it, and the root was waiting for any other step.
spec fn is_right(tree: Tree, root: Span, step: Step) -> Bool {
  every tick in step.piece.start..step.piece.end {
    if step.is_settled {
      is_to_blame(tree, root, tick, step.piece.span)
    } else {
      is_awaited(tree, root, tick, step.piece)
    }
  }
}

proof fn whole_is_right(tree: Tree, root: Span, whole: Piece) {
  require whole.span == root.id, whole.start == root.start, whole.end == root.end
  claim is_right(tree, root, Step { piece: whole, is_settled: false })
}

proof fn part_is_right(tree: Tree, root: Span, whole: Step, part: Step) {
  require not whole.is_settled, is_right(tree, root, whole)
  require is_part_of(tree, whole.piece, part), follows_rules(tree, whole.piece, part)
  claim is_right(tree, root, part)

  prove every tick in part.piece.start..part.piece.end {
    if part.is_settled {
      is_to_blame(tree, root, tick, part.piece.span)
    } else {
      is_awaited(tree, root, tick, part.piece)
    }
  } by {
    if not part.is_settled { child_is_awaited(tree, root, tick, whole.piece, part.piece) }
  }
}

proof fn child_is_awaited(tree: Tree, root: Span, tick: Int, parent: Piece, call: Piece) {
  require is_awaited(tree, root, tick, parent),
    awaited_child(tree, parent, parent.end, tick) == call
  claim is_awaited(tree, root, tick, call)

  prove every distance: Distance {
    if awaited_descendant(tree, root, tick, distance.generations) == parent {
      is_awaited(tree, root, tick, call)
    }
  } by {
    below = Distance { generations: max(distance.generations, 0) + 1 }
    prove awaited_descendant(tree, root, tick, below.generations) == call
  }
}
