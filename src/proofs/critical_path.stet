// Lemmas that tie the walk over a sorted list of calls to the definitions in blame.stet.
part of critical_path

// The call that `divide` gives `tick` to, if it starts at `now`.
spec fn call_at(calls: [Piece], now: Int, tick: Int) -> Piece? {
  call = calls.last() else return none
  earlier = calls[..calls.size - 1]
  if call.end > now { return call_at(earlier, now, tick) }
  if call.end <= tick { return none }
  if call.start <= tick { return call }
  call_at(earlier, call.start, tick)
}

spec fn follows_calls(parent: Piece, calls: [Piece], step: Step) -> Bool {
  every tick in step.piece.start..step.piece.end {
    call_at(calls, parent.end, tick) == if step.is_settled { none } else { some(step.piece) }
  }
}

// These are all the parent's trimmed children, and each would be blamed over those before it.
spec fn are_ranked_calls(tree: Tree, parent: Piece, calls: [Piece]) -> Bool {
  (every call in calls {
    tree.spans.has(call.span) and trimmed(tree.spans[call.span], parent) == call
  })
    and (every _, child in tree.spans {
      if trimmed(child, parent) is some(call) { calls.has(call) }
    })
    and every j in 0..calls.size {
      every i in 0..j {
        is_blamed_over(tree.spans[calls[j].span], tree.spans[calls[i].span], parent)
      }
    }
}

proof fn call_is_awaited(tree: Tree, parent: Piece, calls: [Piece], at: Int, now: Int, tick: Int) {
  require are_ranked_calls(tree, parent, calls), 0 <= at <= calls.size
  require every i in at..calls.size { calls[i].end > now }
  claim call_at(calls[..at], now, tick) == awaited_child(tree, parent, now, tick)
  decreases at

  if at > 0 {
    call = calls[at - 1]
    if call.end > now {
      call_is_awaited(tree, parent, calls, at - 1, now, tick)
    } else {
      child = tree.spans[call.span]
      prove is_last_to_end(tree, parent, now, child)
      prove every _, span in tree.spans {
        if is_last_to_end(tree, parent, now, span) { span == child }
      }

      call_is_awaited(tree, parent, calls, at - 1, call.start, tick)
    }
  }
}

spec fn is_awaited(tree: Tree, root: Span, tick: Int, piece: Piece) -> Bool {
  any distance: Distance {
    awaited_descendant(tree, root, tick, distance.generations) == piece
  }
}

// A settled step's span is to blame for all of it, and the root was waiting for any other step.
spec fn is_right(tree: Tree, root: Span, step: Step) -> Bool {
  every tick in step.piece.start..step.piece.end {
    if step.is_settled {
      is_to_blame(tree, root, tick, step.piece.span)
    } else {
      is_awaited(tree, root, tick, step.piece)
    }
  }
}

proof fn whole_is_right(tree: Tree, root: Span, whole: Piece) {
  require whole.span == root.id, whole.start == root.start, whole.end == root.end
  claim is_right(tree, root, Step { piece: whole, is_settled: false })
}

proof fn part_is_right(tree: Tree, root: Span, whole: Step, calls: [Piece], part: Step) {
  require not whole.is_settled,
    is_right(tree, root, whole),
    are_ranked_calls(tree, whole.piece, calls)
  require is_part_of(whole.piece, calls, part), follows_calls(whole.piece, calls, part)
  claim is_right(tree, root, part)

  prove every tick in part.piece.start..part.piece.end {
    if part.is_settled {
      is_to_blame(tree, root, tick, part.piece.span)
    } else {
      is_awaited(tree, root, tick, part.piece)
    }
  } by {
    call_is_awaited(tree, whole.piece, calls, calls.size, whole.piece.end, tick)
    if not part.is_settled { child_is_awaited(tree, root, tick, whole.piece, part.piece) }
  }
}

proof fn child_is_awaited(tree: Tree, root: Span, tick: Int, parent: Piece, call: Piece) {
  require is_awaited(tree, root, tick, parent),
    awaited_child(tree, parent, parent.end, tick) == call
  claim is_awaited(tree, root, tick, call)

  prove every distance: Distance {
    if awaited_descendant(tree, root, tick, distance.generations) == parent {
      is_awaited(tree, root, tick, call)
    }
  } by {
    below = Distance { generations: max(distance.generations, 0) + 1 }
    prove awaited_descendant(tree, root, tick, below.generations) == call
  }
}
