// Lemmas that tie `divide`'s walk over a sorted list of calls to the definitions in blame.stet.
part of critical_path

spec fn covers_backward(steps: [Step], start: Int, end: Int) -> Bool {
  last = steps.last() else return start == end
  steps[0].piece.end == end
    and last.piece.start == start
    and every i in 1..steps.size { steps[i - 1].piece.start == steps[i].piece.end }
}

spec fn is_part_of(tree: Tree, parent: Piece, step: Step) -> Bool {
  parent.start <= step.piece.start
    and step.piece.end <= parent.end
    and if step.is_settled {
      step.piece.span == parent.span
        and hides_no_call(tree, step.piece)
        and hides_no_late_call(tree, step.piece)
    } else {
      is_call_of(tree, parent.span, step.piece)
    }
}

spec fn is_call_of(tree: Tree, parent: SpanId, call: Piece) -> Bool {
  span = tree.spans.get(call.span) else return false
  is_called_by(span, parent) and span.start <= call.start and call.end <= span.end
}

spec fn follows_rules(tree: Tree, parent: Piece, step: Step) -> Bool {
  every tick in step.piece.start..step.piece.end {
    awaited_child(tree, parent, parent.end, tick)
      == if step.is_settled { none } else { some(step.piece) }
  }
}

spec fn is_trimmed_child(tree: Tree, parent: Piece, call: Piece) -> Bool {
  tree.spans.has(call.span) and trimmed(tree.spans[call.span], parent) == call
}

spec fn is_in_order_of_ends(calls: [Piece]) -> Bool {
  every j in 0..calls.size {
    every i in 0..j { calls[i].end <= calls[j].end }
  }
}

spec fn ranks_before(tree: Tree, parent: Piece, call: Piece, other: Piece) -> Bool {
  tree.spans.get(call.span) is some(child)
    and tree.spans.get(other.span) is some(sibling)
    and wins_tie(child, sibling, parent)
}

// Each is a trimmed child, and would win a tie with those after it.
spec fn are_ranked(tree: Tree, parent: Piece, calls: [Piece]) -> Bool {
  (every call in calls { is_trimmed_child(tree, parent, call) }) and every j in 0..calls.size {
    every i in 0..j { ranks_before(tree, parent, calls[i], calls[j]) }
  }
}

// These are all the parent's trimmed children.
spec fn are_ranked_calls(tree: Tree, parent: Piece, calls: [Piece]) -> Bool {
  are_ranked(tree, parent, calls) and every _, child in tree.spans {
    if trimmed(child, parent) is some(call) { calls.has(call) }
  }
}

// What `divide` knows at `now`. The calls are ranked along `earlier` and then down `running`, and
// any child that's in neither runs too far past `now` to be cut.
spec fn is_walk(tree: Tree, parent: Piece, earlier: [Piece], running: [Piece], now: Int) -> Bool {
  are_ranked(tree, parent, earlier)
    and (every call in running { is_trimmed_child(tree, parent, call) and call.end >= now })
    and (every call in running {
      every other in earlier { ranks_before(tree, parent, other, call) }
    })
    and (every j in 0..running.size {
      every i in 0..j { ranks_before(tree, parent, running[j], running[i]) }
    })
    and every _, child in tree.spans {
      if trimmed(child, parent) is some(call) and has_ended(child, parent, now) {
        earlier.has(call) or running.has(call)
      }
    }
}

proof fn top_is_awaited(
  tree: Tree,
  parent: Piece,
  earlier: [Piece],
  running: [Piece],
  now: Int,
  call: Piece,
) {
  require is_walk(tree, parent, earlier, running, now), running.last() == call
  require every other in earlier { other.end < now }
  require call.end == now or overlaps_slightly(call, now)
  claim every tick in call.start..now {
    awaited_child(tree, parent, now, tick) == Piece { ..call, end: now }
  }

  claim every tick in parent.start..call.start {
    awaited_child(tree, parent, now, tick) == awaited_child(tree, parent, call.start, tick)
  }

  child = tree.spans[call.span]
  prove is_last_to_end(tree, parent, now, child)
  prove every _, span in tree.spans {
    if is_last_to_end(tree, parent, now, span) { span == child }
  }
}

proof fn gap_is_own_time(tree: Tree, parent: Piece, earlier: [Piece], now: Int, start: Int) {
  require is_walk(tree, parent, earlier, [], now), parent.start <= start < now
  require every call in earlier { call.end <= start }
  claim every tick in start..now { awaited_child(tree, parent, now, tick) is none }
  claim every tick in parent.start..start {
    awaited_child(tree, parent, now, tick) == awaited_child(tree, parent, start, tick)
  }

  prove every _, span in tree.spans {
    is_last_to_end(tree, parent, now, span) == is_last_to_end(tree, parent, start, span)
  }
}
