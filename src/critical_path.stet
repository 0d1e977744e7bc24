// Walks backward from a request's finish, to find the chain of spans that determined its length.
part proofs/critical_path, proofs/jobs

import ./blame {
  awaited_child, awaited_descendant, has_ended, is_last_to_end, is_to_blame, overlaps_slightly,
  trimmed, wins_tie,
}
import ./refusal { Refusal }
import ./span { Span, SpanId, Time }
import ./tree {
  ancestor, child_descends_from_root, depth_is_limited, descends_from_root, Distance, Tree,
}

// Services' clocks never quite agree, so calls that ran in turn may seem to overlap by this much.
const max_overlap = 2_000

// A stretch of time that belongs to one span.
pub data Piece { span: SpanId, start: Time, end: Time } where start < end

pub fn Piece.length(self) -> Int { @end - @start }

// A piece is settled once it's known to be the span's own time, and not a descendant's.
data Step { piece: Piece, is_settled: Bool }

// Returns the pieces from the earliest to the latest.
pub fn find(tree: Tree) -> List<Piece> fails Refusal {
  claim succeeds == (tree.roots().size == 1)
  claim terminates  // That holds even if senders link their spans in a cycle.

  // The pieces add up to exactly the root's duration, with no gap and no overlap.
  claim if succeeds {
    top = tree.spans[tree.roots()[0]]
    covers(result, top.start, top.end) and total_length(result) == top.end - top.start
  }

  // Each microsecond goes to the span that the rules in blame.stet name.
  claim if succeeds {
    every piece in result {
      every tick in piece.start..piece.end {
        is_to_blame(tree, tree.spans[tree.roots()[0]], tick, piece.span)
      }
    }
  }

  // A span is only blamed for time when it and all of its ancestors were running.
  claim if succeeds {
    every piece in result { is_inside_ancestors(tree, piece) }
  }

  // An orphan, or a span in a cycle, is never blamed.
  claim if succeeds {
    every piece in result { descends_from_root(tree, piece.span) }
  }

  // No blamed span, and none above it, started once its parent had ended.
  claim if succeeds {
    every piece in result { not is_background(tree, piece.span) }
  }

  // No blamed span, and none above it, is a job that has a parent.
  claim if succeeds {
    every piece in result { not is_in_job(tree, piece.span) }
  }

  // A span isn't blamed for the moment when a call of its own finished. Without this, blaming the
  // root for everything would meet the claims above.
  claim if succeeds {
    every piece in result { hides_no_call(tree, piece) }
  }

  // Nor is it blamed in place of a call that ran on only slightly longer.
  claim if succeeds {
    every piece in result { hides_no_late_call(tree, piece) }
  }

  // The pieces have to cover the root, so it makes no difference if that's a job.
  root = tree.root()
  if root.start == root.end { return [] }

  // This is a stack and not a recursion, since senders decide how deep a tree is.
  whole = Piece { span: root.id, start: root.start, end: root.end }
  proof child_descends_from_root(tree, root.id)
  proof whole_is_right(tree, root, whole)
  var pending: List<Step> = [Step { piece: whole, is_settled: false }], path = List<Piece>()
  spec var descents = 0  // how far down the walk has gone since it last settled a piece
  while pending.pop() is some(step) {
    invariant 0 <= descents <= tree.spans.size
    invariant if pending.last() is some(next) and not next.is_settled {
      ancestor(tree, next.piece.span, descents) is not none
    }

    invariant covers(path, root.start, path.last()?.end else root.start)
    invariant covers_backward(pending, path.last()?.end else root.start, root.end)
    invariant every piece in path { is_inside_ancestors(tree, piece) }
    invariant every later in pending { is_inside_ancestors(tree, later.piece) }

    // What's on the path is blamed on the right span, and what's pending is on its way to one.
    invariant every piece in path {
      every tick in piece.start..piece.end { is_to_blame(tree, root, tick, piece.span) }
    }

    invariant every later in pending { is_right(tree, root, later) }
    invariant every piece in path { descends_from_root(tree, piece.span) }
    invariant every later in pending { descends_from_root(tree, later.piece.span) }
    invariant every piece in path { not is_in_job(tree, piece.span) }
    invariant every later in pending { not is_in_job(tree, later.piece.span) }
    invariant every piece in path { hides_no_call(tree, piece) }
    invariant every later in pending { not later.is_settled or hides_no_call(tree, later.piece) }
    invariant every piece in path { hides_no_late_call(tree, piece) }
    invariant every later in pending {
      not later.is_settled or hides_no_late_call(tree, later.piece)
    }

    decreases (root.end - (path.last()?.end else root.start), tree.spans.size - descents)

    if step.is_settled {
      path.push(step.piece)
      spec descents = 0
    } else {
      proof depth_is_limited(tree, step.piece.span, descents)
      spec descents += 1
      steps = divide(tree, step.piece)
      prove every part in steps { is_right(tree, root, part) } by {
        part_is_right(tree, root, step, part)
      }

      prove every part in steps { is_inside_ancestors(tree, part.piece) } by {
        part_is_inside_ancestors(tree, step.piece, part.piece)
      }

      prove every part in steps { descends_from_root(tree, part.piece.span) } by {
        if not part.is_settled { child_descends_from_root(tree, part.piece.span) }
      }

      prove every part in steps { not is_in_job(tree, part.piece.span) } by {
        if not part.is_settled { call_is_outside_jobs(tree, step.piece.span, part.piece) }
      }

      prove every part in steps { not part.is_settled or hides_no_call(tree, part.piece) }
      prove every part in steps { not part.is_settled or hides_no_late_call(tree, part.piece) }
      pending.append(steps)
    }
  }

  proof cover_adds_up(path, root.start, root.end)

  path
}

// Each microsecond goes to the span that would have had it if some of the jobs had never run.
pub proof fn jobs_change_no_time(tree: Tree, without: Tree) {
  require lacks_only_jobs(tree, without)
  claim if find(tree) returns path and find(without) returns other_path {
    every piece in path {
      every other in other_path {
        if piece.start < other.end and other.start < piece.end { piece.span == other.span }
      }
    }
  }

  if find(tree) returns path and find(without) returns other_path {
    root = without.spans[without.roots()[0]]
    prove tree.spans[tree.roots()[0]] == root
    prove every piece in path {
      every other in other_path {
        if piece.start < other.end and other.start < piece.end { piece.span == other.span }
      }
    } by {
      if piece.start < other.end and other.start < piece.end {
        same_span_is_to_blame(
          tree,
          without,
          root,
          max(piece.start, other.start),
          piece.span,
          other.span,
        )
      }
    }
  }
}

// `without` has just the spans of `tree`, less any number of jobs and spans below jobs.
spec fn lacks_only_jobs(tree: Tree, without: Tree) -> Bool {
  (every id, span in without.spans { tree.spans.get(id) == span })
    and every id, _ in tree.spans { without.spans.has(id) or is_in_job(tree, id) }
}

// Returns the part of each child that's inside the parent's piece, in order of their ends. That
// leaves out jobs and background work, and so everything below them.
fn calls_during(tree: Tree, parent: Piece) -> List<Piece> {
  claim is_in_order_of_ends(result)
  claim are_ranked_calls(tree, parent, result)

  children = tree.children_of(parent.span)
  var calls = List<Piece>()
  for at, id in children {
    invariant every i in 0..at {
      if trimmed(tree.spans[children[i]], parent) is some(call) { calls.has(call) }
    }

    invariant every call in calls {
      tree.spans.has(call.span) and trimmed(tree.spans[call.span], parent) == call
    }

    child = tree.spans[id]
    if child.is_job { continue }
    start = max(child.start, parent.start)
    end = min(child.end, parent.end)
    if start < end { calls.push(Piece { span: id, start, end }) }
  }

  // In a tie the first one is blamed, so one that really ended then comes before one that was cut
  // short, and a longer one comes before a shorter.
  calls.sort_by(call => (call.end, tree.spans[call.span].end, call.start, ~call.span))
  calls
}

// Divides a piece between its span and the calls that it waited for, from the latest step to the
// earliest. It was waiting for the call that ended last, and before that for the last one to have
// ended by the time that call began, or slightly after. Any call that ended later ran in parallel.
fn divide(tree: Tree, parent: Piece) -> List<Step> {
  claim covers_backward(result, parent.start, parent.end)
  claim every step in result { is_part_of(tree, parent, step) }
  claim every step in result { follows_rules(tree, parent, step) }

  calls = calls_during(tree, parent)
  var steps = List<Step>(), now: Time = parent.end

  // As the walk passes a call's end, the call moves from `earlier` to the top of `running`. So the
  // one on top overruns `now` least, and no call is looked at again once it's been taken off.
  var earlier = calls[..], running = List<Piece>()
  while parent.start < now {
    // Everything after `now` has been handed out, and the rules go on from there.
    invariant parent.start <= now <= parent.end and covers_backward(steps, now, parent.end)
    invariant every step in steps { is_part_of(tree, parent, step) }
    invariant every tick in parent.start..now {
      awaited_child(tree, parent, parent.end, tick) == awaited_child(tree, parent, now, tick)
    }

    invariant is_walk(tree, parent, earlier, running, now)
    decreases (now, 2 * earlier.size + running.size)

    spec before = running
    if earlier.last() is some(call) and call.end >= now {
      running.push(call)
      earlier = earlier[..earlier.size - 1]
    } else if running.pop() is some(call) {
      if not counts_as_ended(call, now) { continue }
      proof top_is_awaited(tree, parent, earlier, before, now, call)
      steps.push(Step { piece: Piece { ..call, end: now }, is_settled: false })
      now = call.start
    } else {
      start = earlier.last()?.end else parent.start
      proof gap_is_own_time(tree, parent, earlier, now, start)
      steps.push(own_time(parent.span, start, now))
      now = start
    }
  }

  steps
}

// The call had ended by `now`, or overlaps it slightly.
fn counts_as_ended(call: Piece, now: Time) -> Bool {
  call.end - now <= min(max_overlap, call.length() / 4)
}

fn own_time(span: SpanId, start: Time, end: Time) -> Step {
  require start < end

  Step { piece: Piece { span, start, end }, is_settled: true }
}

// Each piece starts where the one before it ends.
spec fn covers(pieces: [Piece], start: Int, end: Int) -> Bool {
  last = pieces.last() else return start == end
  pieces[0].start == start
    and last.end == end
    and every i in 1..pieces.size { pieces[i - 1].end == pieces[i].start }
}

spec fn covers_backward(steps: [Step], start: Int, end: Int) -> Bool {
  last = steps.last() else return start == end
  steps[0].piece.end == end
    and last.piece.start == start
    and every i in 1..steps.size { steps[i - 1].piece.start == steps[i].piece.end }
}

pub spec fn total_length(pieces: [Piece]) -> Int { pieces.sum(piece => piece.end - piece.start) }

proof fn cover_adds_up(pieces: [Piece], start: Int, end: Int) {
  require covers(pieces, start, end)
  claim total_length(pieces) == end - start

  if pieces.last() is some(last) { cover_adds_up(pieces[..pieces.size - 1], start, last.start) }
}

spec fn is_part_of(tree: Tree, parent: Piece, step: Step) -> Bool {
  parent.start <= step.piece.start
    and step.piece.end <= parent.end
    and if step.is_settled {
      step.piece.span == parent.span
        and hides_no_call(tree, step.piece)
        and hides_no_late_call(tree, step.piece)
    } else {
      is_call_of(tree, parent.span, step.piece)
    }
}

spec fn is_called_by(span: Span, parent: SpanId) -> Bool {
  span.parent == parent and not span.is_job
}

spec fn is_call_of(tree: Tree, parent: SpanId, call: Piece) -> Bool {
  span = tree.spans.get(call.span) else return false
  is_called_by(span, parent) and span.start <= call.start and call.end <= span.end
}

spec fn is_inside_ancestors(tree: Tree, piece: Piece) -> Bool {
  tree.spans.has(piece.span) and every generations: Int {
    if ancestor(tree, piece.span, generations) is some(above) {
      above.start <= piece.start and piece.end <= above.end
    }
  }
}

spec fn is_background(tree: Tree, id: SpanId) -> Bool {
  any generations: Int {
    generations > 0
      and ancestor(tree, id, generations - 1) is some(child)
      and ancestor(tree, id, generations) is some(parent)
      and child.start >= parent.end
  }
}

spec fn is_in_job(tree: Tree, id: SpanId) -> Bool {
  any generations: Int {
    ancestor(tree, id, generations) is some(above) and above.is_job and above.parent is not none
  }
}

spec fn hides_no_call(tree: Tree, piece: Piece) -> Bool {
  every _, child in tree.spans {
    if is_called_by(child, piece.span) and child.start < child.end { not ends_in(child.end, piece) }
  }
}

// A call that outlasts the piece does so by over 2 ms, or by over a third of its time inside it.
// This doesn't use blame.stet, so that it can't share a mistake there.
spec fn hides_no_late_call(tree: Tree, piece: Piece) -> Bool {
  every _, child in tree.spans {
    inside = piece.end - max(child.start, piece.start)
    beyond = child.end - piece.end
    if is_called_by(child, piece.span) and beyond > 0 { beyond > 2_000 or 3 * beyond > inside }
  }
}

spec fn ends_in(end: Int, piece: Piece) -> Bool { piece.start < end <= piece.end }

spec fn is_in_order_of_ends(calls: [Piece]) -> Bool {
  every j in 0..calls.size {
    every i in 0..j { calls[i].end <= calls[j].end }
  }
}

proof fn part_is_inside_ancestors(tree: Tree, whole: Piece, part: Piece) {
  require is_inside_ancestors(tree, whole), whole.start <= part.start, part.end <= whole.end
  require part.span == whole.span or is_call_of(tree, whole.span, part)
  claim is_inside_ancestors(tree, part)
}

proof fn call_is_outside_jobs(tree: Tree, parent: SpanId, call: Piece) {
  require not is_in_job(tree, parent), is_call_of(tree, parent, call)
  claim not is_in_job(tree, call.span)
}
