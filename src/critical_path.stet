// Walks backward from a request's finish, to find the chain of spans that determined its length.
part proofs/divide, proofs/find, proofs/jobs

import ./blame {
  awaited_child, awaited_descendant, has_ended, is_all_to_blame, is_last_to_end, is_to_blame,
  overlaps_slightly, trimmed, wins_tie,
}
import ./path_rules {
  blame_the_same, covers, hides_no_call, hides_no_late_call, is_called_by, is_fair, is_in_job,
  lacks_only_jobs, may_be_blamed, total_length,
}
import ./refusal { Refusal }
import ./span { Span, SpanId, Time }
import ./tree {
  ancestor, child_descends_from_root, depth_is_limited, descends_from_root, Distance, Tree,
}

// Services' clocks never quite agree, so calls that ran in turn may seem to overlap by this much.
const max_overlap = 2_000

// A stretch of time that belongs to one span.
pub data Piece { span: SpanId, start: Time, end: Time } where start < end

pub fn Piece.length(self) -> Int { @end - @start }

// A piece is settled once it's known to be the span's own time, and not a descendant's.
data Step { piece: Piece, is_settled: Bool }

// Returns the pieces from the earliest to the latest.
pub fn find(tree: Tree) -> List<Piece> fails Refusal {
  claim succeeds == (tree.roots().size == 1)
  claim terminates  // That holds even if senders link their spans in a cycle.

  // The pieces add up to exactly the root's duration, with no gap and no overlap.
  claim if succeeds {
    top = tree.spans[tree.roots()[0]]
    covers(result, top.start, top.end) and total_length(result) == top.end - top.start
  }

  // Each microsecond goes to the span that blame.stet names, and no piece breaks a rule in
  // path_rules.stet.
  claim if succeeds {
    every piece in result {
      is_all_to_blame(tree, tree.spans[tree.roots()[0]], piece) and is_fair(tree, piece)
    }
  }

  // The pieces have to cover the root, so it makes no difference if that's a job.
  root = tree.root()
  if root.start == root.end { return [] }

  // This is a stack and not a recursion, since senders decide how deep a tree is.
  whole = Piece { span: root.id, start: root.start, end: root.end }
  proof whole_is_sound(tree, root, whole)
  var pending: List<Step> = [Step { piece: whole, is_settled: false }], path = List<Piece>()
  spec var descents = 0  // how far down the walk has gone since it last settled a piece
  while pending.pop() is some(step) {
    invariant covers_root(root, path, pending)
    invariant every piece in path { is_sound(tree, root, Step { piece, is_settled: true }) }
    invariant every later in pending { is_sound(tree, root, later) }
    invariant has_descended(tree, pending, descents)
    decreases (root.end - (path.last()?.end else root.start), tree.spans.size - descents)

    if step.is_settled {
      path.push(step.piece)
      spec descents = 0
    } else {
      steps = divide(tree, step.piece)
      proof parts_are_sound(tree, root, step, steps)
      proof depth_is_limited(tree, step.piece.span, descents)
      spec descents += 1
      pending.append(steps)
    }
  }

  proof cover_adds_up(path, root.start, root.end)

  path
}

// Returns the part of each child that's inside the parent's piece, in order of their ends. That
// leaves out jobs and background work, and so everything below them.
fn calls_during(tree: Tree, parent: Piece) -> List<Piece> {
  claim is_in_order_of_ends(result)
  claim are_ranked_calls(tree, parent, result)

  children = tree.children_of(parent.span)
  var calls = List<Piece>()
  for at, id in children {
    invariant every i in 0..at {
      if trimmed(tree.spans[children[i]], parent) is some(call) { calls.has(call) }
    }

    invariant every call in calls { is_trimmed_child(tree, parent, call) }

    child = tree.spans[id]
    if child.is_job { continue }
    start = max(child.start, parent.start)
    end = min(child.end, parent.end)
    if start < end { calls.push(Piece { span: id, start, end }) }
  }

  // In a tie the first one is blamed, so one that really ended then comes before one that was cut
  // short, and a longer one comes before a shorter.
  calls.sort_by(call => (call.end, tree.spans[call.span].end, call.start, ~call.span))
  calls
}

// Divides a piece between its span and the calls that it waited for, from the latest step to the
// earliest. It was waiting for the call that ended last, and before that for the last one to have
// ended by the time that call began, or slightly after. Any call that ended later ran in parallel.
fn divide(tree: Tree, parent: Piece) -> List<Step> {
  claim covers_backward(result, parent.start, parent.end)
  claim every step in result { is_part_of(tree, parent, step) }
  claim every step in result { follows_rules(tree, parent, step) }

  calls = calls_during(tree, parent)
  var steps = List<Step>(), now: Time = parent.end

  // As the walk passes a call's end, the call moves from `earlier` to the top of `running`. So the
  // one on top overruns `now` least, and no call is looked at again once it's been taken off.
  var earlier = calls[..], running = List<Piece>()
  while parent.start < now {
    // Everything after `now` has been handed out, and the rules go on from there.
    invariant parent.start <= now <= parent.end and covers_backward(steps, now, parent.end)
    invariant every step in steps { is_part_of(tree, parent, step) }
    invariant every tick in parent.start..now {
      awaited_child(tree, parent, parent.end, tick) == awaited_child(tree, parent, now, tick)
    }

    invariant is_walk(tree, parent, earlier, running, now)
    decreases (now, 2 * earlier.size + running.size)

    spec before = running
    if earlier.last() is some(call) and call.end >= now {
      running.push(call)
      earlier = earlier[..earlier.size - 1]
    } else if running.pop() is some(call) {
      if not counts_as_ended(call, now) { continue }
      proof top_is_awaited(tree, parent, earlier, before, now, call)
      steps.push(Step { piece: Piece { ..call, end: now }, is_settled: false })
      now = call.start
    } else {
      start = earlier.last()?.end else parent.start
      proof gap_is_own_time(tree, parent, earlier, now, start)
      steps.push(own_time(parent.span, start, now))
      now = start
    }
  }

  steps
}

// The call had ended by `now`, or overlaps it slightly.
fn counts_as_ended(call: Piece, now: Time) -> Bool {
  call.end - now <= min(max_overlap, call.length() / 4)
}

fn own_time(span: SpanId, start: Time, end: Time) -> Step {
  require start < end

  Step { piece: Piece { span, start, end }, is_settled: true }
}

// Each microsecond goes to the span that would have had it if some of the jobs had never run.
pub proof fn jobs_change_no_time(tree: Tree, without: Tree) {
  require lacks_only_jobs(tree, without)
  claim if find(tree) returns path and find(without) returns other_path {
    blame_the_same(path, other_path)
  }

  if find(tree) returns path and find(without) returns other_path {
    root = without.spans[without.roots()[0]]
    prove tree.spans[tree.roots()[0]] == root
    same_spans_are_to_blame(tree, without, root, path, other_path)
  }
}
