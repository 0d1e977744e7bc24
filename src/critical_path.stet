// Walks backward from a request's finish, to find the chain of spans that determined its length.
import ./refusal { Refusal }
import ./span { SpanId, Time }
import ./tree { Tree }

// A stretch of time that belongs to one span.
pub data Piece { span: SpanId, start: Time, end: Time } where start < end

pub fn Piece.length(self) -> Int { @end - @start }

// A piece is settled once it's known to be the span's own time, and not a descendant's.
data Step { piece: Piece, is_settled: Bool }

// Returns the pieces from the earliest to the latest.
pub fn find(tree: Tree) -> List<Piece> fails Refusal {
  claim succeeds == (tree.roots().size == 1)

  // The pieces add up to exactly the root's duration, with no gap and no overlap.
  claim if succeeds {
    top = tree.spans[tree.roots()[0]]
    covers(result, top.start, top.end) and total_length(result) == top.end - top.start
  }

  root = tree.root()
  if root.start == root.end { return [] }

  // This is a stack and not a recursion, since senders decide how deep a tree is.
  whole = Piece { span: root.id, start: root.start, end: root.end }
  var pending: List<Step> = [Step { piece: whole, is_settled: false }], path = List<Piece>()
  while pending.pop() is some(step) {
    invariant covers(path, root.start, path.last()?.end else root.start)
    invariant covers_backward(pending, path.last()?.end else root.start, root.end)

    if step.is_settled {
      path.push(step.piece)
    } else {
      pending.append(divide(step.piece, calls_during(tree, step.piece)))
    }
  }

  proof cover_adds_up(path, root.start, root.end)
  path
}

// Returns the part of each child that's inside the parent's piece, in order of their ends. That
// leaves out background work, and so everything below it.
fn calls_during(tree: Tree, parent: Piece) -> List<Piece> {
  claim every call in result { parent.start <= call.start and call.end <= parent.end }

  var calls = List<Piece>()
  for id in tree.children_of(parent.span) {
    child = tree.spans[id]
    start = max(child.start, parent.start)
    end = min(child.end, parent.end)
    if start < end { calls.push(Piece { span: id, start, end }) }
  }

  // In a tie the last one is blamed, so one that really ended then comes after one that was cut
  // short, and a longer one comes after a shorter.
  calls.sort_by(call => (call.end, -tree.spans[call.span].end, -call.start, call.span))
  calls
}

// Divides a piece between its span and the calls that it waited for, from the latest step to the
// earliest. It was waiting for the call that ended last, and before that for the last one to have
// ended by the time that call began. Any call that ended in between ran in parallel.
fn divide(parent: Piece, calls: [Piece]) -> List<Step> {
  proved require every call in calls { parent.start <= call.start }
  claim covers_backward(result, parent.start, parent.end)

  var steps = List<Step>(), now: Time = parent.end
  for call in reverse calls {
    invariant parent.start <= now and covers_backward(steps, now, parent.end)

    if call.end > now { continue }
    if call.end < now { steps.push(own_time(parent.span, call.end, now)) }
    steps.push(Step { piece: call, is_settled: false })
    now = call.start
  }

  if parent.start < now { steps.push(own_time(parent.span, parent.start, now)) }
  steps
}

fn own_time(span: SpanId, start: Time, end: Time) -> Step {
  require start < end

  Step { piece: Piece { span, start, end }, is_settled: true }
}

// Each piece starts where the one before it ends.
spec fn covers(pieces: [Piece], start: Int, end: Int) -> Bool {
  last = pieces.last() else return start == end
  pieces[0].start == start
    and last.end == end
    and every i in 1..pieces.size { pieces[i - 1].end == pieces[i].start }
}

spec fn covers_backward(steps: [Step], start: Int, end: Int) -> Bool {
  last = steps.last() else return start == end
  steps[0].piece.end == end
    and last.piece.start == start
    and every i in 1..steps.size { steps[i - 1].piece.start == steps[i].piece.end }
}

pub spec fn total_length(pieces: [Piece]) -> Int { pieces.sum(piece => piece.end - piece.start) }

proof fn cover_adds_up(pieces: [Piece], start: Int, end: Int) {
  require covers(pieces, start, end)
  claim total_length(pieces) == end - start

  if pieces.last() is some(last) { cover_adds_up(pieces[..pieces.size - 1], start, last.start) }
}
