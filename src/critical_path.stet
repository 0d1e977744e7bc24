// Walks backward from a request's finish, to find the chain of spans that determined its length.
import ./refusal { Refusal }
import ./span { SpanId, Time }
import ./tree { Tree }

// A stretch of time that belongs to one span.
pub data Piece { span: SpanId, start: Time, end: Time } where start < end

pub fn Piece.length(self) -> Int { @end - @start }

// A piece is settled once it's known to be the span's own time, and not a descendant's.
data Step { piece: Piece, is_settled: Bool }

// Returns the pieces from the earliest to the latest.
pub fn find(tree: Tree) -> List<Piece> fails Refusal {
  root = tree.root()
  if root.start == root.end { return [] }

  // This is a stack and not a recursion, since senders decide how deep a tree is.
  whole = Piece { span: root.id, start: root.start, end: root.end }
  var pending: List<Step> = [Step { piece: whole, is_settled: false }], path = List<Piece>()
  while pending.pop() is some(step) {
    if step.is_settled {
      path.push(step.piece)
    } else {
      pending.append(divide(step.piece, calls_during(tree, step.piece)))
    }
  }

  path
}

// Returns the part of each child that's inside the parent's piece, in order of their ends. That
// leaves out background work, and so everything below it.
fn calls_during(tree: Tree, parent: Piece) -> List<Piece> {
  var calls = List<Piece>()
  for id in tree.children_of(parent.span) {
    child = tree.spans[id]
    start = max(child.start, parent.start)
    end = min(child.end, parent.end)
    if start < end { calls.push(Piece { span: id, start, end }) }
  }

  // In a tie the last one is blamed, so one that really ended then comes after one that was cut
  // short, and a longer one comes after a shorter.
  calls.sort_by(call => (call.end, -tree.spans[call.span].end, -call.start, call.span))
  calls
}

// Divides a piece between its span and the calls that it waited for, from the latest step to the
// earliest. It was waiting for the call that ended last, and before that for the last one to have
// ended by the time that call began. Any call that ended in between ran in parallel.
fn divide(parent: Piece, calls: [Piece]) -> List<Step> {
  var steps = List<Step>(), now: Time = parent.end
  for call in reverse calls {
    if call.end > now { continue }
    if call.end < now { steps.push(own_time(parent.span, call.end, now)) }
    steps.push(Step { piece: call, is_settled: false })
    now = call.start
  }

  if parent.start < now { steps.push(own_time(parent.span, parent.start, now)) }
  steps
}

fn own_time(span: SpanId, start: Time, end: Time) -> Step {
  require start < end

  Step { piece: Piece { span, start, end }, is_settled: true }
}
