// Ranks requests by a time that each one has.
import ./choice { Permille }
import ./critical_path { Piece }
import ./refusal { Refusal }
import ./shares { time_of }
import ./span { Name, Operation, Span }
import ./tree { Tree }

pub data Entry { time: Int, trace: Name, root: Span }

pub type Roster {
  pub readonly entries: List<Entry> = [],  // in the order that they were added
  pub readonly total: i128 = 0,
}
  claim @entries.sum(entry => entry.time) == @total

pub fn Roster.new() -> Roster {
  claim result.entries.is_empty()

  Roster {}
}

// The request's time is its duration.
pub fn Roster.add(edit self, trace: Name, tree: Tree) fails Refusal {
  claim succeeds == (tree.roots().size == 1)
  claim if succeeds {
    top = tree.spans[tree.roots()[0]]
    adds_entry(old @entries, @entries, top.end - top.start, trace, top)
  }

  root = tree.root()
  @push(Entry { time: root.duration(), trace, root })
}

// The request's time is the operation's on its path, and it's left out if there's none.
pub fn Roster.add_blamed(edit self, operation: Operation, trace: Name, tree: Tree) fails Refusal {
  claim succeeds == (tree.roots().size == 1)
  claim if succeeds and critical_path.find(tree) returns path {
    if path.any(piece => tree.spans.get(piece.span)?.operation == operation) {
      top = tree.spans[tree.roots()[0]]
      adds_entry(old @entries, @entries, time_of(operation, tree, path), trace, top)
    } else {
      @entries == old @entries
    }
  }

  time = time_on_path(operation, tree, critical_path.find(tree))
  if time > 0 { @push(Entry { time, trace, root: tree.root() }) }
}

fn time_on_path(operation: Operation, tree: Tree, path: [Piece]) -> Int {
  claim result == time_of(operation, tree, path)
  claim (result > 0) == path.any(piece => tree.spans.get(piece.span)?.operation == operation)

  var time = 0
  for piece in path {
    if tree.spans[piece.span].operation == operation { time += piece.length() }
  }

  time
}

fn Roster.push(edit self, take entry: Entry) {
  @total += entry.time
  @entries.push(entry)
}

// Returns the positions of at most `count` entries, from the most time down.
pub fn Roster.leaders(self, count: Size) -> List<Size> {
  claim result.size == min(count, @entries.size) and result.all_distinct(at => at)
  claim every at in result { at < @entries.size }
  claim every j in 0..result.size {
    every i in 0..j { may_precede(@entries[result[i]], @entries[result[j]]) }
  }

  // No request is left out for one that should come after it.
  claim every other in 0..@entries.size {
    result.has(other) or every at in result { may_precede(@entries[at], @entries[other]) }
  }

  var positions: List<Size> = List.filled_by(@entries.size, at => at)
  positions.sort_by(at => (-@entries[at].time, @entries[at].trace[..]))
  positions.truncate(count)
  positions
}

// Returns the ids of that part of the requests which has the most time.
pub fn Roster.slowest(self, part: Permille) -> List<Name> {
  // The number is rounded up.
  claim (result.size - 1) * 1_000 < @entries.size * part <= result.size * 1_000

  // No request is left out for a faster one, or for one that loses a tie with it.
  claim every trace in result {
    any chosen in @entries {
      chosen.trace == trace
        and every other in @entries { result.has(other.trace) or may_precede(chosen, other) }
    }
  }

  claim if @entries.all_distinct(entry => entry.trace) { result.all_distinct(trace => trace) }

  @leaders((@entries.size * part).ceil_div(1_000)).map(at => @entries[at].trace)
}

// The most time comes first, and a tie goes to the trace id that's first.
spec fn may_precede(first: Entry, second: Entry) -> Bool {
  first.time > second.time or (first.time == second.time and first.trace <= second.trace)
}

spec fn adds_entry(before: [Entry], after: [Entry], time: Int, trace: Name, root: Span) -> Bool {
  after.last() is some(entry)
    and after == before + [entry]
    and entry.time == time
    and entry.trace == trace
    and entry.root == root
}
