// Adds up each operation's time on the critical paths of many requests.
import ./critical_path { total_length }
import ./span { Operation }
import ./tree { Tree }

// One request can last as long as an Int can count, so the sums are wider.
pub data Share { time: i128 = 0, requests: Size = 0 }

pub type Tally {
  pub readonly shares: Map<Operation, Share> = Map(),
  pub readonly total: i128 = 0,     // the sum of the counted requests' durations
  pub readonly requests: Size = 0,  // how many were counted
  pub readonly skipped: Size = 0,   // how many weren't, because their trees aren't complete
  only: Operation?,
}
  claim @shares.values().sum(share => share.time) == @total

// With `only`, the tally ignores requests whose root is any other operation.
pub fn Tally.new(take only: Operation?) -> Tally { Tally { only } }

pub fn Tally.add(edit self, tree: Tree) {
  if not @may_cover(tree) { return }

  // A tree with a hole in it would put a missing span's time on its parent.
  if tree.status() is not :complete {
    @skipped += 1
    return
  }

  @count(tree) catch _ { panic("a complete tree has one root") }
}

// A request that has no root yet might turn out to be any operation.
fn Tally.may_cover(self, tree: Tree) -> Bool {
  wanted = @only else return true
  tree.roots().is_empty() or tree.roots().any(id => tree.spans[id].operation == wanted)
}

fn Tally.count(edit self, tree: Tree) {
  claim if succeeds {
    root = tree.spans[tree.roots()[0]]
    @total == old @total + (root.end - root.start) and @requests == old @requests + 1
  }

  duration = tree.root().duration()
  var blamed = Set<Operation>()
  path = critical_path.find(tree)
  for at, piece in path {
    invariant @shares.values().sum(each => each.time) == @total + total_length(path[..at])

    operation = tree.spans[piece.span].operation
    edit share = @shares.get_or_insert(operation, Share {})
    share.time += piece.length()
    if blamed.add(operation) { share.requests += 1 }
  }

  @total += duration
  @requests += 1
}

// Returns at most `count` operations, from the largest share down, and by name in a tie.
pub fn Tally.largest(self, count: Size) -> List<Operation> {
  // Sorting positions saves copying every name.
  var positions = List.filled_by(@shares.size, position => position)
  positions.sort_by(position => {
    operation = @shares.key_at(position)
    (-@shares.value_at(position).time, operation.service[..], operation.name[..])
  })

  positions.first_items(count).map(position => copy @shares.key_at(position))
}
