// Adds up each operation's time on the critical paths of many requests.
import ./critical_path { Piece }
import ./path_rules { total_length }
import ./refusal { Refusal }
import ./span { Operation }
import ./tree { Tree }

// One request can last as long as an Int can count, so the sums are wider.
pub data Share { time: i128 = 0, requests: Size = 0 }

pub type Tally {
  pub readonly shares: Map<Operation, Share> = Map(),
  pub readonly total: i128 = 0,     // the sum of the counted requests' durations
  pub readonly requests: Size = 0,  // how many were counted
}
  claim @shares.values().sum(share => share.time) == @total

pub fn Tally.new() -> Tally {
  claim result.shares.is_empty() and result.total == 0 and result.requests == 0

  Tally {}
}

pub fn Tally.add(edit self, tree: Tree) fails Refusal {
  claim succeeds == (tree.roots().size == 1)
  claim if succeeds {
    root = tree.spans[tree.roots()[0]]
    @total == old @total + (root.end - root.start) and @requests == old @requests + 1
  }

  // Each piece's time goes to its own span's operation.
  claim if succeeds and critical_path.find(tree) returns path {
    adds_path(old @shares, @shares, tree, path)
  }

  claim terminates

  duration = tree.root().duration()
  spec before = @shares
  var blamed = Set<Operation>()
  path = critical_path.find(tree)
  for at, piece in path {
    invariant @shares.values().sum(each => each.time) == @total + total_length(path[..at])
    invariant adds_path(before, @shares, tree, path[..at])
    invariant every operation: Operation {
      blamed.has(operation) == (time_of(operation, tree, path[..at]) > 0)
    }

    operation = tree.spans[piece.span].operation
    edit share = @shares.get_or_insert(operation, Share {})
    share.time += piece.length()
    if blamed.add(operation) { share.requests += 1 }
  }

  @total += duration
  @requests += 1
}

// Returns at most `count` operations, from the largest share down, and by name in a tie.
pub fn Tally.largest(self, count: Size) -> List<Operation> {
  claim result.size == min(count, @shares.size) and result.all_distinct(operation => operation)
  claim every operation in result { @shares.has(operation) }
  claim every j in 0..result.size {
    every i in 0..j { @shares[result[i]].time >= @shares[result[j]].time }
  }

  // No operation is left out for a smaller one.
  claim every operation, share in @shares {
    result.has(operation) or every listed in result { @shares[listed].time >= share.time }
  }

  // A position finds its share without a lookup, and takes less memory than a copy of the entry.
  var positions = List.filled_by(@shares.size, position => position)
  positions.sort_by(position => {
    operation = @shares.key_at(position)
    (-@shares.value_at(position).time, operation.service[..], operation.name[..])
  })

  prove positions.size == @shares.size and positions.all_distinct(position => position)
  prove every position in positions { 0 <= position < @shares.size }
  prove every position in 0..@shares.size { positions.has(position) }
  prove every j in 0..positions.size {
    every i in 0..j {
      @shares.value_at(positions[i]).time >= @shares.value_at(positions[j]).time
    }
  }

  var operations = List<Operation>()
  for at, position in positions.first_items(count) {
    invariant operations.size == at
    invariant every i in 0..at { operations[i] == @shares.key_at(positions[i]) }

    operations.push(@shares.key_at(position))
  }

  operations
}

// Each operation gains its time on the path, and one request if it has any.
spec fn adds_path(
  before: Map<Operation, Share>,
  after: Map<Operation, Share>,
  tree: Tree,
  path: [Piece],
) -> Bool {
  every operation: Operation {
    time = time_of(operation, tree, path)
    earlier = before.get(operation) else Share {}
    if time == 0 {
      after.get(operation) == before.get(operation)
    } else {
      after.get(operation) is some(share)
        and share.time == earlier.time + time
        and share.requests == earlier.requests + 1
    }
  }
}

pub spec fn time_of(operation: Operation, tree: Tree, path: [Piece]) -> Int {
  claim result >= 0

  path.sum(piece => if tree.spans.get(piece.span)?.operation == operation {
    piece.end - piece.start
  } else {
    0
  })
}
