import ./samples { named, sample }
import ./tree { assemble }

// Returns the positions of the traces that are admitted, and how many are skipped.
fn sift(traces: [List<Span>], filter: Filter) -> (List<Int>, Int) {
  var sieve = Sieve(filter), admitted = List<Int>()
  for at, spans in traces {
    if sieve.admit(assemble(spans)) { admitted.push(at) }
  }

  (admitted, sieve.skipped)
}

test "a filter admits one root's requests, and those that may be its are skipped" {
  traces: List<List<Span>> = [
    [sample(1, none, 0, 10, "home")],
    [sample(1, none, 0, 20, "home"), sample(3, 2, 0, 5)],
    [sample(3, 2, 0, 5)],
    [sample(1, none, 0, 40, "search"), sample(2, 1, 0, 5, "home")],
    [sample(1, none, 0, 80, "search"), sample(3, 2, 0, 5)],
  ]
  expect sift(traces, Filter { operation: named("home") }) == ([0], 2)
  expect sift(traces, Filter {}) == ([0, 3], 3)
}

test "a conflicting trace is skipped, even with one root" {
  expect sift([[sample(1, none, 0, 10), sample(2, 1, 0, 5), sample(2, 1, 0, 6)]], Filter {})
    == ([], 1)
}

test "one and the same root has to pass every filter" {
  traces: List<List<Span>> = [[sample(1, none, 0, 50, "home"), sample(2, none, 90, 95, "search")]]
  expect sift(traces, Filter { from: 90, max: 5, operation: named("search") }) == ([], 1)
  expect sift(traces, Filter { from: 90, min: 50 }) == ([], 0)
  expect sift(traces, Filter { from: 90, operation: named("home") }) == ([], 0)
}

test "a root can start at the latest time, unless there's a `to`" {
  latest = Int.max_value()
  traces: List<List<Span>> = [[sample(1, none, latest, latest)]]
  expect sift(traces, Filter { from: latest, max: 0 }) == ([0], 0)
  expect sift(traces, Filter { to: latest }) == ([], 0)
}
