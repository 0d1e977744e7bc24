import ./samples { named, sample }
import ./tree { assemble }

// Returns the positions of the traces that are admitted, and how many are skipped.
fn sift(traces: [List<Span>], filter: Filter) -> (List<Int>, Int) {
  var sieve = Sieve(filter), admitted = List<Int>()
  for at, spans in traces {
    if sieve.admit(assemble(spans)) { admitted.push(at) }
  }

  (admitted, sieve.skipped)
}

test "a filter admits one root's requests, and those that may be its are skipped" {
  traces: List<List<Span>> = [
    [sample(1, none, 0, 10, "home")],
    [sample(1, none, 0, 20, "home"), sample(3, 2, 0, 5)],
    [sample(3, 2, 0, 5)],
    [sample(1, none, 0, 40, "search"), sample(2, 1, 0, 5, "home")],
    [sample(1, none, 0, 80, "search"), sample(3, 2, 0, 5)],
  ]
  expect sift(traces, Filter { operation: named("home") }) == ([0], 2)
  expect sift(traces, Filter {}) == ([0, 3], 3)
}

test "a conflicting trace is skipped, even with one root" {
  expect sift([[sample(1, none, 0, 10), sample(2, 1, 0, 5), sample(2, 1, 0, 6)]], Filter {})
    == ([], 1)
}
