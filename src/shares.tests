import ./samples { rooted, sample, Sketch }
import ./span { Name, Span }
import ./tree { assemble }

fn named(name: Name) -> Operation { Operation { service: "app", name } }

fn tally_of(traces: [List<Span>], only: Operation? = none) -> Tally {
  var tally = Tally(only)
  for spans in traces { tally.add(assemble(spans)) }
  tally
}

test "an operation's time adds up, and each request counts once" {
  tally = tally_of([
    [sample(1, none, 0, 100, "home"), sample(2, 1, 0, 30, "query"), sample(3, 1, 50, 90, "query")],
    [sample(1, none, 0, 20, "home")],
  ])
  expect tally.largest(9) == [named("query"), named("home")]
  expect tally.shares[named("query")] == Share { time: 70, requests: 1 }
  expect tally.shares[named("home")] == Share { time: 50, requests: 2 }
}

test "a filter counts one root's requests, and those that may be its are skipped" {
  traces: List<List<Span>> = [
    [sample(1, none, 0, 10, "home")],
    [sample(1, none, 0, 20, "home"), sample(3, 2, 0, 5)],
    [sample(3, 2, 0, 5)],
    [sample(1, none, 0, 40, "search"), sample(2, 1, 0, 5, "home")],
    [sample(1, none, 0, 80, "search"), sample(3, 2, 0, 5)],
  ]
  home = tally_of(traces, named("home"))
  expect (home.requests, home.skipped, home.total) == (1, 2, 10)
  all = tally_of(traces)
  expect (all.requests, all.skipped, all.total) == (2, 3, 50)
}

test "equal shares are in order of service, and then of operation" {
  other_service = Operation { service: "api", name: "z" }
  tally = tally_of([
    [sample(1, none, 0, 5, "b")],
    [sample(1, none, 0, 5, "a")],
    [Span { ..sample(1, none, 0, 5), operation: other_service }],
  ])
  expect tally.largest(9) == [other_service, named("a"), named("b")]
}

test "a conflicting trace is skipped, even with one root" {
  tally = tally_of([[sample(1, none, 0, 10), sample(2, 1, 0, 5), sample(2, 1, 0, 6)]])
  expect (tally.requests, tally.skipped, tally.total) == (0, 1, 0) and tally.shares.is_empty()
}

test "the shares add up to the requests' durations" (traces: List<List<Sketch>>) {
  tally = tally_of(traces.map(sketches => rooted(sketches)))
  expect tally.total == 10 * traces.size
  expect tally.shares.values().sum(share => share.time) == tally.total
}
