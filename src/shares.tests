import ./samples { named, rooted, sample, Sketch }
import ./span { operation_of, Span }
import ./tree { assemble }

fn tally_of(traces: [List<Span>]) -> Tally {
  var tally = Tally()
  for spans in traces { tally.add(assemble(spans)) }
  tally
}

test "an operation's time adds up, and each request counts once" {
  tally = tally_of([
    [sample(1, none, 0, 100, "home"), sample(2, 1, 0, 30, "query"), sample(3, 1, 50, 90, "query")],
    [sample(1, none, 0, 20, "home")],
  ])
  expect tally.largest(9) == [named("query"), named("home")]
  expect tally.shares[named("query")] == Share { time: 70, requests: 1 }
  expect tally.shares[named("home")] == Share { time: 50, requests: 2 }
}

test "equal shares are in order of service, and then of operation" {
  other_service = operation_of("api", "z")
  tally = tally_of([
    [sample(1, none, 0, 5, "b")],
    [sample(1, none, 0, 5, "a")],
    [Span { ..sample(1, none, 0, 5), operation: other_service }],
  ])
  expect tally.largest(9) == [other_service, named("a"), named("b")]
}

test "the shares add up to the requests' durations" (traces: List<List<Sketch>>) {
  tally = tally_of(traces.map(sketches => rooted(sketches)))
  expect tally.total == 10 * traces.size
  expect tally.shares.values().sum(share => share.time) == tally.total
}
