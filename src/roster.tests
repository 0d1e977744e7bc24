import ./samples { named, sample }
import ./tree { assemble }

fn roster_of(durations: [(Name, Int)]) -> Roster {
  var roster = Roster()
  for (trace, duration) in durations { roster.add(trace, assemble([sample(1, none, 0, duration)])) }
  roster
}

test "a tie goes to the trace id that's first, byte for byte" {
  roster = roster_of([("é", 5), ("a", 5), ("9", 5), ("z", 6), ("10", 5), ("B", 5), ("1", 5)])
  expect roster.leaders(6).map(at => roster.entries[at].trace) == ["z", "1", "10", "9", "B", "a"]
}

test "the shortest and the longest requests can be ranked" {
  roster = roster_of([("a", 0), ("c", Int.max_value()), ("b", Int.max_value())])
  expect roster.leaders(20) == [2, 1, 0]
  expect "{roster.total}" == "18446744073709551614"
}

test "the number of slowest requests is rounded up" {
  (size, part, expected) = each(
    (0, 1_000, 0),
    (1, 1, 1),
    (1_000, 1, 1),
    (1_001, 1, 2),
    (1_000, 999, 999),
    (999, 999, 999),
    (100, 70, 7),
  )
  roster = roster_of(List.filled_by(size, i => (Name("{i}"), i)))
  expect roster.slowest(part) == List.filled_by(expected, i => Name("{size - 1 - i}"))
}

test "an operation's pieces add up, and its request is listed once" {
  root = sample(1, none, 0, 100, "home")
  tree = assemble([root, sample(2, 1, 0, 30, "query"), sample(3, 1, 50, 90, "query")])
  (name, time) = each(("query", 70), ("home", 30))
  var roster = Roster()
  roster.add_blamed(named(name), "t", tree)
  expect roster.entries == [Entry { time, trace: "t", root }]
}

test "a request that takes no time blames nothing, not even its root" {
  var roster = Roster()
  roster.add_blamed(named("home"), "t", assemble([sample(1, none, 7, 7, "home")]))
  expect roster.entries.is_empty()
}
