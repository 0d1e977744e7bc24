import ./samples { sample, Sketch, tangled }
import ./span { Span }
import ./tree { assemble }

fn depths_and_ids(spans: [Span]) -> Text {
  rows(assemble(spans)).map(row => "{row.depth}:{row.id}").join(" ")
}

test "children are in order of their starts, and orphans come last" {
  spans = [
    sample(5, 1, 0, 9),
    sample(3, 2, 6, 9),
    sample(4, 2, 1, 5),
    sample(6, 4, 2, 3),
    sample(2, none, 0, 9),
  ]
  expect depths_and_ids(spans) == "0:2 1:4 2:6 1:3 0:1 1:5"
}

test "a span that hangs from a cycle is listed below it" {
  spans = [sample(1, 3, 5, 9), sample(2, 3, 0, 9), sample(3, 2, 0, 9)]
  expect depths_and_ids(spans) == "0:3 1:2 1:1"
}

test "every span and every parent is listed once" (sketches: List<Sketch>) {
  spans = tangled(sketches)
  tree = assemble(spans)

  // A span that lost to another with its id holds no place for its parent.
  parents = tree.spans.values().filter_map(span => span.parent)
  named = Set.of(spans.map(span => span.id) + parents)
  expect rows(tree).map(row => row.id).sorted() == named.keys().sorted()
}
