import ./samples { sample, Sketch, tangled }
import ./span { Span }
import ./tree { assemble }

fn depths_and_ids(spans: [Span]) -> Text {
  rows(assemble(spans)).map(row => "{row.depth}:{row.id}").join(" ")
}

test "children are in order of their starts, and orphans come last" {
  spans = [
    sample(5, 1, 0, 9),
    sample(3, 2, 6, 9),
    sample(4, 2, 1, 5),
    sample(6, 4, 2, 3),
    sample(2, none, 0, 9),
  ]
  expect depths_and_ids(spans) == "0:2 1:4 2:6 1:3 0:1 1:5"
}

test "roots come first, then missing parents, then cycles, and a tie goes by id" {
  spans = [
    sample(1, 1, 0, 9),
    sample(2, 9, 0, 9),
    sample(3, 8, 0, 9),
    sample(4, none, 5, 9),
    sample(5, none, 2, 9),
    sample(7, 5, 3, 4),
    sample(6, 5, 3, 9),
  ]
  expect depths_and_ids(spans) == "0:5 1:6 1:7 0:4 0:8 1:3 0:9 1:2 0:1"
}

test "a span that hangs from a cycle is listed below it" {
  spans = [sample(1, 3, 5, 9), sample(2, 3, 0, 9), sample(3, 2, 0, 9)]
  expect depths_and_ids(spans) == "0:3 1:2 1:1"
}

test "every span and every parent is listed once" (sketches: List<Sketch>) {
  spans = tangled(sketches)
  tree = assemble(spans)

  // A span that lost to another with its id holds no place for its parent.
  parents = tree.spans.values().filter_map(span => span.parent)
  named = Set.of(spans.map(span => span.id) + parents)
  expect rows(tree).map(row => row.id).sorted() == named.keys().sorted()
}

test "a row is indented under its own parent" (sketches: List<Sketch>) {
  tree = assemble(tangled(sketches))
  var above = List<SpanId>()
  for row in rows(tree) {
    expect row.depth <= above.size
    above.truncate(row.depth)
    parent = tree.spans.get(row.id)?.parent
    if above.is_empty() {
      // Only a cycle can put a span that has a parent at the top.
      expect parent is none or is_own_ancestor(tree, row.id)
    } else {
      expect parent == above.last()
    }

    above.push(row.id)
  }
}

fn is_own_ancestor(tree: Tree, id: SpanId) -> Bool {
  var current: SpanId = id
  for _ in 0..tree.spans.size {
    current = tree.spans.get(current)?.parent else return false
    if current == id { return true }
  }

  false
}
