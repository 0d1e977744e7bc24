import ./samples { rooted, sample, Sketch, tangled }
import ./span { Span }
import ./tree { assemble }

// Describes the path of these spans, under a root with the id 1 that runs from 10 to 100.
fn path_under_root(spans: [Span]) -> Text {
  path = find(assemble(spans + [sample(1, none, 10, 100)]))
  path.map(piece => "{piece.span}:{piece.start}-{piece.end}").join(" ")
}

expect path_under_root([]) == "1:10-100"
expect find(assemble([sample(1, none, 5, 5), sample(2, 1, 0, 9)])).is_empty()

test "calls in a row are all blamed, and the gaps go to the caller" {
  expect path_under_root([sample(2, 1, 20, 50), sample(3, 1, 50, 90), sample(4, 3, 60, 90)])
    == "1:10-20 2:20-50 3:50-60 4:60-90 1:90-100"
}

test "of parallel calls, only the last to end is blamed" {
  expect path_under_root([sample(2, 1, 15, 60), sample(3, 1, 20, 90)]) == "1:10-20 3:20-90 1:90-100"
}

test "background work isn't blamed, even while the root is running" {
  background = sample(3, 2, each(30, 31), 95)
  skewed_child = sample(4, 3, 25, 90)
  expect path_under_root([sample(2, 1, 20, 30), background, skewed_child])
    == "1:10-20 2:20-30 1:30-100"
}

test "a child is blamed only for time inside its parent" {
  expect path_under_root([sample(2, 1, 0, 30), sample(3, 1, 80, 500), sample(4, 3, 100, 400)])
    == "2:10-30 1:30-80 3:80-100"
}

test "a call that takes no time doesn't split the path" {
  expect path_under_root([sample(2, 1, 50, 50)]) == "1:10-100"
}

test "a tie goes to the call that really ended, then the longer, then the higher id" {
  expect path_under_root([sample(2, 1, 50, 100), sample(3, 1, 20, 500)]) == "1:10-50 2:50-100"
  expect path_under_root([sample(2, 1, 20, 100), sample(3, 1, 50, 100)]) == "1:10-20 2:20-100"
  expect path_under_root([sample(2, 1, 20, 100), sample(3, 1, 20, 100)]) == "1:10-20 3:20-100"
}

test "a span that doesn't descend from the root isn't blamed" {
  expect path_under_root([sample(3, 2, 20, 90), sample(4, 4, 20, 90)]) == "1:10-100"
}

// A slow model, which says who's blamed for each microsecond of a span from `start` to `end`.
fn blame_by_tick(spans: [Span], id: SpanId, start: Int, end: Int) -> List<SpanId> {
  var blamed = List<SpanId>()
  while blamed.size < end - start {
    now = end - blamed.size
    ending =
      spans.filter(span => span.parent == id and span.start < now and min(span.end, end) == now)
    if ending.min_by(span => (span.end, max(span.start, start), ~span.id)) is some(child) {
      blamed = blame_by_tick(spans, child.id, max(child.start, start), now) + blamed
    } else {
      blamed.insert(0, id)
    }
  }

  blamed
}

fn ticks(path: [Piece]) -> List<SpanId> {
  path.flat_map(piece => List.filled(piece.end - piece.start, piece.span))
}

test "the path agrees with the model" (sketches: List<Sketch>) {
  spans = rooted(sketches)
  expect ticks(find(assemble(spans))) == blame_by_tick(spans, 1, 1, 11)
}

test "the path agrees with the model however spans are linked" (sketches: List<Sketch>) {
  children = tangled(sketches).filter(span => span.parent is not none)
  tree = assemble(children + [sample(1, none, 2, 15)])
  expect ticks(find(tree)) == blame_by_tick(tree.spans.values(), 1, 2, 15)
}
