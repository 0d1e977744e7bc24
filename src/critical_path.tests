import random
import ./samples { job, rooted, sample, Sketch, tangled, with_jobs }
import ./span { Span }
import ./tree { assemble }

// Describes the path of these spans, under a root with the id 1 that runs from 10 to 100.
fn path_under_root(spans: [Span]) -> Text {
  path = find(assemble(spans + [sample(1, none, 10, 100)]))
  path.map(piece => "{piece.span}:{piece.start}-{piece.end}").join(" ")
}

expect path_under_root([]) == "1:10-100"
expect find(assemble([sample(1, none, 5, 5), sample(2, 1, 0, 9)])).is_empty()

test "calls in a row are all blamed, and the gaps go to the caller" {
  expect path_under_root([sample(2, 1, 20, 50), sample(3, 1, 50, 90), sample(4, 3, 60, 90)])
    == "1:10-20 2:20-50 3:50-60 4:60-90 1:90-100"
}

test "of parallel calls, only the last to end is blamed" {
  expect path_under_root([sample(2, 1, 15, 60), sample(3, 1, 20, 90)]) == "1:10-20 3:20-90 1:90-100"
}

test "background work isn't blamed, even while the root is running" {
  background = sample(3, 2, each(30, 31), 95)
  skewed_child = sample(4, 3, 25, 90)
  expect path_under_root([sample(2, 1, 20, 30), background, skewed_child])
    == "1:10-20 2:20-30 1:30-100"
}

test "a child is blamed only for time inside its parent" {
  expect path_under_root([sample(2, 1, 0, 30), sample(3, 1, 80, 500), sample(4, 3, 100, 400)])
    == "2:10-30 1:30-80 3:80-100"
}

test "a call that takes no time doesn't split the path" {
  expect path_under_root([sample(2, 1, 50, 50)]) == "1:10-100"
}

test "a tie goes to the call that really ended, then the longer, then the higher id" {
  expect path_under_root([sample(2, 1, 50, 100), sample(3, 1, 20, 500)]) == "1:10-50 2:50-100"
  expect path_under_root([sample(2, 1, 20, 100), sample(3, 1, 50, 100)]) == "1:10-20 2:20-100"
  expect path_under_root([sample(2, 1, 20, 100), sample(3, 1, 20, 100)]) == "1:10-20 3:20-100"
}

test "a span that doesn't descend from the root isn't blamed" {
  expect path_under_root([sample(3, 2, 20, 90), sample(4, 4, 20, 90)]) == "1:10-100"
}

test "a call is cut if its overlap is at most a quarter of it" {
  expect path_under_root([sample(2, 1, 10, 50), sample(3, 1, 40, 100)]) == "2:10-40 3:40-100"
  expect path_under_root([sample(2, 1, 11, 50), sample(3, 1, 40, 100)]) == "1:10-40 3:40-100"
}

test "of calls that could be cut, a tie goes to the least overrun, then length, then id" {
  next = sample(9, 1, 50, 100)
  expect path_under_root([sample(2, 1, 30, 52), sample(3, 1, 10, 53), next])
    == "1:10-30 2:30-50 9:50-100"
  expect path_under_root([sample(2, 1, 20, 52), sample(3, 1, 30, 52), next])
    == "1:10-20 2:20-50 9:50-100"
  expect path_under_root([sample(2, 1, 20, 52), sample(3, 1, 20, 52), next])
    == "1:10-20 3:20-50 9:50-100"
}

test "a short parallel call doesn't hide a long one that could be cut" {
  expect path_under_root([sample(2, 1, 10, 55), sample(3, 1, 48, 51), sample(4, 1, 50, 100)])
    == "2:10-50 4:50-100"
}

test "a call that loses a tie can be cut at the winner's start" {
  expect path_under_root([sample(2, 1, 10, 55), sample(3, 1, 48, 50), sample(4, 1, 50, 100)])
    == "2:10-48 3:48-50 4:50-100"
}

test "an overlap is measured inside the parent, and inside what's left of one that's cut" {
  expect path_under_root([sample(2, 1, 10, 9_000), sample(3, 1, 90, 100)]) == "2:10-90 3:90-100"

  calls = [sample(2, 1, 10, 60), sample(3, 1, 50, 100), sample(4, 2, 10, 60), sample(5, 2, 42, 50)]
  expect path_under_root(calls) == "4:10-42 5:42-50 3:50-100"
}

test "a job and its calls take no time from its parent or a sibling, whenever it runs" {
  (start, end) = (each(0, 10, 20, 30), each(35, 60, 61, 100, 500))
  expect path_under_root([job(2, 1, start, end), sample(4, 2, start, end), sample(3, 1, 30, 60)])
    == "1:10-30 3:30-60 1:60-100"
}

// A slow model, which says who's blamed for each microsecond of a span from `start` to `end`.
fn blame_by_tick(spans: [Span], id: SpanId, start: Int, end: Int) -> List<SpanId> {
  var blamed = List<SpanId>(), is_at_start_of_call = false
  while blamed.size < end - start {
    now = end - blamed.size
    ending = spans.filter(span => {
      overlap = min(span.end, end) - now
      length = min(span.end, end) - max(span.start, start)
      is_slight = 0 < overlap <= 2_000 and 4 * overlap <= length
      span.parent == id
        and not span.is_job
        and span.start < now
        and (overlap == 0 or (is_at_start_of_call and is_slight))
    })

    is_at_start_of_call = not ending.is_empty()
    if ending.min_by(span => (span.end, max(span.start, start), ~span.id)) is some(child) {
      blamed = blame_by_tick(spans, child.id, max(child.start, start), now) + blamed
    } else {
      blamed.insert(0, id)
    }
  }

  blamed
}

fn ticks(path: [Piece]) -> List<SpanId> {
  path.flat_map(piece => List.filled(piece.end - piece.start, piece.span))
}

test "the path agrees with the model" (sketches: List<Sketch>) {
  spans = rooted(sketches)
  expect ticks(find(assemble(spans))) == blame_by_tick(spans, 1, 1, 11)
}

test "the path agrees with the model however spans are linked" (sketches: List<Sketch>) {
  children = tangled(sketches).filter(span => span.parent is not none)
  tree = assemble(children + [sample(1, none, 2, 15)])
  expect ticks(find(tree)) == blame_by_tick(tree.spans.values(), 1, 2, 15)
}

test "a path is what it would be if no job had run" (sketches: List<Sketch>, seed: u64) {
  var rng = random.new(seed)
  spans = with_jobs(rooted(sketches), edit rng)

  // A parent comes before its children in the list.
  var awaited: List<Span> = [Span { ..spans[0], is_job: false }]
  for span in spans {
    if not span.is_job and awaited.any(other => span.parent == other.id) { awaited.push(span) }
  }

  path = find(assemble(spans))
  expect path == find(assemble(awaited))
  expect ticks(path) == blame_by_tick(spans, 1, 1, 11)
}

// Siblings of up to 14 ms, whose overlaps are often close to each limit.
test "the path of a crowd of calls agrees with the model" (sketches: List<Sketch>) {
  unit = each(1, 500)
  spans = List.filled_by(sketches.size, at => {
    Sketch { id, parent, start, length, is_read } = sketches[at]
    (from, to) = (3 * start * unit, (3 * start + 4 * length) * unit + id % 3)
    sample(u64(at + 2), if is_read and parent == 0 { 2 } else { 1 }, from, to)
  })

  tree = assemble(spans + [sample(1, none, unit, 30 * unit)])
  expect ticks(find(tree)) == blame_by_tick(spans, 1, unit, 30 * unit)
}

type Skew = Int where -1_000 <= it <= 1_000

test "calls in turn stay on the path if clocks are off by 1 ms" (
  auth: Skew,
  cart: Skew,
  pay: Skew,
) {
  path = find(assemble([
    sample(1, none, 1_000, 101_000),
    sample(2, 1, 1_000 + auth, 11_000 + auth),
    sample(3, 1, 11_000 + cart, 41_000 + cart),
    sample(4, 1, 41_000 + pay, 101_000 + pay),
  ]))

  expect path.map(piece => piece.span).filter(id => id != 1) == [2, 3, 4]
}
