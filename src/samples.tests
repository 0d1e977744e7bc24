// Spans for the other modules' tests.
import random
import ./span { Name, Operation, operation_of, Span, SpanId, Time }

pub fn named(name: Name) -> Operation { operation_of("app", name) }

pub fn sample(id: SpanId, parent: SpanId?, start: Time, end: Time, name: Name = "work") -> Span {
  Span { id, parent, start, end, operation: named(name) }
}

pub fn job(id: SpanId, parent: SpanId?, start: Time, end: Time, name: Name = "work") -> Span {
  Span { ..sample(id, parent, start, end, name), is_job: true }
}

// With so few values, generated spans often tie, touch and share an id.
pub type Few = Int where 0 <= it <= 7
pub data Sketch { id: Few, parent: Few, start: Few, length: Few, is_read: Bool }

fn Sketch.name(self) -> Name {
  if @is_read { "read" } else { "write" }
}

// Spans with any links at all: missing parents, cycles, conflicts and any number of roots.
pub fn tangled(sketches: [Sketch]) -> List<Span> {
  sketches.map(sketch => {
    parent = SpanId.of(u64(sketch.parent))
    sample(u64(sketch.id + 1), parent, sketch.start, sketch.start + sketch.length, sketch.name())
  })
}

// A complete tree, whose root is span 1. A child may start before its parent or after its end.
pub fn rooted(sketches: [Sketch]) -> List<Span> {
  var spans: List<Span> = [sample(1, none, 1, 11, "home")]
  for sketch in sketches {
    parent = spans[sketch.parent / 2 % spans.size]
    start = max(parent.start - 1, 0) + sketch.start
    spans.push(sample(u64(spans.size + 1), parent.id, start, start + sketch.length, sketch.name()))
  }

  spans
}

// Makes about a quarter of the spans jobs. A root may be one of them.
pub fn with_jobs(spans: [Span], edit rng: random.Rng) -> List<Span> {
  spans.map(span => Span { ..span, is_job: rng.below(4) == 0 })
}
