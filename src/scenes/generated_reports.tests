// Whether the reports on generated requests agree with PATH, and with a slow model.
import random
import server/scenarios
import /src/choice { Permille }
import /src/main { with_server }
import /src/report_model { Query, read_trace }
import /src/samples { Few, rooted, sample, Sketch, tangled, with_jobs }
import /src/span { Span }
import ./client { ask, send_spans, span_lines }

// Returns the words of each line of a listing, apart from its first.
fn columns(reply: [Text]) -> List<List<Text>> {
  reply[1..].map(line => line.words().map(word => copy word))
}

fn number(word: Str) -> Int { word.to_int() else panic("{word} isn't a number") }

// Makes complete requests that often tie, and some traces with any links at all.
fn draw_traces(edit rng: random.Rng) -> List<List<Span>> {
  List.filled_by(12, _ => {
    sketches = List.filled_by(1 + rng.below(4), _ => Sketch {
      id: Few(rng.below(4)),
      parent: Few(rng.below(4)),
      start: Few(rng.below(4)),
      length: Few(rng.below(8)),
      is_read: rng.below(2) == 0,
    })

    if rng.below(3) == 0 { return tangled(sketches) }
    var spans = rooted(sketches)
    start = rng.below(4)
    name = if rng.below(2) == 0 { "home" } else { "read" }
    spans[0] = sample(1, none, start, start + rng.below(8), name)
    spans
  })
}

fn draw_query(edit rng: random.Rng, slowest: Permille) -> Query {
  (from, least) = (rng.below(3), rng.below(5))
  var bounds: List<(Text, Int)> = [("from", from), ("to", from + rng.below(4))]
  bounds.append([("min", least), ("max", least + rng.below(5))])
  bounds.retain(_ => rng.below(3) == 0)
  rng.shuffle(edit bounds)
  tenths: List<Int?> = [none, slowest, 1 + rng.below(1_000)]
  Query { bounds, root: none, tenths: tenths[rng.below(3)] }
}

test "the paths that a reader gets add up to the shares" (first: List<Sketch>, second: List<Sketch>)
    with scenarios {
  with_server(() => {
    var times = Map<Text, Int>(), requests = Map<Text, Int>()
    for trace_id, spans in [rooted(first), rooted(second)] {
      send_spans(span_lines("{trace_id}", spans))
      var now = spans[0].start, blamed = Set<Text>()
      for words in columns(ask("PATH {trace_id}")) {
        [start, end, length, id, _, name] = words else panic("a piece has six columns")
        expect number(start) == now and number(length) == number(end) - now
        expect spans.any(span => span.id.to_radix(16) == id and span.operation.name == name)
        now = number(end)
        times.get_or_insert(name, 0) += number(length)
        if blamed.add(name) { requests.increment(name) }
      }

      expect now == spans[0].end
    }

    // The two roots last 20 microseconds in all, so each microsecond is 5%.
    lines = times.keys().sorted_by(name => (-times[name], name[..])).map(name => {
      "{times[name] * 5}.0% {times[name]} {requests[name]} app {name}"
    })

    expect ask("SHARES") == ["OK {lines.size} requests=2 skipped=0 total=20"] + lines
  })
}

test "the reports agree with a model, and with PATH" (seed: u64, slowest: Permille) with scenarios {
  with_server(() => {
    var rng = random.new(seed), lines = List<Text>()
    drawn = draw_traces(edit rng)
    for id, spans in drawn {
      sent = if id % 2 == 0 { spans } else { with_jobs(spans, edit rng) }
      lines.append(span_lines("{id}", sent))
    }

    rng.shuffle(edit lines)
    send_spans(lines)

    traces =
      List.filled_by(drawn.size, id => { read_trace("{id}", ask("TREE {id}"), ask("PATH {id}")) })

    for _ in 0..3 {
      query = draw_query(edit rng, slowest)
      limit = 1 + rng.below(10)
      for operation in ["app home", "app read", "app write"] {
        expect ask("BLAMED limit={limit} {query.words()} {operation}")
          == query.blamed(traces, operation, limit)
      }

      for asked in [query, Query { ..query, root: "app read" }] {
        expect ask("SHARES {asked.words()}") == asked.shares(traces)
        expect ask("REQUESTS limit={limit} {asked.words()}") == asked.requests(traces, limit)
      }
    }
  })
}
