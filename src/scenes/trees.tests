// How spans that come in any order are assembled.
import random
import tasks
import server/scenarios
import /src/main { with_server }
import /src/samples { rooted, Sketch, tangled, with_jobs }
import ./client { ask, send_spans, span_lines }

test "a span that comes before its parent moves into place" with scenarios {
  with_server(() => {
    expect ask("TREE t") == ["ERR unknown_trace"]
    expect ask("SPAN t c b 20 30 db query", "db") == ["OK"]
    expect ask("SPAN t a - 0 100 web GET /cart", "web") == ["OK"]
    expect ask("TREE t")
      == ["OK 3 partial", "0 a - 0 100 web GET /cart", "0 b missing", "1 c b 20 30 db query"]

    expect ask("SPAN t 0B a 10 40 cart load", "cart") == ["OK"]
    expect ask("TREE t") == [
      "OK 3 complete",
      "0 a - 0 100 web GET /cart",
      "1 b a 10 40 cart load",
      "2 c b 20 30 db query",
    ]
  })
}

test "order and repeats don't change what a reader gets" (sketches: List<Sketch>, seed: u64)
    with scenarios {
  with_server(() => {
    var rng = random.new(seed)
    calls = if rng.below(2) == 0 { tangled(sketches) } else { rooted(sketches) }

    // In the second choice, a span may come by SPAN, by JOB or by both.
    spans = each(tangled(sketches), with_jobs(calls + calls, edit rng))
    var shuffled = spans + spans[..spans.size / 2]
    rng.shuffle(edit shuffled)
    send_spans(span_lines("t", spans) + span_lines("u", shuffled))
    expect ask("TREE u\nPATH u") == ask("TREE t\nPATH t")
  })
}

test "services that send at once, and retry, build the same tree" with scenarios {
  with_server(() => {
    spans = ["a - 0 9 web home", "b a 1 8 cart load", "c b 2 7 db query"]
    answers = simulate(only: [], () => {
      tasks.map_index(5, i => ask("SPAN t {spans[i % 3]}", "service-{i}"))
    })

    expect answers.all(answer => answer == ["OK"])
    expect ask("TREE t") == ["OK 3 complete", "0 {spans[0]}", "1 {spans[1]}", "2 {spans[2]}"]
  })
}

test "a cycle with a job in it comes after a missing parent" with scenarios {
  with_server(() => {
    send_spans([
      "SPAN c 1 - 0 100 web home",
      "SPAN c 2 3 10 20 db a",
      "JOB c 3 2 5 30 db b",
      "SPAN c 5 4 40 50 db c",
    ])
    expect ask("TREE c") == [
      "OK 5 partial",
      "0 1 - 0 100 web home",
      "0 4 missing",
      "1 5 4 40 50 db c",
      "0 2 3 10 20 db a",
      "1 3~ 2 5 30 db b",
    ]
    expect ask("PATH c") == ["OK 1 partial total=100", "0 100 100 1 web home"]
    expect ask("SHARES") == ["OK 0 requests=0 skipped=1 total=0"]
  })
}
