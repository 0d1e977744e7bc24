// These tests run the real main on a simulated network and clock.
import random
import tasks
import server/scenarios { checkpoint, close, run_command, send_sigterm, wait, write_bytes }
import ./choice { Permille }
import ./report_model { Query, read_trace }
import ./samples { Few, rooted, sample, Sketch, tangled, with_jobs }
import ./span { Span }

// Runs a server that has the default limits, unless `flags` set others.
fn with_server(flags: [Text] = [], scene: fn()) {
  scenarios.run(main, settings: ["--listen", "127.0.0.1:8090"] + flags, scene)
}

// Sends one or more lines on the named connection, which stays open. Returns the lines that arrive
// within a second, each of which has to end in a plain line feed.
fn ask(lines: Str, connection: Str = "reader") -> List<Text> {
  reply = write_bytes(connection, "{lines}\n", 1s).bytes().utf8_lossy()
  expect reply.ends_with("\n") and not reply.has('\r')
  reply.lines().map(line => copy line)
}

// Sends SPAN and JOB lines, and expects an OK for each.
fn send_spans(lines: [Text]) {
  if lines.is_empty() { return }
  expect ask(lines.join("\n"), "service") == List<Text>.filled(lines.size, "OK")
}

fn span_lines(trace_id: Str, spans: [Span]) -> List<Text> {
  spans.map(span => {
    command = if span.is_job { "JOB" } else { "SPAN" }
    parent = span.parent.map(id => id.to_radix(16)) else "-"
    "{command} {trace_id} {span.id.to_radix(16)} {parent} {span.start} {span.end} {span.operation}"
  })
}

// The lines of one request. Its root is the last.
fn checkout(trace_id: Str) -> List<Text> {
  [
    "SPAN {trace_id} e d 50 80 bank authorize",
    "SPAN {trace_id} f d 95 400 mail send receipt",
    "SPAN {trace_id} b a 10 40 cart load",
    "SPAN {trace_id} c a 10 25 users load",
    "SPAN {trace_id} d a 45 90 pay charge",
    "SPAN {trace_id} a - 0 100 web POST /checkout",
  ]
}

test "a span that comes before its parent moves into place" with scenarios {
  with_server(() => {
    expect ask("TREE t") == ["ERR unknown_trace"]
    expect ask("SPAN t c b 20 30 db query", "db") == ["OK"]
    expect ask("SPAN t a - 0 100 web GET /cart", "web") == ["OK"]
    expect ask("TREE t")
      == ["OK 3 partial", "0 a - 0 100 web GET /cart", "0 b missing", "1 c b 20 30 db query"]

    expect ask("SPAN t 0B a 10 40 cart load", "cart") == ["OK"]
    expect ask("TREE t") == [
      "OK 3 complete",
      "0 a - 0 100 web GET /cart",
      "1 b a 10 40 cart load",
      "2 c b 20 30 db query",
    ]
  })
}

test "a reader gets the chain that a request waited for" with scenarios {
  with_server(() => {
    expect ask("PATH t") == ["ERR unknown_trace"]
    send_spans(checkout("t")[..5])
    expect ask("PATH t") == ["ERR no_root"]

    send_spans(checkout("t")[5..])
    expect ask("PATH t") == [
      "OK 7 complete total=100",
      "0 10 10 a web POST /checkout",
      "10 40 30 b cart load",
      "40 45 5 a web POST /checkout",
      "45 50 5 d pay charge",
      "50 80 30 e bank authorize",
      "80 90 10 d pay charge",
      "90 100 10 a web POST /checkout",
    ]

    send_spans(checkout("u").reversed())
    expect ask("PATH u\nTREE u") == ask("PATH t\nTREE t")
  })
}

// Sends these spans as a new trace, and returns its path's pieces.
fn path_of(trace_id: Str, spans: [Text]) -> List<Text> {
  send_spans(spans.map(span => "SPAN {trace_id} {span}"))
  copy ask("PATH {trace_id}")[1..]
}

test "a call stays on the path when the next one slightly overlaps it" with scenarios {
  with_server(() => {
    send_spans([
      "SPAN t 1 - 0 100 web home",
      "SPAN t 2 1 0 51 cart load",
      "SPAN t 3 1 50 100 pay charge",
    ])
    expect ask("PATH t")
      == ["OK 2 complete total=100", "0 50 50 2 cart load", "50 100 50 3 pay charge"]
    expect ask("SHARES")
      == ["OK 2 requests=1 skipped=0 total=100", "50.0% 50 1 cart load", "50.0% 50 1 pay charge"]
    expect ask("TREE t") == [
      "OK 3 complete",
      "0 1 - 0 100 web home",
      "1 2 1 0 51 cart load",
      "1 3 1 50 100 pay charge",
    ]
  })
}

test "a slight overlap is at most a quarter of the call" with scenarios {
  with_server(() => {
    spans: List<Text> = ["1 - 0 100 web home", "2 1 0 40 cart load"]
    expect path_of("t", spans + ["3 1 30 100 pay charge"])
      == ["0 30 30 2 cart load", "30 100 70 3 pay charge"]
    expect path_of("u", spans + ["3 1 29 100 pay charge"])
      == ["0 29 29 1 web home", "29 100 71 3 pay charge"]
  })
}

test "a slight overlap is at most two milliseconds" with scenarios {
  with_server(() => {
    spans: List<Text> = ["1 - 0 100000 web home", "3 1 50000 100000 pay charge"]
    expect path_of("t", spans + ["2 1 0 52000 cart load"])
      == ["0 50000 50000 2 cart load", "50000 100000 50000 3 pay charge"]
    expect path_of("u", spans + ["2 1 0 52001 cart load"])
      == ["0 50000 50000 1 web home", "50000 100000 50000 3 pay charge"]
  })
}

test "a call that really ended comes before one that would be cut" with scenarios {
  with_server(() => {
    spans: List<Text> = ["1 - 0 100 web home", "2 1 0 55 cart load", "3 1 50 100 pay charge"]
    expect path_of("t", spans + ["4 1 10 50 users load"])
      == ["0 10 10 1 web home", "10 50 40 4 users load", "50 100 50 3 pay charge"]
    expect path_of("u", spans + ["4 1 10 49 users load"])
      == ["0 50 50 2 cart load", "50 100 50 3 pay charge"]
  })
}

test "the children of a call that's cut are trimmed to what's left" with scenarios {
  with_server(() => {
    spans: List<Text> = ["1 - 0 100 web home", "2 1 0 60 cart load", "3 1 50 100 pay charge"]
    expect path_of("t", spans + ["4 2 10 52 db query", "5 2 53 59 db commit"])
      == ["0 10 10 2 cart load", "10 50 40 4 db query", "50 100 50 3 pay charge"]
  })
}

test "an overlap is compared with the call's trimmed length" with scenarios {
  with_server(() => {
    expect path_of("t", ["1 - 100 200 web home", "2 1 0 140 cart load", "3 1 125 200 pay charge"])
      == ["100 125 25 1 web home", "125 200 75 3 pay charge"]
  })
}

test "order and repeats don't change what a reader gets" (sketches: List<Sketch>, seed: u64)
    with scenarios {
  with_server(() => {
    var rng = random.new(seed)
    calls = if rng.below(2) == 0 { tangled(sketches) } else { rooted(sketches) }

    // In the second choice, a span may come by SPAN, by JOB or by both.
    spans = each(tangled(sketches), with_jobs(calls + calls, edit rng))
    var shuffled = spans + spans[..spans.size / 2]
    rng.shuffle(edit shuffled)
    send_spans(span_lines("t", spans) + span_lines("u", shuffled))
    expect ask("TREE u\nPATH u") == ask("TREE t\nPATH t")
  })
}

// Returns the words of each line of a listing, apart from its first.
fn columns(reply: [Text]) -> List<List<Text>> {
  reply[1..].map(line => line.words().map(word => copy word))
}

fn number(word: Str) -> Int { word.to_int() else panic("{word} isn't a number") }

test "the paths that a reader gets add up to the shares" (first: List<Sketch>, second: List<Sketch>)
    with scenarios {
  with_server(() => {
    var times = Map<Text, Int>(), requests = Map<Text, Int>()
    for trace_id, spans in [rooted(first), rooted(second)] {
      send_spans(span_lines("{trace_id}", spans))
      var now = spans[0].start, blamed = Set<Text>()
      for words in columns(ask("PATH {trace_id}")) {
        [start, end, length, id, _, name] = words else panic("a piece has six columns")
        expect number(start) == now and number(length) == number(end) - now
        expect spans.any(span => span.id.to_radix(16) == id and span.operation.name == name)
        now = number(end)
        times.get_or_insert(name, 0) += number(length)
        if blamed.add(name) { requests.increment(name) }
      }

      expect now == spans[0].end
    }

    // The two roots last 20 microseconds in all, so each microsecond is 5%.
    lines = times.keys().sorted_by(name => (-times[name], name[..])).map(name => {
      "{times[name] * 5}.0% {times[name]} {requests[name]} app {name}"
    })

    expect ask("SHARES") == ["OK {lines.size} requests=2 skipped=0 total=20"] + lines
  })
}

test "a path says when it can't be trusted" with scenarios {
  with_server(() => {
    send_spans(["SPAN t 1 - 0 9 web home", "SPAN t 3 2 1 8 db query"])
    expect ask("PATH t") == ["OK 1 partial total=9", "0 9 9 1 web home"]
    send_spans(["SPAN t 1 - 0 5 web home"])
    expect ask("PATH t") == ["OK 1 conflicting total=9", "0 9 9 1 web home"]
    send_spans(["SPAN t 2 - 0 9 web home"])
    expect ask("PATH t") == ["ERR many_roots"]
  })
}

test "a reader gets each operation's share of many requests" with scenarios {
  with_server(() => {
    expect ask("SHARES") == ["OK 0 requests=0 skipped=0 total=0"]
    send_spans(checkout("t"))
    send_spans(["SPAN u 1 - 0 50 web GET /cart", "SPAN u 2 1 5 45 cart load"])
    send_spans(checkout("v")[..5])
    expect ask("SHARES") == [
      "OK 5 requests=2 skipped=1 total=150",
      "46.7% 70 2 cart load",
      "20.0% 30 1 bank authorize",
      "16.7% 25 1 web POST /checkout",
      "10.0% 15 1 pay charge",
      "6.7% 10 1 web GET /cart",
    ]

    send_spans(checkout("v")[5..])
    expect ask("SHARES web GET /cart")
      == ["OK 2 requests=1 skipped=0 total=50", "80.0% 40 1 cart load", "20.0% 10 1 web GET /cart"]
  })
}

// Starts a server that has four complete requests. Trace e is partial, and f has no root.
fn with_requests(scenario: fn()) {
  with_server(() => {
    send_spans([
      "SPAN c 1 - 2000 2100 web home",
      "SPAN c 2 1 2000 2051 cart load",
      "SPAN c 3 1 2050 2100 pay charge",
      "SPAN c 4 1 2100 2900 db lock",
    ])
    send_spans([
      "SPAN b 1 - 1000 1500 web home",
      "SPAN b 2 1 1000 1450 cart load",
      "SPAN b 3 2 1020 1420 db lock",
    ])
    send_spans(["SPAN a 1 - 0 100 web home", "SPAN a 2 1 0 60 cart load"])
    send_spans(["SPAN d 1 - 3000 3300 api search", "SPAN d 2 1 3000 3060 cart load"])
    send_spans(["SPAN e 1 - 4000 4900 web home", "SPAN e 3 2 4000 4800 db lock"])
    send_spans(["SPAN f 2 1 0 9 cart load"])
    scenario()
  })
}

test "the shares can be of a window, or of some durations" with scenarios {
  with_requests(() => {
    expect ask("SHARES from=1000 to=3000") == [
      "OK 4 requests=2 skipped=1 total=600",
      "66.7% 400 1 db lock",
      "16.7% 100 2 cart load",
      "8.3% 50 1 pay charge",
      "8.3% 50 1 web home",
    ]

    expect ask("SHARES max=300 min=300")
      == ["OK 2 requests=1 skipped=1 total=300", "80.0% 240 1 api search", "20.0% 60 1 cart load"]
    expect ask("SHARES min=501 web home") == ["OK 0 requests=0 skipped=2 total=0"]
    expect ask("SHARES mni=5") == ["ERR bad_option"]
    expect ask("SHARES from=0 to=0") == ["OK 0 requests=0 skipped=1 total=0"]
  })
}

test "a reader gets the requests, slowest first" with scenarios {
  with_requests(() => {
    expect ask("REQUESTS") == [
      "OK 4 requests=4 skipped=2 total=1000",
      "500 1000 b web home",
      "300 3000 d api search",
      "100 0 a web home",
      "100 2000 c web home",
    ]

    expect ask("REQUESTS limit=1 web home")
      == ["OK 1 requests=3 skipped=2 total=700", "500 1000 b web home"]
  })
}

test "a window leaves out its end, and a range of durations doesn't" with scenarios {
  with_requests(() => {
    expect ask("REQUESTS from=1000 to=3000")
      == ["OK 2 requests=2 skipped=1 total=600", "500 1000 b web home", "100 2000 c web home"]
    expect ask("REQUESTS max=300 min=300")
      == ["OK 1 requests=1 skipped=1 total=300", "300 3000 d api search"]
  })
}

test "the slow tail is rounded up" with scenarios {
  with_requests(() => {
    expect ask("SHARES slowest=25") == [
      "OK 3 requests=1 skipped=2 total=500",
      "80.0% 400 1 db lock",
      "10.0% 50 1 cart load",
      "10.0% 50 1 web home",
    ]

    expect ask("REQUESTS slowest=25.1")
      == ["OK 2 requests=2 skipped=2 total=800", "500 1000 b web home", "300 3000 d api search"]
  })
}

test "the slow tail can be of one root, where a wins the tie with c" with scenarios {
  with_requests(() => {
    expect ask("SHARES slowest=50 web home") == [
      "OK 3 requests=2 skipped=2 total=600",
      "66.7% 400 1 db lock",
      "18.3% 110 2 cart load",
      "15.0% 90 2 web home",
    ]
  })
}

test "a reader gets the requests that waited for an operation" with scenarios {
  with_requests(() => {
    expect ask("BLAMED cart load") == [
      "OK 4 requests=4 skipped=2 total=220",
      "60 100 0 a web home",
      "60 300 3000 d api search",
      "50 500 1000 b web home",
      "50 100 2000 c web home",
    ]

    // Only time on the path counts, so c's lock doesn't.
    expect ask("BLAMED db lock")
      == ["OK 1 requests=1 skipped=2 total=400", "400 500 1000 b web home"]
    expect ask("BLAMED slowest=50 limit=1 cart load")
      == ["OK 1 requests=2 skipped=2 total=110", "60 300 3000 d api search"]
    expect ask("BLAMED slowest=50 pay charge") == ["OK 0 requests=0 skipped=2 total=0"]
  })
}

test "a report follows traces that become complete or conflicting" with scenarios {
  with_requests(() => {
    send_spans(["SPAN e 2 1 4000 4850 cart load"])
    send_spans(["SPAN b 3 2 1020 1421 db lock"])
    expect ask("BLAMED db lock")
      == ["OK 1 requests=1 skipped=2 total=800", "800 900 4000 e web home"]
  })
}

test "a report that's refused leaves the connection open" with scenarios {
  with_requests(() => {
    expect ask("SHARES slowest=0") == ["ERR bad_option"]
    expect ask("SHARES slowest=0.25") == ["ERR bad_option"]
    expect ask("SHARES limit=5") == ["ERR bad_option"]
    expect ask("REQUESTS limit=1001") == ["ERR bad_option"]
    expect ask("REQUESTS min=1 min=1") == ["ERR bad_option"]
    expect ask("REQUESTS from=2 to=1") == ["ERR bad_option"]
    expect ask("REQUESTS mni=5 web home") == ["ERR bad_option"]
    expect ask("BLAMED min=5") == ["ERR bad_arguments"]
    expect ask("REQUESTS min=5 web") == ["ERR bad_arguments"]
  })
}

test "a name can have an =, and a request can take no time" with scenarios {
  with_requests(() => {
    send_spans(["SPAN g 1 - 7 7 k=v GET /?min=1"])
    expect ask("REQUESTS -- k=v GET /?min=1")
      == ["OK 1 requests=1 skipped=1 total=0", "0 7 g k=v GET /?min=1"]
    expect ask("SHARES k=v GET /?min=1") == ["ERR bad_option"]
  })
}

const audited: List<Text> = [
  "SPAN a 1 - 0 100 web checkout",
  "JOB a 2 1 5 500 audit write",
  "SPAN a 3 1 10 90 db query",
]

const audited_early: List<Text> = [
  "SPAN b 1 - 1000 1100 web checkout",
  "SPAN b 4 2 1020 1070 db query",
  "SPAN b 3 1 1010 1060 pay charge",
  "JOB b 2 1 1005 1080 audit write",
]

test "a job that outlasts the other calls doesn't hide them" with scenarios {
  with_server(() => {
    send_spans(audited)
    expect ask("PATH a") == [
      "OK 3 complete total=100",
      "0 10 10 1 web checkout",
      "10 90 80 3 db query",
      "90 100 10 1 web checkout",
    ]

    expect ask("TREE a") == [
      "OK 3 complete",
      "0 1 - 0 100 web checkout",
      "1 2~ 1 5 500 audit write",
      "1 3 1 10 90 db query",
    ]
  })
}

test "a job fills the place that was held for it, and is marked on its own line" with scenarios {
  with_server(() => {
    send_spans(audited_early[..3])
    pieces: List<Text> = [
      "1000 1010 10 1 web checkout",
      "1010 1060 50 3 pay charge",
      "1060 1100 40 1 web checkout",
    ]

    expect ask("PATH b") == ["OK 3 partial total=100"] + pieces

    send_spans(audited_early[3..])
    expect ask("PATH b") == ["OK 3 complete total=100"] + pieces
    expect ask("TREE b") == [
      "OK 4 complete",
      "0 1 - 1000 1100 web checkout",
      "1 2~ 1 1005 1080 audit write",
      "2 4 2 1020 1070 db query",
      "1 3 1 1010 1060 pay charge",
    ]
  })
}

test "a span is blamed until it's sent again by JOB" with scenarios {
  with_server(() => {
    send_spans(audited + audited_early)
    send_spans([
      "SPAN c 1 - 2000 2200 web checkout",
      "SPAN c 2 1 2010 2900 audit write",
      "SPAN c 3 1 2020 2180 pay charge",
    ])
    expect ask("SHARES") == [
      "OK 4 requests=3 skipped=0 total=400",
      "47.5% 190 1 audit write",
      "20.0% 80 1 db query",
      "20.0% 80 3 web checkout",
      "12.5% 50 1 pay charge",
    ]

    expect ask("BLAMED audit write")
      == ["OK 1 requests=1 skipped=0 total=190", "190 200 2000 c web checkout"]

    send_spans(["JOB c 2 1 2010 2900 audit write"])
    expect ask("TREE c") == [
      "OK 3 complete",
      "0 1 - 2000 2200 web checkout",
      "1 2~ 1 2010 2900 audit write",
      "1 3 1 2020 2180 pay charge",
    ]

    expect ask("SHARES") == [
      "OK 3 requests=3 skipped=0 total=400",
      "52.5% 210 2 pay charge",
      "27.5% 110 3 web checkout",
      "20.0% 80 1 db query",
    ]

    expect ask("BLAMED audit write") == ["OK 0 requests=0 skipped=0 total=0"]
  })
}

test "a job that differs from a span conflicts with it, and can lose" with scenarios {
  with_server(() => {
    send_spans([
      "SPAN e 1 - 0 50 api search",
      "SPAN e 2 1 10 90 cache fill",
      "JOB e 2 1 10 80 cache fill",
    ])
    expect ask("PATH e")
      == ["OK 2 conflicting total=50", "0 10 10 1 api search", "10 50 40 2 cache fill"]
  })
}

test "a job deeper down leaves its time to its parent" with scenarios {
  with_server(() => {
    send_spans([
      "SPAN d 1 - 0 50 api search",
      "SPAN d 2 1 10 40 cart load",
      "JOB d 3 2 20 30 cache fill",
    ])
    expect ask("PATH d") == [
      "OK 3 complete total=50",
      "0 10 10 1 api search",
      "10 40 30 2 cart load",
      "40 50 10 1 api search",
    ]
  })
}

test "a job that's a root is a request like any other" with scenarios {
  with_server(() => {
    send_spans([
      "JOB t 1 - 0 50 cron sweep",
      "SPAN t 2 1 10 50 db query",
      "JOB t 3 1 0 9 audit write",
    ])
    expect ask("TREE t")[1] == "0 1~ - 0 50 cron sweep"
    expect ask("PATH t")
      == ["OK 2 complete total=50", "0 10 10 1 cron sweep", "10 50 40 2 db query"]
    expect ask("SHARES")
      == ["OK 2 requests=1 skipped=0 total=50", "80.0% 40 1 db query", "20.0% 10 1 cron sweep"]
  })
}

test "a job that's refused starts no trace" with scenarios {
  with_server(() => {
    expect ask("JOB f 2 1 9 0 cache fill") == ["ERR bad_time"]
    expect ask("JOB f 0 1 0 9 cache fill") == ["ERR bad_id"]
    expect ask("JOB f 2") == ["ERR bad_arguments"]
    expect ask("TREE f") == ["ERR unknown_trace"]
  })
}

// Makes complete requests that often tie, and some traces with any links at all.
fn draw_traces(edit rng: random.Rng) -> List<List<Span>> {
  List.filled_by(12, _ => {
    sketches = List.filled_by(1 + rng.below(4), _ => Sketch {
      id: Few(rng.below(4)),
      parent: Few(rng.below(4)),
      start: Few(rng.below(4)),
      length: Few(rng.below(8)),
      is_read: rng.below(2) == 0,
    })

    if rng.below(3) == 0 { return tangled(sketches) }
    var spans = rooted(sketches)
    start = rng.below(4)
    name = if rng.below(2) == 0 { "home" } else { "read" }
    spans[0] = sample(1, none, start, start + rng.below(8), name)
    spans
  })
}

fn draw_query(edit rng: random.Rng, slowest: Permille) -> Query {
  (from, least) = (rng.below(3), rng.below(5))
  var bounds: List<(Text, Int)> = [("from", from), ("to", from + rng.below(4))]
  bounds.append([("min", least), ("max", least + rng.below(5))])
  bounds.retain(_ => rng.below(3) == 0)
  rng.shuffle(edit bounds)
  tenths: List<Int?> = [none, slowest, 1 + rng.below(1_000)]
  Query { bounds, root: none, tenths: tenths[rng.below(3)] }
}

test "the reports agree with a model, and with PATH" (seed: u64, slowest: Permille) with scenarios {
  with_server(() => {
    var rng = random.new(seed), lines = List<Text>()
    drawn = draw_traces(edit rng)
    for id, spans in drawn {
      sent = if id % 2 == 0 { spans } else { with_jobs(spans, edit rng) }
      lines.append(span_lines("{id}", sent))
    }

    rng.shuffle(edit lines)
    send_spans(lines)

    traces =
      List.filled_by(drawn.size, id => { read_trace("{id}", ask("TREE {id}"), ask("PATH {id}")) })

    for _ in 0..3 {
      query = draw_query(edit rng, slowest)
      limit = 1 + rng.below(10)
      for operation in ["app home", "app read", "app write"] {
        expect ask("BLAMED limit={limit} {query.words()} {operation}")
          == query.blamed(traces, operation, limit)
      }

      for asked in [query, Query { ..query, root: "app read" }] {
        expect ask("SHARES {asked.words()}") == asked.shares(traces)
        expect ask("REQUESTS limit={limit} {asked.words()}") == asked.requests(traces, limit)
      }
    }
  })
}

test "the shortest and the longest requests can be added up" with scenarios {
  with_server(() => {
    send_spans(["SPAN t 1 - 7 7 web home"])
    expect ask("SHARES") == ["OK 0 requests=1 skipped=0 total=0"]

    for trace_id in ["u", "v"] {
      send_spans(["SPAN {trace_id} 1 - 0 {Int.max_value()} web home"])
    }

    total = "18446744073709551614"
    expect ask("SHARES") == ["OK 1 requests=3 skipped=0 total={total}", "100.0% {total} 2 web home"]
  })
}

test "a dropped trace's late root isn't taken for a whole request" with scenarios {
  with_server(["--max-traces", "3"], () => {
    send_spans(checkout("t")[..5])
    for trace_id in ["u", "v", "w"] { send_spans(["SPAN {trace_id} 1 - 0 9 web home"]) }
    expect ask("SPAN t a - 0 100 web POST /checkout", "web") == ["ERR dropped"]
    expect ask("JOB t a - 0 100 web POST /checkout", "web") == ["ERR dropped"]
    expect ask("PATH t") == ["ERR dropped"]
    expect ask("SHARES") == ["OK 1 requests=3 skipped=0 total=27", "100.0% 27 3 web home"]
  })
}

test "--max-spans limits all the traces, and each one" with scenarios {
  with_server(["--max-spans", "7"], () => {
    send_spans(checkout("t"))
    send_spans(checkout("u")[..1])
    expect ask("TREE t")[0] == "OK 6 complete"

    send_spans(checkout("u")[1..2])
    expect ask("TREE t") == ["ERR dropped"]

    send_spans(checkout("u")[2..] + ["SPAN u 1 a 0 1 db query"])
    expect ask("TREE u")[0] == "OK 7 complete"
    expect ask("SPAN u 2 a 1 2 db query", "db") == ["ERR dropped"]
  })
}

test "a limit of zero is a bad option" with scenarios {
  scenarios.run(main, autostart: false, () => {
    flag = each("--max-spans", "--max-traces")
    expect run_command("--listen 127.0.0.1:8090 {flag} 0").exit_code == 2
  })
}

test "services that send at once, and retry, build the same tree" with scenarios {
  with_server(() => {
    spans = ["a - 0 9 web home", "b a 1 8 cart load", "c b 2 7 db query"]
    answers = simulate(only: [], () => {
      tasks.map_index(5, i => ask("SPAN t {spans[i % 3]}", "service-{i}"))
    })

    expect answers.all(answer => answer == ["OK"])
    expect ask("TREE t") == ["OK 3 complete", "0 {spans[0]}", "1 {spans[1]}", "2 {spans[2]}"]
  })
}

test "a bad span doesn't lose the ones behind it" with scenarios {
  with_server(() => {
    expect ask("SPAN t 1 - 9 0 web home\nSPAN t 1 - 0 9 web home", "a") == ["ERR bad_time", "OK"]
    expect ask("SPAN t 2 1 0 9 db {"x".repeat(5_000)}\nSPAN t 2 1 0 9 db query", "a")
      == ["ERR line_too_long", "OK"]
  })
}

test "a first line that isn't a command closes the connection" with scenarios {
  with_server(() => {
    reply = write_bytes("a", "HELO there\nSPAN t 1 - 0 9 web home\n", 1s)
    expect reply.bytes() == "ERR unknown_command\n"
    expect reply.is_closed()
  })
}

test "a blank first line closes the connection too" with scenarios {
  with_server(() => {
    reply = write_bytes("a", "\nSPAN t 1 - 0 9 web home\n", 1s)
    expect reply.bytes() == "ERR unknown_command\n" and reply.is_closed()
    expect ask("TREE t") == ["ERR unknown_trace"]
  })
}

test "a line break in an operation doesn't lose the spans behind it" with scenarios {
  with_server(() => {
    spans = "SPAN q 1 - 0 100 web home\nSPAN q 2 1 0 10 db SELECT *\n FROM t"
    expect ask("{spans}\nSPAN q 3 1 10 100 pay charge", "a")
      == ["OK", "OK", "ERR unknown_command", "OK"]
    path: List<Text> = [
      "OK 2 complete total=100",
      "0 10 10 2 db SELECT *",
      "10 100 90 3 pay charge",
    ]
    expect ask("PATH q", "a") == path

    // A read's OK counts too.
    expect ask("PATH q\n\n\nJOB q 4 1 5 500 audit write", "b")
      == path + ["ERR unknown_command", "ERR unknown_command", "OK"]
    expect ask("TREE q", "b") == [
      "OK 4 complete",
      "0 1 - 0 100 web home",
      "1 2 1 0 10 db SELECT *",
      "1 4~ 1 5 500 audit write",
      "1 3 1 10 100 pay charge",
    ]
  })
}

table Line | words: Str                  | reply: Str {
  span     | "SPAN t 1 - 0 9 web home"   | "OK"
  job      | "JOB u 1 - 0 9 audit write" | "OK"
  tree     | "TREE known"                | "OK 1 complete\n0 1 - 0 9 web home"
  path     | "PATH known"                | "OK 1 complete total=9\n0 9 9 1 web home"
  report   | "SHARES min=10"             | "OK 0 requests=0 skipped=0 total=0"
  bad_span | "SPAN t"                    | "ERR bad_arguments"
  bad_read | "PATH unknown"              | "ERR unknown_trace"
  too_long | "SPAN t 3 1 0 9 db query"   | "ERR line_too_long"
  blank    | ""                          | "ERR unknown_command"
  spaces   | " \t\r"                     | "ERR unknown_command"
  sql      | " FROM t"                   | "ERR unknown_command"
  header   | "Host: x"                   | "ERR unknown_command"
}

test "a connection is only closed for a stray line that comes before any OK" (lines: List<Line>)
    with scenarios {
  with_server(() => {
    send_spans(["SPAN known 1 - 0 9 web home"])
    text = lines.map(line => "{line.words.pad_end(if line is :too_long { 2_000 } else { 0 })}\n")
    got = write_bytes("a", "{text.join("")}SPAN last 1 - 0 9 web home\n", 1s)

    replies = lines.map(line => "{line.reply}\n") + ["OK\n"]
    first_ok = replies.find_where(reply => reply.starts_with("OK")) else panic("the last one is")
    stray = replies[..first_ok].find("ERR unknown_command\n")
    answered = if stray is some(at) { at + 1 } else { replies.size }
    expect got.bytes().utf8_lossy() == replies[..answered].join("")
    expect got.is_closed() == (stray is not none)
    expect ask("TREE last")[0] == if stray is none { "OK 1 complete" } else { "ERR unknown_trace" }
  })
}

test "a web page can't send spans" with scenarios {
  with_server(() => {
    (opening, expected): (Text, Text) = each(
      ("HELLO\n", "ERR unknown_command\n"),
      ("SPAN w\n FROM t\n", "ERR bad_arguments\nERR unknown_command\n"),
      ("POST / HTTP/1.1\nHost: x\n\n", ""),
      ("SHARES /{"x".repeat(255)} HTTP/1.1\r\nHost: x\r\n\r\n", ""),
    )

    reply = write_bytes("a", "{opening}SPAN w 1 - 0 100 web home\n", 1s)
    expect reply.bytes().utf8_lossy() == expected and reply.is_closed()
    expect ask("TREE w") == ["ERR unknown_trace"]
  })
}

test "a line can have 1,024 bytes, and no more" with scenarios {
  with_server(() => {
    expect ask("{"SPAN t 1 - 0 9 web home".pad_end(1_024)}", "a") == ["OK"]
    expect ask("{"SPAN t 2 1 0 9 db query".pad_end(1_025)}", "a") == ["ERR line_too_long"]
    expect ask("TREE t") == ["OK 1 complete", "0 1 - 0 9 web home"]
  })
}

test "a line that comes in two parts has the same limit" with scenarios {
  with_server(() => {
    size = each(1_023, 1_024, 1_025)
    line = "{"SPAN t 2 1 0 9 db query".pad_start(size)}{each("\n", "\r\n")}"
    cut = each(1, size - 3, size, line.size - 1)
    first = write_bytes("a", "SPAN t 1 - 0 9 web home\n{line[..cut]}", 1s)
    second = write_bytes("a", "{line[cut..]}PATH t\n", 1s)
    expect first.bytes().utf8_lossy() + second.bytes().utf8_lossy()
      == if size <= 1_024 {
        "OK\nOK\nOK 1 complete total=9\n0 9 9 2 db query\n"
      } else {
        "OK\nERR line_too_long\nOK 1 complete total=9\n0 9 9 1 web home\n"
      }
  })
}

test "a span counts only once its whole line has come" with scenarios {
  with_server(() => {
    expect write_bytes("slow", "SPAN t 1 - 0 9 web ho", 1s).bytes() == ""
    expect write_bytes("cut-off", "SPAN t 2 1 0 9 db que", 1s).bytes() == ""
    close("cut-off")
    expect write_bytes("slow", "me\r\n", 1s).bytes() == "OK\n"
    expect ask("TREE t") == ["OK 1 complete", "0 1 - 0 9 web home"]
  })
}

test "a connection is closed after ten silent minutes" with scenarios {
  with_server(() => {
    expect ask("SPAN t 1 - 0 9 web home", "a") == ["OK"]
    wait(595s, jumps: 5)
    expect not write_bytes("a", "", 1s).is_closed()
    expect write_bytes("a", "", 10s).is_closed()
  })
}

test "a reader that takes none of its reply for 20 seconds is cut off" with scenarios {
  with_server(() => {
    send_spans(["SPAN t 1 - 0 9 {"s".repeat(256)} {"o".repeat(256)}"])
    pause = each(18s, 23s)
    _ = write_bytes("a", "TREE t\n".repeat(1_000), 0s)
    wait(pause)
    expect write_bytes("a", "", 1s).is_closed() == (pause > 20s)
  })
}

test "a shutdown doesn't wait for an idle client" with scenarios {
  with_server(() => {
    expect ask("SPAN t 1 - 0 9 web home", "a") == ["OK"]
    since = checkpoint()
    send_sigterm()
    expect since.exit_codes() == [0]
    elapsed_ms = checkpoint().at - since.at
    expect elapsed_ms < 1000
  })
}
