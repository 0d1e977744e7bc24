// These tests run the real main on a simulated network and clock.
import random
import tasks
import server/scenarios { checkpoint, close, run_command, send_sigterm, wait, write_bytes }
import ./choice { Permille }
import ./report_model { Query, read_trace }
import ./samples { Few, rooted, sample, Sketch, tangled, with_jobs }
import ./span { Span }

fn with_server(scenario: fn()) {
  scenarios.run(main, settings: ["--listen", "127.0.0.1:8090", "--max-traces", "3"], scenario)
}

// Sends text on the named connection, which stays open, and returns what arrives within a second.
fn send(connection: Str, text: Str) -> Text {
  write_bytes(connection, text, 1s).bytes().utf8_lossy()
}

test "a span that comes before its parent moves into place" with scenarios {
  with_server(() => {
    expect send("reader", "TREE t\n") == "ERR unknown_trace\n"
    expect send("db", "SPAN t c b 20 30 db query\n") == "OK\n"
    expect send("web", "SPAN t a - 0 100 web GET /cart\n") == "OK\n"
    expect send("reader", "TREE t\n").lines()
      == ["OK 3 partial", "0 a - 0 100 web GET /cart", "0 b missing", "1 c b 20 30 db query"]

    expect send("cart", "SPAN t 0B a 10 40 cart load\n") == "OK\n"
    expect send("reader", "TREE t\n").lines() == [
      "OK 3 complete",
      "0 a - 0 100 web GET /cart",
      "1 b a 10 40 cart load",
      "2 c b 20 30 db query",
    ]
  })
}

// The spans of one request, without their trace's id.
const checkout: List<Text> = [
  "e d 50 80 bank authorize",
  "f d 95 400 mail send receipt",
  "b a 10 40 cart load",
  "c a 10 25 users load",
  "d a 45 90 pay charge",
  "a - 0 100 web POST /checkout",
]

fn report(trace_id: Str, spans: [Text]) {
  lines = spans.map(span => "SPAN {trace_id} {span}\n")
  expect send("service", lines.join("")) == "OK\n".repeat(spans.size)
}

test "a reader gets the chain that a request waited for" with scenarios {
  with_server(() => {
    expect send("reader", "PATH t\n") == "ERR unknown_trace\n"
    report("t", checkout[..5])
    expect send("reader", "PATH t\n") == "ERR no_root\n"

    report("t", checkout[5..])
    expect send("reader", "PATH t\n").lines() == [
      "OK 7 complete total=100",
      "0 10 10 a web POST /checkout",
      "10 40 30 b cart load",
      "40 45 5 a web POST /checkout",
      "45 50 5 d pay charge",
      "50 80 30 e bank authorize",
      "80 90 10 d pay charge",
      "90 100 10 a web POST /checkout",
    ]

    report("u", checkout.reversed())
    expect send("reader", "PATH u\nTREE u\n") == send("reader", "PATH t\nTREE t\n")
  })
}

// Reports a new trace, and returns its path's pieces.
fn path_of(trace_id: Str, spans: [Text]) -> List<Text> {
  report(trace_id, spans)
  send("reader", "PATH {trace_id}\n").lines()[1..].map(line => copy line)
}

test "a call stays on the path when the next one slightly overlaps it" with scenarios {
  with_server(() => {
    report("t", ["1 - 0 100 web home", "2 1 0 51 cart load", "3 1 50 100 pay charge"])
    expect send("reader", "PATH t\n").lines()
      == ["OK 2 complete total=100", "0 50 50 2 cart load", "50 100 50 3 pay charge"]
    expect send("reader", "SHARES\n").lines()
      == ["OK 2 requests=1 skipped=0 total=100", "50.0% 50 1 cart load", "50.0% 50 1 pay charge"]
    expect send("reader", "TREE t\n").lines() == [
      "OK 3 complete",
      "0 1 - 0 100 web home",
      "1 2 1 0 51 cart load",
      "1 3 1 50 100 pay charge",
    ]
  })
}

test "a slight overlap is at most a quarter of the call" with scenarios {
  with_server(() => {
    spans: List<Text> = ["1 - 0 100 web home", "2 1 0 40 cart load"]
    expect path_of("t", spans + ["3 1 30 100 pay charge"])
      == ["0 30 30 2 cart load", "30 100 70 3 pay charge"]
    expect path_of("u", spans + ["3 1 29 100 pay charge"])
      == ["0 29 29 1 web home", "29 100 71 3 pay charge"]
  })
}

test "a slight overlap is at most two milliseconds" with scenarios {
  with_server(() => {
    spans: List<Text> = ["1 - 0 100000 web home", "3 1 50000 100000 pay charge"]
    expect path_of("t", spans + ["2 1 0 52000 cart load"])
      == ["0 50000 50000 2 cart load", "50000 100000 50000 3 pay charge"]
    expect path_of("u", spans + ["2 1 0 52001 cart load"])
      == ["0 50000 50000 1 web home", "50000 100000 50000 3 pay charge"]
  })
}

test "a call that really ended comes before one that would be cut" with scenarios {
  with_server(() => {
    spans: List<Text> = ["1 - 0 100 web home", "2 1 0 55 cart load", "3 1 50 100 pay charge"]
    expect path_of("t", spans + ["4 1 10 50 users load"])
      == ["0 10 10 1 web home", "10 50 40 4 users load", "50 100 50 3 pay charge"]
    expect path_of("u", spans + ["4 1 10 49 users load"])
      == ["0 50 50 2 cart load", "50 100 50 3 pay charge"]
  })
}

test "the children of a call that's cut are trimmed to what's left" with scenarios {
  with_server(() => {
    spans: List<Text> = ["1 - 0 100 web home", "2 1 0 60 cart load", "3 1 50 100 pay charge"]
    expect path_of("t", spans + ["4 2 10 52 db query", "5 2 53 59 db commit"])
      == ["0 10 10 2 cart load", "10 50 40 4 db query", "50 100 50 3 pay charge"]
  })
}

test "an overlap is compared with the call's trimmed length" with scenarios {
  with_server(() => {
    expect path_of("t", ["1 - 100 200 web home", "2 1 0 140 cart load", "3 1 125 200 pay charge"])
      == ["100 125 25 1 web home", "125 200 75 3 pay charge"]
  })
}

fn span_words(span: Span) -> Text {
  parent = span.parent.map(id => id.to_radix(16)) else "-"
  "{span.id.to_radix(16)} {parent} {span.start} {span.end} {span.operation}"
}

fn span_line(trace_id: Str, span: Span) -> Text {
  "{if span.is_job { "JOB" } else { "SPAN" }} {trace_id} {span_words(span)}\n"
}

test "order and repeats don't change what a reader gets" (sketches: List<Sketch>, seed: u64)
    with scenarios {
  with_server(() => {
    spans = tangled(sketches).map(span => span_words(span))
    var shuffled = spans + spans[..spans.size / 2], rng = random.new(seed)
    rng.shuffle(edit shuffled)
    report("t", spans)
    report("u", shuffled)
    expect send("reader", "TREE u\nPATH u\n") == send("reader", "TREE t\nPATH t\n")
  })
}

// Returns the words of each line of a listing, apart from its first.
fn columns(reply: Str) -> List<List<Text>> {
  reply.lines()[1..].map(line => line.words().map(word => copy word))
}

fn number(word: Str) -> Int { word.to_int() else panic("{word} isn't a number") }

test "the paths that a reader gets add up to the shares" (first: List<Sketch>, second: List<Sketch>)
    with scenarios {
  with_server(() => {
    var times = Map<Text, Int>(), requests = Map<Text, Int>()
    for trace_id, spans in [rooted(first), rooted(second)] {
      report("{trace_id}", spans.map(span => span_words(span)))
      var now = spans[0].start, blamed = Set<Text>()
      for words in columns(send("reader", "PATH {trace_id}\n")) {
        [start, end, length, id, _, name] = words else panic("a piece has six columns")
        expect number(start) == now and number(length) == number(end) - now
        expect spans.any(span => span.id.to_radix(16) == id and span.operation.name == name)
        now = number(end)
        times.get_or_insert(name, 0) += number(length)
        if blamed.add(name) { requests.increment(name) }
      }

      expect now == spans[0].end
    }

    // The two roots last 20 microseconds in all, so each microsecond is 5%.
    lines = times.keys().sorted_by(name => (-times[name], name[..])).map(name => {
      "{times[name] * 5}.0% {times[name]} {requests[name]} app {name}\n"
    })

    expect send("reader", "SHARES\n")
      == "OK {lines.size} requests=2 skipped=0 total=20\n{lines.join("")}"
  })
}

test "a path says when it can't be trusted" with scenarios {
  with_server(() => {
    report("t", ["1 - 0 9 web home", "3 2 1 8 db query"])
    expect send("reader", "PATH t\n") == "OK 1 partial total=9\n0 9 9 1 web home\n"
    report("t", ["1 - 0 5 web home"])
    expect send("reader", "PATH t\n") == "OK 1 conflicting total=9\n0 9 9 1 web home\n"
    report("t", ["2 - 0 9 web home"])
    expect send("reader", "PATH t\n") == "ERR many_roots\n"
  })
}

test "a reader gets each operation's share of many requests" with scenarios {
  with_server(() => {
    expect send("reader", "SHARES\n") == "OK 0 requests=0 skipped=0 total=0\n"
    report("t", checkout)
    report("u", ["1 - 0 50 web GET /cart", "2 1 5 45 cart load"])
    report("v", checkout[..5])
    expect send("reader", "SHARES\n").lines() == [
      "OK 5 requests=2 skipped=1 total=150",
      "46.7% 70 2 cart load",
      "20.0% 30 1 bank authorize",
      "16.7% 25 1 web POST /checkout",
      "10.0% 15 1 pay charge",
      "6.7% 10 1 web GET /cart",
    ]

    report("v", checkout[5..])
    expect send("reader", "SHARES web GET /cart\n").lines()
      == ["OK 2 requests=1 skipped=0 total=50", "80.0% 40 1 cart load", "20.0% 10 1 web GET /cart"]
  })
}

fn with_default_limits(scenario: fn()) {
  scenarios.run(main, settings: ["--listen", "127.0.0.1:8090"], scenario)
}

// Starts a server that has four complete requests. Trace e is partial, and f has no root.
fn with_requests(scenario: fn()) {
  with_default_limits(() => {
    report("c", [
      "1 - 2000 2100 web home",
      "2 1 2000 2051 cart load",
      "3 1 2050 2100 pay charge",
      "4 1 2100 2900 db lock",
    ])
    report("b", ["1 - 1000 1500 web home", "2 1 1000 1450 cart load", "3 2 1020 1420 db lock"])
    report("a", ["1 - 0 100 web home", "2 1 0 60 cart load"])
    report("d", ["1 - 3000 3300 api search", "2 1 3000 3060 cart load"])
    report("e", ["1 - 4000 4900 web home", "3 2 4000 4800 db lock"])
    report("f", ["2 1 0 9 cart load"])
    scenario()
  })
}

fn ask(request: Str) -> List<Text> { send("reader", "{request}\n").lines().map(line => copy line) }

test "the shares can be of a window, or of some durations" with scenarios {
  with_requests(() => {
    expect ask("SHARES from=1000 to=3000") == [
      "OK 4 requests=2 skipped=1 total=600",
      "66.7% 400 1 db lock",
      "16.7% 100 2 cart load",
      "8.3% 50 1 pay charge",
      "8.3% 50 1 web home",
    ]

    expect ask("SHARES max=300 min=300")
      == ["OK 2 requests=1 skipped=1 total=300", "80.0% 240 1 api search", "20.0% 60 1 cart load"]
    expect ask("SHARES min=501 web home") == ["OK 0 requests=0 skipped=2 total=0"]
    expect ask("SHARES mni=5") == ["ERR bad_option"]
    expect ask("SHARES from=0 to=0") == ["OK 0 requests=0 skipped=1 total=0"]
  })
}

test "a reader gets the requests, slowest first" with scenarios {
  with_requests(() => {
    expect ask("REQUESTS") == [
      "OK 4 requests=4 skipped=2 total=1000",
      "500 1000 b web home",
      "300 3000 d api search",
      "100 0 a web home",
      "100 2000 c web home",
    ]

    expect ask("REQUESTS limit=1 web home")
      == ["OK 1 requests=3 skipped=2 total=700", "500 1000 b web home"]
  })
}

test "a window leaves out its end, and a range of durations doesn't" with scenarios {
  with_requests(() => {
    expect ask("REQUESTS from=1000 to=3000")
      == ["OK 2 requests=2 skipped=1 total=600", "500 1000 b web home", "100 2000 c web home"]
    expect ask("REQUESTS max=300 min=300")
      == ["OK 1 requests=1 skipped=1 total=300", "300 3000 d api search"]
  })
}

test "the slow tail is rounded up" with scenarios {
  with_requests(() => {
    expect ask("SHARES slowest=25") == [
      "OK 3 requests=1 skipped=2 total=500",
      "80.0% 400 1 db lock",
      "10.0% 50 1 cart load",
      "10.0% 50 1 web home",
    ]

    expect ask("REQUESTS slowest=25.1")
      == ["OK 2 requests=2 skipped=2 total=800", "500 1000 b web home", "300 3000 d api search"]
  })
}

test "the slow tail can be of one root, where a wins the tie with c" with scenarios {
  with_requests(() => {
    expect ask("SHARES slowest=50 web home") == [
      "OK 3 requests=2 skipped=2 total=600",
      "66.7% 400 1 db lock",
      "18.3% 110 2 cart load",
      "15.0% 90 2 web home",
    ]
  })
}

test "a reader gets the requests that waited for an operation" with scenarios {
  with_requests(() => {
    expect ask("BLAMED cart load") == [
      "OK 4 requests=4 skipped=2 total=220",
      "60 100 0 a web home",
      "60 300 3000 d api search",
      "50 500 1000 b web home",
      "50 100 2000 c web home",
    ]

    // Only time on the path counts, so c's lock doesn't.
    expect ask("BLAMED db lock")
      == ["OK 1 requests=1 skipped=2 total=400", "400 500 1000 b web home"]
    expect ask("BLAMED slowest=50 limit=1 cart load")
      == ["OK 1 requests=2 skipped=2 total=110", "60 300 3000 d api search"]
    expect ask("BLAMED slowest=50 pay charge") == ["OK 0 requests=0 skipped=2 total=0"]
  })
}

test "a report follows traces that become complete or conflicting" with scenarios {
  with_requests(() => {
    report("e", ["2 1 4000 4850 cart load"])
    report("b", ["3 2 1020 1421 db lock"])
    expect ask("BLAMED db lock")
      == ["OK 1 requests=1 skipped=2 total=800", "800 900 4000 e web home"]
  })
}

test "a report that's refused leaves the connection open" with scenarios {
  with_requests(() => {
    expect ask("SHARES slowest=0") == ["ERR bad_option"]
    expect ask("SHARES slowest=0.25") == ["ERR bad_option"]
    expect ask("SHARES limit=5") == ["ERR bad_option"]
    expect ask("REQUESTS limit=1001") == ["ERR bad_option"]
    expect ask("REQUESTS min=1 min=1") == ["ERR bad_option"]
    expect ask("REQUESTS from=2 to=1") == ["ERR bad_option"]
    expect ask("REQUESTS mni=5 web home") == ["ERR bad_option"]
    expect ask("BLAMED min=5") == ["ERR bad_arguments"]
    expect ask("REQUESTS min=5 web") == ["ERR bad_arguments"]
  })
}

test "a name can have an =, and a request can take no time" with scenarios {
  with_requests(() => {
    report("g", ["1 - 7 7 k=v GET /?min=1"])
    expect ask("REQUESTS -- k=v GET /?min=1")
      == ["OK 1 requests=1 skipped=1 total=0", "0 7 g k=v GET /?min=1"]
    expect ask("SHARES k=v GET /?min=1") == ["ERR bad_option"]
  })
}

const audited: List<Text> = [
  "SPAN a 1 - 0 100 web checkout",
  "JOB a 2 1 5 500 audit write",
  "SPAN a 3 1 10 90 db query",
]

const audited_early: List<Text> = [
  "SPAN b 1 - 1000 1100 web checkout",
  "SPAN b 4 2 1020 1070 db query",
  "SPAN b 3 1 1010 1060 pay charge",
  "JOB b 2 1 1005 1080 audit write",
]

fn tell(lines: [Text]) {
  for line in lines { expect ask(line) == ["OK"] }
}

test "a job that outlasts the other calls doesn't hide them" with scenarios {
  with_server(() => {
    tell(audited)
    expect ask("PATH a") == [
      "OK 3 complete total=100",
      "0 10 10 1 web checkout",
      "10 90 80 3 db query",
      "90 100 10 1 web checkout",
    ]

    expect ask("TREE a") == [
      "OK 3 complete",
      "0 1 - 0 100 web checkout",
      "1 2~ 1 5 500 audit write",
      "1 3 1 10 90 db query",
    ]
  })
}

test "a job fills the place that was held for it, and is marked on its own line" with scenarios {
  with_server(() => {
    tell(audited_early[..3])
    pieces = "1000 1010 10 1 web checkout\n1010 1060 50 3 pay charge\n1060 1100 40 1 web checkout\n"
    expect send("reader", "PATH b\n") == "OK 3 partial total=100\n{pieces}"

    tell(audited_early[3..])
    expect send("reader", "PATH b\n") == "OK 3 complete total=100\n{pieces}"
    expect ask("TREE b") == [
      "OK 4 complete",
      "0 1 - 1000 1100 web checkout",
      "1 2~ 1 1005 1080 audit write",
      "2 4 2 1020 1070 db query",
      "1 3 1 1010 1060 pay charge",
    ]
  })
}

test "a span is blamed until it's sent again by JOB" with scenarios {
  with_server(() => {
    tell(audited + audited_early)
    report("c", [
      "1 - 2000 2200 web checkout",
      "2 1 2010 2900 audit write",
      "3 1 2020 2180 pay charge",
    ])
    expect ask("SHARES") == [
      "OK 4 requests=3 skipped=0 total=400",
      "47.5% 190 1 audit write",
      "20.0% 80 1 db query",
      "20.0% 80 3 web checkout",
      "12.5% 50 1 pay charge",
    ]

    expect ask("BLAMED audit write")
      == ["OK 1 requests=1 skipped=0 total=190", "190 200 2000 c web checkout"]

    tell(["JOB c 2 1 2010 2900 audit write"])
    expect ask("TREE c") == [
      "OK 3 complete",
      "0 1 - 2000 2200 web checkout",
      "1 2~ 1 2010 2900 audit write",
      "1 3 1 2020 2180 pay charge",
    ]

    expect ask("SHARES") == [
      "OK 3 requests=3 skipped=0 total=400",
      "52.5% 210 2 pay charge",
      "27.5% 110 3 web checkout",
      "20.0% 80 1 db query",
    ]

    expect ask("BLAMED audit write") == ["OK 0 requests=0 skipped=0 total=0"]
  })
}

test "a job that differs from a span conflicts with it, and can lose" with scenarios {
  with_server(() => {
    tell([
      "SPAN e 1 - 0 50 api search",
      "SPAN e 2 1 10 90 cache fill",
      "JOB e 2 1 10 80 cache fill",
    ])
    expect ask("PATH e")
      == ["OK 2 conflicting total=50", "0 10 10 1 api search", "10 50 40 2 cache fill"]
  })
}

test "order and repeats don't change which spans are jobs" (sketches: List<Sketch>, seed: u64)
    with scenarios {
  with_server(() => {
    var rng = random.new(seed)
    calls = if rng.below(2) == 0 { tangled(sketches) } else { rooted(sketches) }
    spans = with_jobs(calls + calls, edit rng)
    var shuffled = spans + spans[..spans.size / 2]
    rng.shuffle(edit shuffled)
    lines = spans.map(span => span_line("t", span)) + shuffled.map(span => span_line("u", span))
    expect send("service", lines.join("")) == "OK\n".repeat(lines.size)
    expect send("reader", "TREE u\nPATH u\n") == send("reader", "TREE t\nPATH t\n")
  })
}

test "a job deeper down leaves its time to its parent" with scenarios {
  with_server(() => {
    tell(["SPAN d 1 - 0 50 api search", "SPAN d 2 1 10 40 cart load", "JOB d 3 2 20 30 cache fill"])
    expect ask("PATH d") == [
      "OK 3 complete total=50",
      "0 10 10 1 api search",
      "10 40 30 2 cart load",
      "40 50 10 1 api search",
    ]
  })
}

test "a job that's a root is a request like any other" with scenarios {
  with_server(() => {
    tell(["JOB t 1 - 0 50 cron sweep", "SPAN t 2 1 10 50 db query", "JOB t 3 1 0 9 audit write"])
    expect ask("TREE t")[1] == "0 1~ - 0 50 cron sweep"
    expect ask("PATH t")
      == ["OK 2 complete total=50", "0 10 10 1 cron sweep", "10 50 40 2 db query"]
    expect ask("SHARES")
      == ["OK 2 requests=1 skipped=0 total=50", "80.0% 40 1 db query", "20.0% 10 1 cron sweep"]
  })
}

test "a job that's refused starts no trace" with scenarios {
  with_server(() => {
    expect ask("JOB f 2 1 9 0 cache fill") == ["ERR bad_time"]
    expect ask("JOB f 0 1 0 9 cache fill") == ["ERR bad_id"]
    expect ask("JOB f 2") == ["ERR bad_arguments"]
    expect ask("TREE f") == ["ERR unknown_trace"]
  })
}

// Makes complete requests that often tie, and some traces with any links at all.
fn draw_traces(edit rng: random.Rng) -> List<List<Span>> {
  List.filled_by(12, _ => {
    sketches = List.filled_by(1 + rng.below(4), _ => Sketch {
      id: Few(rng.below(4)),
      parent: Few(rng.below(4)),
      start: Few(rng.below(4)),
      length: Few(rng.below(8)),
      is_read: rng.below(2) == 0,
    })

    if rng.below(3) == 0 { return tangled(sketches) }
    var spans = rooted(sketches)
    start = rng.below(4)
    name = if rng.below(2) == 0 { "home" } else { "read" }
    spans[0] = sample(1, none, start, start + rng.below(8), name)
    spans
  })
}

fn draw_query(edit rng: random.Rng, slowest: Permille) -> Query {
  (from, least) = (rng.below(3), rng.below(5))
  var bounds: List<(Text, Int)> = [("from", from), ("to", from + rng.below(4))]
  bounds.append([("min", least), ("max", least + rng.below(5))])
  bounds.retain(_ => rng.below(3) == 0)
  rng.shuffle(edit bounds)
  tenths: List<Int?> = [none, slowest, 1 + rng.below(1_000)]
  Query { bounds, root: none, tenths: tenths[rng.below(3)] }
}

test "the reports agree with a model, and with PATH" (seed: u64, slowest: Permille) with scenarios {
  with_default_limits(() => {
    var rng = random.new(seed), lines = List<Text>()
    drawn = draw_traces(edit rng)
    for id, spans in drawn {
      sent = if id % 2 == 0 { spans } else { with_jobs(spans, edit rng) }
      lines.append(sent.map(span => span_line("{id}", span)))
    }

    rng.shuffle(edit lines)
    expect send("service", lines.join("")) == "OK\n".repeat(lines.size)

    traces =
      List.filled_by(drawn.size, id => { read_trace("{id}", ask("TREE {id}"), ask("PATH {id}")) })

    for _ in 0..3 {
      query = draw_query(edit rng, slowest)
      limit = 1 + rng.below(10)
      for operation in ["app home", "app read", "app write"] {
        expect ask("BLAMED limit={limit} {query.words()} {operation}")
          == query.blamed(traces, operation, limit)
      }

      for asked in [query, Query { ..query, root: "app read" }] {
        expect ask("SHARES {asked.words()}") == asked.shares(traces)
        expect ask("REQUESTS limit={limit} {asked.words()}") == asked.requests(traces, limit)
      }
    }
  })
}

test "the shortest and the longest requests can be added up" with scenarios {
  with_server(() => {
    report("t", ["1 - 7 7 web home"])
    expect send("reader", "SHARES\n") == "OK 0 requests=1 skipped=0 total=0\n"

    for trace_id in ["u", "v"] { report(trace_id, ["1 - 0 {Int.max_value()} web home"]) }
    total = "18446744073709551614"
    expect send("reader", "SHARES\n")
      == "OK 1 requests=3 skipped=0 total={total}\n100.0% {total} 2 web home\n"
  })
}

test "a dropped trace's late root isn't taken for a whole request" with scenarios {
  with_server(() => {
    report("t", checkout[..5])
    for trace_id in ["u", "v", "w"] { report(trace_id, ["1 - 0 9 web home"]) }
    expect send("web", "SPAN t {checkout[5]}\n") == "ERR dropped\n"
    expect send("web", "JOB t {checkout[5]}\n") == "ERR dropped\n"
    expect send("reader", "PATH t\n") == "ERR dropped\n"
    expect send("reader", "SHARES\n")
      == "OK 1 requests=3 skipped=0 total=27\n100.0% 27 3 web home\n"
  })
}

test "--max-spans limits all the traces, and each one" with scenarios {
  scenarios.run(main, settings: ["--listen", "127.0.0.1:8090", "--max-spans", "7"], () => {
    report("t", checkout)
    report("u", checkout[..1])
    expect send("reader", "TREE t\n").starts_with("OK 6 complete\n")

    report("u", checkout[1..2])
    expect send("reader", "TREE t\n") == "ERR dropped\n"

    report("u", checkout[2..] + ["1 a 0 1 db query"])
    expect send("reader", "TREE u\n").starts_with("OK 7 complete\n")
    expect send("db", "SPAN u 2 a 1 2 db query\n") == "ERR dropped\n"
  })
}

test "a limit of zero is a bad option" with scenarios {
  scenarios.run(main, autostart: false, () => {
    flag = each("--max-spans", "--max-traces")
    expect run_command("--listen 127.0.0.1:8090 {flag} 0").exit_code == 2
  })
}

test "services that send at once, and retry, build the same tree" with scenarios {
  with_server(() => {
    spans = ["a - 0 9 web home", "b a 1 8 cart load", "c b 2 7 db query"]
    answers = simulate(only: [], () => {
      tasks.map_index(5, i => send("service-{i}", "SPAN t {spans[i % 3]}\n"))
    })

    expect answers.all(answer => answer == "OK\n")
    expect send("reader", "TREE t\n") == "OK 3 complete\n0 {spans[0]}\n1 {spans[1]}\n2 {spans[2]}\n"
  })
}

test "a bad span doesn't lose the ones behind it" with scenarios {
  with_server(() => {
    expect send("a", "SPAN t 1 - 9 0 web home\nSPAN t 1 - 0 9 web home\n") == "ERR bad_time\nOK\n"
    expect send("a", "SPAN t 2 1 0 9 db {"x".repeat(5_000)}\nSPAN t 2 1 0 9 db query\n")
      == "ERR line_too_long\nOK\n"
  })
}

test "a first line that isn't a command closes the connection" with scenarios {
  with_server(() => {
    reply = write_bytes("a", "HELO there\nSPAN t 1 - 0 9 web home\n", 1s)
    expect reply.bytes() == "ERR unknown_command\n"
    expect reply.is_closed()
  })
}

test "a blank first line closes the connection too" with scenarios {
  with_server(() => {
    reply = write_bytes("a", "\nSPAN t 1 - 0 9 web home\n", 1s)
    expect reply.bytes() == "ERR unknown_command\n" and reply.is_closed()
    expect send("reader", "TREE t\n") == "ERR unknown_trace\n"
  })
}

test "a line break in an operation doesn't lose the spans behind it" with scenarios {
  with_server(() => {
    spans = "SPAN q 1 - 0 100 web home\nSPAN q 2 1 0 10 db SELECT *\n FROM t\n"
    expect send("a", "{spans}SPAN q 3 1 10 100 pay charge\n") == "OK\nOK\nERR unknown_command\nOK\n"
    path = "OK 2 complete total=100\n0 10 10 2 db SELECT *\n10 100 90 3 pay charge\n"
    expect send("a", "PATH q\n") == path

    // A read's OK counts too.
    expect send("b", "PATH q\n\n\nJOB q 4 1 5 500 audit write\n")
      == "{path}ERR unknown_command\nERR unknown_command\nOK\n"
    expect send("b", "TREE q\n").lines() == [
      "OK 4 complete",
      "0 1 - 0 100 web home",
      "1 2 1 0 10 db SELECT *",
      "1 4~ 1 5 500 audit write",
      "1 3 1 10 100 pay charge",
    ]
  })
}

table Line | words: Str                  | reply: Str {
  span     | "SPAN t 1 - 0 9 web home"   | "OK"
  job      | "JOB u 1 - 0 9 audit write" | "OK"
  tree     | "TREE known"                | "OK 1 complete\n0 1 - 0 9 web home"
  path     | "PATH known"                | "OK 1 complete total=9\n0 9 9 1 web home"
  report   | "SHARES min=10"             | "OK 0 requests=0 skipped=0 total=0"
  bad_span | "SPAN t"                    | "ERR bad_arguments"
  bad_read | "PATH unknown"              | "ERR unknown_trace"
  too_long | "SPAN t 3 1 0 9 db query"   | "ERR line_too_long"
  blank    | ""                          | "ERR unknown_command"
  spaces   | " \t\r"                     | "ERR unknown_command"
  sql      | " FROM t"                   | "ERR unknown_command"
  header   | "Host: x"                   | "ERR unknown_command"
}

test "a connection is only closed for a stray line that comes before any OK" (lines: List<Line>)
    with scenarios {
  with_server(() => {
    report("known", ["1 - 0 9 web home"])
    text = lines.map(line => "{line.words.pad_end(if line is :too_long { 2_000 } else { 0 })}\n")
    got = write_bytes("a", "{text.join("")}SPAN last 1 - 0 9 web home\n", 1s)

    replies = lines.map(line => "{line.reply}\n") + ["OK\n"]
    first_ok = replies.find_where(reply => reply.starts_with("OK")) else panic("the last one is")
    stray = replies[..first_ok].find("ERR unknown_command\n")
    answered = if stray is some(at) { at + 1 } else { replies.size }
    expect got.bytes().utf8_lossy() == replies[..answered].join("")
    expect got.is_closed() == (stray is not none)
    expect ask("TREE last")[0] == if stray is none { "OK 1 complete" } else { "ERR unknown_trace" }
  })
}

test "a web page can't send spans" with scenarios {
  with_server(() => {
    (opening, expected): (Text, Text) = each(
      ("HELLO\n", "ERR unknown_command\n"),
      ("SPAN w\n FROM t\n", "ERR bad_arguments\nERR unknown_command\n"),
      ("POST / HTTP/1.1\nHost: x\n\n", ""),
      ("SHARES /{"x".repeat(255)} HTTP/1.1\r\nHost: x\r\n\r\n", ""),
    )

    reply = write_bytes("a", "{opening}SPAN w 1 - 0 100 web home\n", 1s)
    expect reply.bytes().utf8_lossy() == expected and reply.is_closed()
    expect ask("TREE w") == ["ERR unknown_trace"]
  })
}

test "a line can have 1,024 bytes, and no more" with scenarios {
  with_server(() => {
    expect send("a", "{"SPAN t 1 - 0 9 web home".pad_end(1_024)}\n") == "OK\n"
    expect send("a", "{"SPAN t 2 1 0 9 db query".pad_end(1_025)}\n") == "ERR line_too_long\n"
    expect send("reader", "TREE t\n") == "OK 1 complete\n0 1 - 0 9 web home\n"
  })
}

test "a line that comes in two parts has the same limit" with scenarios {
  with_server(() => {
    size = each(1_023, 1_024, 1_025)
    line = "{"SPAN t 2 1 0 9 db query".pad_start(size)}{each("\n", "\r\n")}"
    cut = each(1, size - 3, size, line.size - 1)
    got = send("a", "SPAN t 1 - 0 9 web home\n{line[..cut]}") + send("a", "{line[cut..]}PATH t\n")
    expect got
      == if size <= 1_024 {
        "OK\nOK\nOK 1 complete total=9\n0 9 9 2 db query\n"
      } else {
        "OK\nERR line_too_long\nOK 1 complete total=9\n0 9 9 1 web home\n"
      }
  })
}

test "a span counts only once its whole line has come" with scenarios {
  with_server(() => {
    expect send("slow", "SPAN t 1 - 0 9 web ho") == ""
    expect send("cut-off", "SPAN t 2 1 0 9 db que") == ""
    close("cut-off")
    expect send("slow", "me\r\n") == "OK\n"
    expect send("reader", "TREE t\n") == "OK 1 complete\n0 1 - 0 9 web home\n"
  })
}

test "a connection is closed after ten silent minutes" with scenarios {
  with_server(() => {
    expect send("a", "SPAN t 1 - 0 9 web home\n") == "OK\n"
    wait(595s, jumps: 5)
    expect not write_bytes("a", "", 1s).is_closed()
    expect write_bytes("a", "", 10s).is_closed()
  })
}

test "a reader that takes none of its reply for 20 seconds is cut off" with scenarios {
  with_server(() => {
    report("t", ["1 - 0 9 {"s".repeat(256)} {"o".repeat(256)}"])
    pause = each(18s, 23s)
    _ = write_bytes("a", "TREE t\n".repeat(1_000), 0s)
    wait(pause)
    expect write_bytes("a", "", 1s).is_closed() == (pause > 20s)
  })
}

test "a shutdown doesn't wait for an idle client" with scenarios {
  with_server(() => {
    expect send("a", "SPAN t 1 - 0 9 web home\n") == "OK\n"
    since = checkpoint()
    send_sigterm()
    expect since.exit_codes() == [0]
    elapsed_ms = checkpoint().at - since.at
    expect elapsed_ms < 1000
  })
}
