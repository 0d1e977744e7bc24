// What SHARES, REQUESTS and BLAMED give for known requests.
import server/scenarios
import /src/main { with_server }
import ./client { ask, checkout, send_spans }

// Starts a server that has four complete requests. Trace e is partial, and f has no root.
fn with_requests(scenario: fn()) {
  with_server(() => {
    send_spans([
      "SPAN c 1 - 2000 2100 web home",
      "SPAN c 2 1 2000 2051 cart load",
      "SPAN c 3 1 2050 2100 pay charge",
      "SPAN c 4 1 2100 2900 db lock",
    ])
    send_spans([
      "SPAN b 1 - 1000 1500 web home",
      "SPAN b 2 1 1000 1450 cart load",
      "SPAN b 3 2 1020 1420 db lock",
    ])
    send_spans(["SPAN a 1 - 0 100 web home", "SPAN a 2 1 0 60 cart load"])
    send_spans(["SPAN d 1 - 3000 3300 api search", "SPAN d 2 1 3000 3060 cart load"])
    send_spans(["SPAN e 1 - 4000 4900 web home", "SPAN e 3 2 4000 4800 db lock"])
    send_spans(["SPAN f 2 1 0 9 cart load"])
    scenario()
  })
}

test "a reader gets each operation's share of many requests" with scenarios {
  with_server(() => {
    expect ask("SHARES") == ["OK 0 requests=0 skipped=0 total=0"]
    send_spans(checkout("t"))
    send_spans(["SPAN u 1 - 0 50 web GET /cart", "SPAN u 2 1 5 45 cart load"])
    send_spans(checkout("v")[..5])
    expect ask("SHARES") == [
      "OK 5 requests=2 skipped=1 total=150",
      "46.7% 70 2 cart load",
      "20.0% 30 1 bank authorize",
      "16.7% 25 1 web POST /checkout",
      "10.0% 15 1 pay charge",
      "6.7% 10 1 web GET /cart",
    ]

    send_spans(checkout("v")[5..])
    expect ask("SHARES web GET /cart")
      == ["OK 2 requests=1 skipped=0 total=50", "80.0% 40 1 cart load", "20.0% 10 1 web GET /cart"]
  })
}

test "the shortest and the longest requests can be added up" with scenarios {
  with_server(() => {
    send_spans(["SPAN t 1 - 7 7 web home"])
    expect ask("SHARES") == ["OK 0 requests=1 skipped=0 total=0"]

    for trace_id in ["u", "v"] {
      send_spans(["SPAN {trace_id} 1 - 0 {Int.max_value()} web home"])
    }

    total = "18446744073709551614"
    expect ask("SHARES") == ["OK 1 requests=3 skipped=0 total={total}", "100.0% {total} 2 web home"]
  })
}

test "the shares can be of a window, or of some durations" with scenarios {
  with_requests(() => {
    expect ask("SHARES from=1000 to=3000") == [
      "OK 4 requests=2 skipped=1 total=600",
      "66.7% 400 1 db lock",
      "16.7% 100 2 cart load",
      "8.3% 50 1 pay charge",
      "8.3% 50 1 web home",
    ]

    expect ask("SHARES max=300 min=300")
      == ["OK 2 requests=1 skipped=1 total=300", "80.0% 240 1 api search", "20.0% 60 1 cart load"]
    expect ask("SHARES min=501 web home") == ["OK 0 requests=0 skipped=2 total=0"]
    expect ask("SHARES mni=5") == ["ERR bad_option"]
    expect ask("SHARES from=0 to=0") == ["OK 0 requests=0 skipped=1 total=0"]
  })
}

test "a reader gets the requests, slowest first" with scenarios {
  with_requests(() => {
    expect ask("REQUESTS") == [
      "OK 4 requests=4 skipped=2 total=1000",
      "500 1000 b web home",
      "300 3000 d api search",
      "100 0 a web home",
      "100 2000 c web home",
    ]

    expect ask("REQUESTS limit=1 web home")
      == ["OK 1 requests=3 skipped=2 total=700", "500 1000 b web home"]
  })
}

test "a window leaves out its end, and a range of durations doesn't" with scenarios {
  with_requests(() => {
    expect ask("REQUESTS from=1000 to=3000")
      == ["OK 2 requests=2 skipped=1 total=600", "500 1000 b web home", "100 2000 c web home"]
    expect ask("REQUESTS max=300 min=300")
      == ["OK 1 requests=1 skipped=1 total=300", "300 3000 d api search"]
  })
}

test "the slow tail is rounded up" with scenarios {
  with_requests(() => {
    expect ask("SHARES slowest=25") == [
      "OK 3 requests=1 skipped=2 total=500",
      "80.0% 400 1 db lock",
      "10.0% 50 1 cart load",
      "10.0% 50 1 web home",
    ]

    expect ask("REQUESTS slowest=25.1")
      == ["OK 2 requests=2 skipped=2 total=800", "500 1000 b web home", "300 3000 d api search"]
  })
}

test "the slow tail can be of one root, where a wins the tie with c" with scenarios {
  with_requests(() => {
    expect ask("SHARES slowest=50 web home") == [
      "OK 3 requests=2 skipped=2 total=600",
      "66.7% 400 1 db lock",
      "18.3% 110 2 cart load",
      "15.0% 90 2 web home",
    ]
  })
}

test "a reader gets the requests that waited for an operation" with scenarios {
  with_requests(() => {
    expect ask("BLAMED cart load") == [
      "OK 4 requests=4 skipped=2 total=220",
      "60 100 0 a web home",
      "60 300 3000 d api search",
      "50 500 1000 b web home",
      "50 100 2000 c web home",
    ]

    // Only time on the path counts, so c's lock doesn't.
    expect ask("BLAMED db lock")
      == ["OK 1 requests=1 skipped=2 total=400", "400 500 1000 b web home"]
    expect ask("BLAMED slowest=50 limit=1 cart load")
      == ["OK 1 requests=2 skipped=2 total=110", "60 300 3000 d api search"]
    expect ask("BLAMED slowest=50 pay charge") == ["OK 0 requests=0 skipped=2 total=0"]
  })
}

test "a report follows traces that become complete or conflicting" with scenarios {
  with_requests(() => {
    send_spans(["SPAN e 2 1 4000 4850 cart load"])
    send_spans(["SPAN b 3 2 1020 1421 db lock"])
    expect ask("BLAMED db lock")
      == ["OK 1 requests=1 skipped=2 total=800", "800 900 4000 e web home"]
  })
}

test "a report that's refused leaves the connection open" with scenarios {
  with_requests(() => {
    expect ask("SHARES slowest=0") == ["ERR bad_option"]
    expect ask("SHARES slowest=0.25") == ["ERR bad_option"]
    expect ask("SHARES limit=5") == ["ERR bad_option"]
    expect ask("REQUESTS limit=1001") == ["ERR bad_option"]
    expect ask("REQUESTS min=1 min=1") == ["ERR bad_option"]
    expect ask("REQUESTS from=2 to=1") == ["ERR bad_option"]
    expect ask("REQUESTS mni=5 web home") == ["ERR bad_option"]
    expect ask("BLAMED min=5") == ["ERR bad_arguments"]
    expect ask("REQUESTS min=5 web") == ["ERR bad_arguments"]
  })
}

test "a name can have an =, and a request can take no time" with scenarios {
  with_requests(() => {
    send_spans(["SPAN g 1 - 7 7 k=v GET /?min=1"])
    expect ask("REQUESTS -- k=v GET /?min=1")
      == ["OK 1 requests=1 skipped=1 total=0", "0 7 g k=v GET /?min=1"]
    expect ask("SHARES k=v GET /?min=1") == ["ERR bad_option"]
  })
}

test "an operation is still the same after many others" with scenarios {
  with_server(() => {
    send_spans(["SPAN a 1 - 0 100 web home"])
    send_spans(List.filled_by(1_500, i => "SPAN n{i} 1 - 0 1 api op{i}"))
    send_spans(["SPAN a 1 - 0 100 web home", "SPAN b 1 - 0 50 web home"])
    expect ask("TREE a") == ["OK 1 complete", "0 1 - 0 100 web home"]
    expect ask("SHARES min=2") == ["OK 1 requests=2 skipped=0 total=150", "100.0% 150 2 web home"]
    expect ask("BLAMED web home")
      == ["OK 2 requests=2 skipped=0 total=150", "100 100 0 a web home", "50 50 0 b web home"]
  })
}
