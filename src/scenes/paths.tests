// What PATH gives, above all when calls overlap.
import server/scenarios
import /src/main { with_server }
import ./client { ask, checkout, send_spans }

// Sends these spans as a new trace, and returns its path's pieces.
fn path_of(trace_id: Str, spans: [Text]) -> List<Text> {
  send_spans(spans.map(span => "SPAN {trace_id} {span}"))
  copy ask("PATH {trace_id}")[1..]
}

test "a reader gets the chain that a request waited for" with scenarios {
  with_server(() => {
    expect ask("PATH t") == ["ERR unknown_trace"]
    send_spans(checkout("t")[..5])
    expect ask("PATH t") == ["ERR no_root"]

    send_spans(checkout("t")[5..])
    expect ask("PATH t") == [
      "OK 7 complete total=100",
      "0 10 10 a web POST /checkout",
      "10 40 30 b cart load",
      "40 45 5 a web POST /checkout",
      "45 50 5 d pay charge",
      "50 80 30 e bank authorize",
      "80 90 10 d pay charge",
      "90 100 10 a web POST /checkout",
    ]

    send_spans(checkout("u").reversed())
    expect ask("PATH u\nTREE u") == ask("PATH t\nTREE t")
  })
}

test "a path says when it can't be trusted" with scenarios {
  with_server(() => {
    send_spans(["SPAN t 1 - 0 9 web home", "SPAN t 3 2 1 8 db query"])
    expect ask("PATH t") == ["OK 1 partial total=9", "0 9 9 1 web home"]
    send_spans(["SPAN t 1 - 0 5 web home"])
    expect ask("PATH t") == ["OK 1 conflicting total=9", "0 9 9 1 web home"]
    send_spans(["SPAN t 2 - 0 9 web home"])
    expect ask("PATH t") == ["ERR many_roots"]
  })
}

test "a call stays on the path when the next one slightly overlaps it" with scenarios {
  with_server(() => {
    send_spans([
      "SPAN t 1 - 0 100 web home",
      "SPAN t 2 1 0 51 cart load",
      "SPAN t 3 1 50 100 pay charge",
    ])
    expect ask("PATH t")
      == ["OK 2 complete total=100", "0 50 50 2 cart load", "50 100 50 3 pay charge"]
    expect ask("SHARES")
      == ["OK 2 requests=1 skipped=0 total=100", "50.0% 50 1 cart load", "50.0% 50 1 pay charge"]
    expect ask("TREE t") == [
      "OK 3 complete",
      "0 1 - 0 100 web home",
      "1 2 1 0 51 cart load",
      "1 3 1 50 100 pay charge",
    ]
  })
}

test "a slight overlap is at most a quarter of the call" with scenarios {
  with_server(() => {
    spans: List<Text> = ["1 - 0 100 web home", "2 1 0 40 cart load"]
    expect path_of("t", spans + ["3 1 30 100 pay charge"])
      == ["0 30 30 2 cart load", "30 100 70 3 pay charge"]
    expect path_of("u", spans + ["3 1 29 100 pay charge"])
      == ["0 29 29 1 web home", "29 100 71 3 pay charge"]
  })
}

test "a slight overlap is at most two milliseconds" with scenarios {
  with_server(() => {
    spans: List<Text> = ["1 - 0 100000 web home", "3 1 50000 100000 pay charge"]
    expect path_of("t", spans + ["2 1 0 52000 cart load"])
      == ["0 50000 50000 2 cart load", "50000 100000 50000 3 pay charge"]
    expect path_of("u", spans + ["2 1 0 52001 cart load"])
      == ["0 50000 50000 1 web home", "50000 100000 50000 3 pay charge"]
  })
}

test "a call that really ended comes before one that would be cut" with scenarios {
  with_server(() => {
    spans: List<Text> = ["1 - 0 100 web home", "2 1 0 55 cart load", "3 1 50 100 pay charge"]
    expect path_of("t", spans + ["4 1 10 50 users load"])
      == ["0 10 10 1 web home", "10 50 40 4 users load", "50 100 50 3 pay charge"]
    expect path_of("u", spans + ["4 1 10 49 users load"])
      == ["0 50 50 2 cart load", "50 100 50 3 pay charge"]
  })
}

test "the children of a call that's cut are trimmed to what's left" with scenarios {
  with_server(() => {
    spans: List<Text> = ["1 - 0 100 web home", "2 1 0 60 cart load", "3 1 50 100 pay charge"]
    expect path_of("t", spans + ["4 2 10 52 db query", "5 2 53 59 db commit"])
      == ["0 10 10 2 cart load", "10 50 40 4 db query", "50 100 50 3 pay charge"]
  })
}

test "an overlap is compared with the call's trimmed length" with scenarios {
  with_server(() => {
    expect path_of("t", ["1 - 100 200 web home", "2 1 0 140 cart load", "3 1 125 200 pay charge"])
      == ["100 125 25 1 web home", "125 200 75 3 pay charge"]
  })
}

test "a long call can lose a tie, and its time goes to the parent" with scenarios {
  with_server(() => {
    send_spans([
      "SPAN h 1 - 0 1000000 web home",
      "SPAN h 2 1 0 900002 db query",
      "SPAN h 3 1 890000 900001 cache get",
      "SPAN h 4 1 900000 1000000 pay charge",
    ])
    expect ask("PATH h") == [
      "OK 3 complete total=1000000",
      "0 890000 890000 1 web home",
      "890000 900000 10000 3 cache get",
      "900000 1000000 100000 4 pay charge",
    ]
  })
}
