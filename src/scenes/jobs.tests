// What becomes of spans that are sent by JOB.
import server/scenarios
import /src/main { with_server }
import ./client { ask, send_spans }

const audited: List<Text> = [
  "SPAN a 1 - 0 100 web checkout",
  "JOB a 2 1 5 500 audit write",
  "SPAN a 3 1 10 90 db query",
]

const audited_early: List<Text> = [
  "SPAN b 1 - 1000 1100 web checkout",
  "SPAN b 4 2 1020 1070 db query",
  "SPAN b 3 1 1010 1060 pay charge",
  "JOB b 2 1 1005 1080 audit write",
]

test "a job that outlasts the other calls doesn't hide them" with scenarios {
  with_server(() => {
    send_spans(audited)
    expect ask("PATH a") == [
      "OK 3 complete total=100",
      "0 10 10 1 web checkout",
      "10 90 80 3 db query",
      "90 100 10 1 web checkout",
    ]

    expect ask("TREE a") == [
      "OK 3 complete",
      "0 1 - 0 100 web checkout",
      "1 2~ 1 5 500 audit write",
      "1 3 1 10 90 db query",
    ]
  })
}

test "a job fills the place that was held for it, and is marked on its own line" with scenarios {
  with_server(() => {
    send_spans(audited_early[..3])
    pieces: List<Text> = [
      "1000 1010 10 1 web checkout",
      "1010 1060 50 3 pay charge",
      "1060 1100 40 1 web checkout",
    ]

    expect ask("PATH b") == ["OK 3 partial total=100"] + pieces

    send_spans(audited_early[3..])
    expect ask("PATH b") == ["OK 3 complete total=100"] + pieces
    expect ask("TREE b") == [
      "OK 4 complete",
      "0 1 - 1000 1100 web checkout",
      "1 2~ 1 1005 1080 audit write",
      "2 4 2 1020 1070 db query",
      "1 3 1 1010 1060 pay charge",
    ]
  })
}

test "a span is blamed until it's sent again by JOB" with scenarios {
  with_server(() => {
    send_spans(audited + audited_early)
    send_spans([
      "SPAN c 1 - 2000 2200 web checkout",
      "SPAN c 2 1 2010 2900 audit write",
      "SPAN c 3 1 2020 2180 pay charge",
    ])
    expect ask("SHARES") == [
      "OK 4 requests=3 skipped=0 total=400",
      "47.5% 190 1 audit write",
      "20.0% 80 1 db query",
      "20.0% 80 3 web checkout",
      "12.5% 50 1 pay charge",
    ]

    expect ask("BLAMED audit write")
      == ["OK 1 requests=1 skipped=0 total=190", "190 200 2000 c web checkout"]

    send_spans(["JOB c 2 1 2010 2900 audit write"])
    expect ask("TREE c") == [
      "OK 3 complete",
      "0 1 - 2000 2200 web checkout",
      "1 2~ 1 2010 2900 audit write",
      "1 3 1 2020 2180 pay charge",
    ]

    expect ask("SHARES") == [
      "OK 3 requests=3 skipped=0 total=400",
      "52.5% 210 2 pay charge",
      "27.5% 110 3 web checkout",
      "20.0% 80 1 db query",
    ]

    expect ask("BLAMED audit write") == ["OK 0 requests=0 skipped=0 total=0"]
  })
}

test "a job that differs from a span conflicts with it, and can lose" with scenarios {
  with_server(() => {
    send_spans([
      "SPAN e 1 - 0 50 api search",
      "SPAN e 2 1 10 90 cache fill",
      "JOB e 2 1 10 80 cache fill",
    ])
    expect ask("PATH e")
      == ["OK 2 conflicting total=50", "0 10 10 1 api search", "10 50 40 2 cache fill"]
  })
}

test "a job deeper down leaves its time to its parent" with scenarios {
  with_server(() => {
    send_spans([
      "SPAN d 1 - 0 50 api search",
      "SPAN d 2 1 10 40 cart load",
      "JOB d 3 2 20 30 cache fill",
    ])
    expect ask("PATH d") == [
      "OK 3 complete total=50",
      "0 10 10 1 api search",
      "10 40 30 2 cart load",
      "40 50 10 1 api search",
    ]
  })
}

test "a job that's a root is a request like any other" with scenarios {
  with_server(() => {
    send_spans([
      "JOB t 1 - 0 50 cron sweep",
      "SPAN t 2 1 10 50 db query",
      "JOB t 3 1 0 9 audit write",
    ])
    expect ask("TREE t")[1] == "0 1~ - 0 50 cron sweep"
    expect ask("PATH t")
      == ["OK 2 complete total=50", "0 10 10 1 cron sweep", "10 50 40 2 db query"]
    expect ask("SHARES")
      == ["OK 2 requests=1 skipped=0 total=50", "80.0% 40 1 db query", "20.0% 10 1 cron sweep"]
  })
}

test "a job that's refused starts no trace" with scenarios {
  with_server(() => {
    expect ask("JOB f 2 1 9 0 cache fill") == ["ERR bad_time"]
    expect ask("JOB f 0 1 0 9 cache fill") == ["ERR bad_id"]
    expect ask("JOB f 2") == ["ERR bad_arguments"]
    expect ask("TREE f") == ["ERR unknown_trace"]
  })
}

test "a job with no parent can be a second root" with scenarios {
  with_server(() => {
    send_spans(["SPAN r 1 - 0 100 web home", "JOB r 2 - 5 500 audit write"])
    expect ask("PATH r") == ["ERR many_roots"]
    expect ask("REQUESTS audit write") == ["OK 0 requests=0 skipped=1 total=0"]
    expect ask("REQUESTS min=101 web home") == ["OK 0 requests=0 skipped=0 total=0"]
  })
}
