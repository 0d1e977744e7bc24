// How lines are read, and when a connection is closed.
import server/scenarios { close, wait, write_bytes }
import /src/main { with_server }
import ./client { ask, send_spans }

table Line | words: Str                  | reply: Str {
  span     | "SPAN t 1 - 0 9 web home"   | "OK"
  job      | "JOB u 1 - 0 9 audit write" | "OK"
  tree     | "TREE known"                | "OK 1 complete\n0 1 - 0 9 web home"
  path     | "PATH known"                | "OK 1 complete total=9\n0 9 9 1 web home"
  report   | "SHARES min=10"             | "OK 0 requests=0 skipped=0 total=0"
  bad_span | "SPAN t"                    | "ERR bad_arguments"
  bad_read | "PATH unknown"              | "ERR unknown_trace"
  too_long | "SPAN t 3 1 0 9 db query"   | "ERR line_too_long"
  blank    | ""                          | "ERR unknown_command"
  spaces   | " \t\r"                     | "ERR unknown_command"
  sql      | " FROM t"                   | "ERR unknown_command"
  header   | "Host: x"                   | "ERR unknown_command"
}

test "a bad span doesn't lose the ones behind it" with scenarios {
  with_server(() => {
    expect ask("SPAN t 1 - 9 0 web home\nSPAN t 1 - 0 9 web home", "a") == ["ERR bad_time", "OK"]
    expect ask("SPAN t 2 1 0 9 db {"x".repeat(5_000)}\nSPAN t 2 1 0 9 db query", "a")
      == ["ERR line_too_long", "OK"]
  })
}

test "a first line that isn't a command closes the connection" with scenarios {
  with_server(() => {
    reply = write_bytes("a", "HELO there\nSPAN t 1 - 0 9 web home\n", 1s)
    expect reply.bytes() == "ERR unknown_command\n"
    expect reply.is_closed()
  })
}

test "a blank first line closes the connection too" with scenarios {
  with_server(() => {
    reply = write_bytes("a", "\nSPAN t 1 - 0 9 web home\n", 1s)
    expect reply.bytes() == "ERR unknown_command\n" and reply.is_closed()
    expect ask("TREE t") == ["ERR unknown_trace"]
  })
}

test "a line break in an operation doesn't lose the spans behind it" with scenarios {
  with_server(() => {
    spans = "SPAN q 1 - 0 100 web home\nSPAN q 2 1 0 10 db SELECT *\n FROM t"
    expect ask("{spans}\nSPAN q 3 1 10 100 pay charge", "a")
      == ["OK", "OK", "ERR unknown_command", "OK"]
    path: List<Text> = [
      "OK 2 complete total=100",
      "0 10 10 2 db SELECT *",
      "10 100 90 3 pay charge",
    ]
    expect ask("PATH q", "a") == path

    // A read's OK counts too.
    expect ask("PATH q\n\n\nJOB q 4 1 5 500 audit write", "b")
      == path + ["ERR unknown_command", "ERR unknown_command", "OK"]
    expect ask("TREE q", "b") == [
      "OK 4 complete",
      "0 1 - 0 100 web home",
      "1 2 1 0 10 db SELECT *",
      "1 4~ 1 5 500 audit write",
      "1 3 1 10 100 pay charge",
    ]
  })
}

test "a connection is only closed for a stray line that comes before any OK" (lines: List<Line>)
    with scenarios {
  with_server(() => {
    send_spans(["SPAN known 1 - 0 9 web home"])
    text = lines.map(line => "{line.words.pad_end(if line is :too_long { 2_000 } else { 0 })}\n")
    got = write_bytes("a", "{text.join("")}SPAN last 1 - 0 9 web home\n", 1s)

    replies = lines.map(line => "{line.reply}\n") + ["OK\n"]
    first_ok = replies.find_where(reply => reply.starts_with("OK")) else panic("the last one is")
    stray = replies[..first_ok].find("ERR unknown_command\n")
    answered = if stray is some(at) { at + 1 } else { replies.size }
    expect got.bytes().utf8_lossy() == replies[..answered].join("")
    expect got.is_closed() == (stray is not none)
    expect ask("TREE last")[0] == if stray is none { "OK 1 complete" } else { "ERR unknown_trace" }
  })
}

test "a web page can't send spans" with scenarios {
  with_server(() => {
    (opening, expected): (Text, Text) = each(
      ("HELLO\n", "ERR unknown_command\n"),
      ("SPAN w\n FROM t\n", "ERR bad_arguments\nERR unknown_command\n"),
      ("POST / HTTP/1.1\nHost: x\n\n", ""),
      ("SHARES /{"x".repeat(255)} HTTP/1.1\r\nHost: x\r\n\r\n", ""),
    )

    reply = write_bytes("a", "{opening}SPAN w 1 - 0 100 web home\n", 1s)
    expect reply.bytes().utf8_lossy() == expected and reply.is_closed()
    expect ask("TREE w") == ["ERR unknown_trace"]
  })
}

test "a line can have 1,024 bytes, and no more" with scenarios {
  with_server(() => {
    expect ask("{"SPAN t 1 - 0 9 web home".pad_end(1_024)}", "a") == ["OK"]
    expect ask("{"SPAN t 2 1 0 9 db query".pad_end(1_025)}", "a") == ["ERR line_too_long"]
    expect ask("TREE t") == ["OK 1 complete", "0 1 - 0 9 web home"]
  })
}

test "a line that comes in two parts has the same limit" with scenarios {
  with_server(() => {
    size = each(1_023, 1_024, 1_025)
    line = "{"SPAN t 2 1 0 9 db query".pad_start(size)}{each("\n", "\r\n")}"
    cut = each(1, size - 3, size, line.size - 1)
    first = write_bytes("a", "SPAN t 1 - 0 9 web home\n{line[..cut]}", 1s)
    second = write_bytes("a", "{line[cut..]}PATH t\n", 1s)
    expect first.bytes().utf8_lossy() + second.bytes().utf8_lossy()
      == if size <= 1_024 {
        "OK\nOK\nOK 1 complete total=9\n0 9 9 2 db query\n"
      } else {
        "OK\nERR line_too_long\nOK 1 complete total=9\n0 9 9 1 web home\n"
      }
  })
}

test "a span counts only once its whole line has come" with scenarios {
  with_server(() => {
    expect write_bytes("slow", "SPAN t 1 - 0 9 web ho", 1s).bytes() == ""
    expect write_bytes("cut-off", "SPAN t 2 1 0 9 db que", 1s).bytes() == ""
    close("cut-off")
    expect write_bytes("slow", "me\r\n", 1s).bytes() == "OK\n"
    expect ask("TREE t") == ["OK 1 complete", "0 1 - 0 9 web home"]
  })
}

test "a connection is closed after ten silent minutes" with scenarios {
  with_server(() => {
    expect ask("SPAN t 1 - 0 9 web home", "a") == ["OK"]
    wait(595s, jumps: 5)
    expect not write_bytes("a", "", 1s).is_closed()
    expect write_bytes("a", "", 10s).is_closed()
  })
}

test "a reader that takes none of its reply for 20 seconds is cut off" with scenarios {
  with_server(() => {
    send_spans(["SPAN t 1 - 0 9 {"s".repeat(256)} {"o".repeat(256)}"])
    pause = each(18s, 23s)
    _ = write_bytes("a", "TREE t\n".repeat(1_000), 0s)
    wait(pause)
    expect write_bytes("a", "", 1s).is_closed() == (pause > 20s)
  })
}

test "ERR dropped doesn't count as an OK" with scenarios {
  with_server(["--max-traces", "1"], () => {
    send_spans(["SPAN a 1 - 0 9 web home", "SPAN b 1 - 0 9 web home"])
    reply = write_bytes("a", "SPAN a 2 1 0 5 db query\n\nSPAN c 1 - 0 9 web home\n", 1s)
    expect reply.bytes() == "ERR dropped\nERR unknown_command\n" and reply.is_closed()
    expect ask("TREE c") == ["ERR unknown_trace"]
  })
}

test "a report is only taken for HTTP on a first line with single spaces" with scenarios {
  with_server(() => {
    reply = write_bytes("a", "SHARES web HTTP/2\n", 1s)
    expect reply.bytes() == "" and reply.is_closed()

    empty: List<Text> = ["OK 0 requests=0 skipped=0 total=0"]
    expect ask("SHARES web  HTTP/2", "b") == empty
    expect ask("SHARES", "c") == empty
    expect ask("SHARES web HTTP/2", "c") == empty
  })
}
