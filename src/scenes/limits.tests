// Which traces the limits drop, and what their senders and readers are told.
import server/scenarios
import /src/main { with_server }
import ./client { ask, checkout, send_spans }

test "a dropped trace's late root isn't taken for a whole request" with scenarios {
  with_server(["--max-traces", "3"], () => {
    send_spans(checkout("t")[..5])
    for trace_id in ["u", "v", "w"] { send_spans(["SPAN {trace_id} 1 - 0 9 web home"]) }
    expect ask("SPAN t a - 0 100 web POST /checkout", "web") == ["ERR dropped"]
    expect ask("JOB t a - 0 100 web POST /checkout", "web") == ["ERR dropped"]
    expect ask("PATH t") == ["ERR dropped"]
    expect ask("SHARES") == ["OK 1 requests=3 skipped=0 total=27", "100.0% 27 3 web home"]
  })
}

test "--max-spans limits all the traces, and each one" with scenarios {
  with_server(["--max-spans", "7"], () => {
    send_spans(checkout("t"))
    send_spans(checkout("u")[..1])
    expect ask("TREE t")[0] == "OK 6 complete"

    send_spans(checkout("u")[1..2])
    expect ask("TREE t") == ["ERR dropped"]

    send_spans(checkout("u")[2..] + ["SPAN u 1 a 0 1 db query"])
    expect ask("TREE u")[0] == "OK 7 complete"
    expect ask("SPAN u 2 a 1 2 db query", "db") == ["ERR dropped"]
  })
}
