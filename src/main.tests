// These tests run the real main on a simulated network and clock.
import server/scenarios { checkpoint, send_sigterm, write_bytes }

fn with_server(scenario: fn()) {
  scenarios.run(main, settings: ["--listen", "127.0.0.1:8090"], scenario)
}

// Sends text on the named connection, which stays open, and returns what arrives within a second.
fn send(connection: Str, text: Str) -> Text {
  write_bytes(connection, text, 1s).bytes().utf8_lossy()
}

test "a bad span doesn't lose the ones behind it" with scenarios {
  with_server(() => {
    expect send("a", "SPAN t 1 - 9 0 web home\nSPAN t 1 - 0 9 web home\n") == "ERR bad_time\nOK\n"
    expect send("a", "SPAN t 2 1 0 9 db {"x".repeat(5_000)}\nSPAN t 2 1 0 9 db query\n")
      == "ERR line_too_long\nOK\n"
  })
}

test "a line that isn't a command closes the connection" with scenarios {
  with_server(() => {
    reply = write_bytes("a", "HELO there\nSPAN t 1 - 0 9 web home\n", 1s)
    expect reply.bytes() == "ERR unknown_command\n"
    expect reply.is_closed()
  })
}

test "a shutdown doesn't wait for an idle client" with scenarios {
  with_server(() => {
    expect send("a", "SPAN t 1 - 0 9 web home\n") == "OK\n"
    since = checkpoint()
    send_sigterm()
    expect since.exit_codes() == [0]
    elapsed_ms = checkpoint().at - since.at
    expect elapsed_ms < 1000
  })
}
