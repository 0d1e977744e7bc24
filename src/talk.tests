import tasks
import server/scenarios { wait, write_bytes }
import server/slots
import ./state { Limits }

with Shared = state.new(Limits { spans: 9, traces: 3 })

// Work takes no time in a scene, so a sleep stands in for another reader's long report.
fn serve_beside_slow_report() -> u8 {
  _ = tasks.all(
    () => listener.serve(
      "127.0.0.1",
      scenarios.port,
      options,
      _ => {},
      connection => handle_connection(edit connection),
      send_goodbye,
    ),
    () => slots.run_when_free("reports", () => 1, 1s, () => tasks.sleep(20s)),
  )

  0
}

test "earlier replies don't wait for a report's turn" with scenarios {
  scenarios.run(serve_beside_slow_report, () => {
    expect write_bytes("a", "SPAN t 1 - 0 9 web home\nPATH t\nSHARES\n", 1s).bytes()
      == "OK\nOK 1 complete total=9\n0 9 9 1 web home\n"

    wait(20s)
    expect write_bytes("a", "", 1s).bytes()
      == "OK 1 requests=1 skipped=0 total=9\n100.0% 9 1 web home\n"
  })
}
