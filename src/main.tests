// Runs the real main on a simulated network and clock. The tests in scenes/ start it from here.
import server/scenarios { checkpoint, run_command, send_sigterm }
import ./scenes/client { ask }

// Runs a server that has the default limits, unless `flags` set others.
pub fn with_server(flags: [Text] = [], scene: fn()) {
  scenarios.run(main, settings: ["--listen", "127.0.0.1:8090"] + flags, scene)
}

test "a limit of zero is a bad option" with scenarios {
  scenarios.run(main, autostart: false, () => {
    flag = each("--max-spans", "--max-traces")
    expect run_command("--listen 127.0.0.1:8090 {flag} 0").exit_code == 2
  })
}

test "a shutdown doesn't wait for an idle client" with scenarios {
  with_server(() => {
    expect ask("SPAN t 1 - 0 9 web home", "a") == ["OK"]
    since = checkpoint()
    send_sigterm()
    expect since.exit_codes() == [0]
    elapsed_ms = checkpoint().at - since.at
    expect elapsed_ms < 1000
  })
}
