// Checks the built server, for what a simulation can't show: real sockets and the largest sizes.
// The program's path is in PROGRAM, and a free port is in PORT.
import exec
import net
import settings
import unix

fn main() {
  program = Env.get("PROGRAM") else panic("PROGRAM isn't set")
  port = settings.port("PORT") else panic("PORT isn't set")
  command = exec.any_program(program, ["--listen", "127.0.0.1:{port}"])
  :started(server) = exec.start(command, exec.Start { output: :pipe, error: :inherit })
    else panic("the server didn't start")
  if Exec.stream(server, :output)?.next() is none { panic("the server didn't start") }

  var clients = List<net.Conn>()
  for _ in 0..100 { clients.push(net.connect("127.0.0.1", port)) }
  for client in clients { client.add("SPAN t 1 - 0 9 web home\n".bytes) }
  for client in clients {
    if (client.next() else []) != "OK\n" { panic("a span was refused") }
  }

  // On Windows, :term is a kill.
  stopped = exec.stop(server, :term, 10s)
  if stopped is not :exited(0) and Process.system() is not :windows {
    panic("the server didn't stop cleanly")
  }
}
