// Starts the built server for the scripts, and talks to it. The program's path is in PROGRAM, and a
// free port is in PORT.
import exec
import net
import settings
import tasks
import unix
import server/listener { Connection }

fn port() -> net.Port { settings.port("PORT") else panic("PORT isn't set") }

pub fn with_server(memory: Setting, flags: [Text], run_checks: fn()) {
  program = Env.get("PROGRAM") else panic("PROGRAM isn't set")
  command = exec.any_program(program, ["--listen", "127.0.0.1:{port()}"] + flags)
  start = exec.Start {
    output: :pipe,
    error: :inherit,
    settings: [exec.EnvVar { name: "STET_MEMORY", value: memory }],
  }

  :started(server) = exec.start(command, start) else panic("the server didn't start")
  if Exec.stream(server, :output)?.next() is none { panic("the server didn't start") }

  run_checks()

  // On Windows, :term is a kill.
  stopped = exec.stop(server, :term, 10s)
  if stopped is not :exited(0) and Process.system() is not :windows {
    panic("the server didn't stop cleanly")
  }
}

pub fn megabytes_in(memory: Setting) -> Int {
  memory.trim_suffix("M").to_int() else panic("{memory} isn't in megabytes")
}

pub fn connect() -> net.Conn {
  net.connect("127.0.0.1", port()) catch _ { panic("can't connect") }
}

fn talk_on<R: Owned>(
  socket: net.Conn,
  talk: fn(edit Connection) -> R fails listener.EndReason,
) -> R {
  var connection = listener.wrap_outgoing(socket.id(), 60s)
  talk(edit connection) catch _ { panic("the server ended a connection") }
}

// Sends a request, and returns its connection without reading the reply.
pub fn ask_and_stall(request: Str) -> net.Conn {
  socket = connect()
  _ = Net.write(socket, "{request}\n")
  socket
}

// Sends a request and closes the sending side. Returns all that comes before the server closes.
pub fn ask_and_hang_up(request: Str) -> Text {
  socket = ask_and_stall(request)
  Net.shutdown(socket)
  var reply = List<u8>()
  loop {
    match net.read_or_idle(socket, edit reply, 1 << 16, 60s) {
      :ok(_) => {}
      :closed => return reply.utf8_lossy()
      else => panic("the server left a connection open")
    }
  }
}

// What a sender writes on one connection. Each span is a line without its command.
pub data Batch {
  spans: [Text],
  command: Str = "SPAN",
  may_be_dropped: Bool = false,  // Otherwise each span has to get an OK.
  unfinished: Str = "",          // the start of one more line
}

// Checks each span's reply. Returns the open connection, or none if the server had no room for it.
pub fn Batch.send_and_stay(self) -> net.Conn? {
  socket = connect()
  is_admitted = talk_on(socket, connection => {
    connection.send(@spans.map(span => "{@command} {span}\n").join("") + @unfinished)
    for at, _ in @spans {
      reply = connection.read_line(1_024)
      if at == 0 and reply == "ERR busy" { return false }
      is_expected = reply == "OK" or (@may_be_dropped and reply == "ERR dropped")
      if not is_expected { panic("a span got {reply.utf8_lossy()}") }
    }

    true
  })

  if is_admitted { socket } else { none }
}

pub fn send_spans(spans: [Text], command: Str = "SPAN", may_be_dropped: Bool = false) {
  batch = Batch { spans, command, may_be_dropped }
  if batch.send_and_stay() is none { panic("a sender got ERR busy") }
}

// Adds senders a group at a time, until a whole group is refused. Each sends the batch and stays
// connected. `after_group` is told how many there are so far.
pub fn fill_with_idle_senders(
  batch: Batch,
  group_size: Size,
  after_group: fn(Size),
) -> List<net.Conn> {
  var senders = List<net.Conn>()
  loop {
    before = senders.size
    for sender in take tasks.map_index(group_size, _ => batch.send_and_stay()) {
      if take sender is some(socket) { senders.push(socket) }
    }

    after_group(senders.size)
    if senders.size == before { return senders }
  }
}

// Reads the whole reply, and returns its first line.
pub fn ask(request: Str) -> Text { ask_on(connect(), request) }

pub fn ask_on(socket: net.Conn, request: Str) -> Text {
  talk_on(socket, connection => {
    connection.send("{request}\n")
    summary = connection.read_line(1_024).utf8_lossy()
    if summary.words().list() is ["OK", word, ..] {
      count = word.to_int() else panic("a listing has no count")
      for _ in 0..count { _ = connection.read_line(1_024) }
    }

    summary
  })
}

pub fn expect_summary(request: Str, expected: Str) {
  expect_summary_on(connect(), request, expected)
}

pub fn expect_summary_on(socket: net.Conn, request: Str, expected: Str) {
  summary = ask_on(socket, request)
  if summary != expected { panic("{request} gave {summary}, and not {expected}") }
}

// Returns the number after `requests=` in a report's first line.
pub fn requests_in(summary: Str) -> Int? { summary.cut('=').1?.cut(' ').0.to_int() }
