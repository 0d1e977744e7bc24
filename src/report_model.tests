// A slow model of the three reports. It knows a trace only by its replies to TREE and PATH.

pub data Root { start: Int, duration: Int, operation: Text }

// `times` has each operation's time on the path.
pub data Trace { id: Text, is_complete: Bool, roots: List<Root>, times: Map<Text, Int> }

pub data Query { bounds: List<(Text, Int)>, root: Text?, tenths: Int? }

fn number(word: Str) -> Int { word.to_int() else panic("{word} isn't a number") }

pub fn read_trace(id: Str, tree: [Text], path: [Text]) -> Trace {
  var roots = List<Root>(), times = Map<Text, Int>()
  for line in tree[1..] {
    if line.words().list() is [_, _, "-", start, end, service, name] {
      duration = number(end) - number(start)
      roots.push(Root { start: number(start), duration, operation: "{service} {name}" })
    }
  }

  for line in path[1..] {
    [_, _, length, _, service, name] = line.words().list() else panic("a piece has six columns")
    times.get_or_insert("{service} {name}", 0) += number(length)
  }

  Trace { id, is_complete: tree[0].ends_with(" complete"), roots, times }
}

pub fn Query.words(self) -> Text {
  var words = @bounds.map(((name, value)) => "{name}={value}")
  if @tenths is some(tenths) { words.push("slowest={tenths / 10}.{tenths % 10}") }
  if @root is some(root) { words.push(root) }
  words.join(" ")
}

fn Query.passes(self, root: Root) -> Bool {
  (@root is none or @root == root.operation) and @bounds.all(((name, value)) => match name {
    "from" => root.start >= value
    "to" => root.start < value
    "min" => root.duration >= value
    "max" => root.duration <= value
    else => panic("{name} isn't a bound")
  })
}

// Takes the slowest that's left, until there are enough.
fn Query.chosen(self, traces: [Trace]) -> List<Trace> {
  var left = traces.filter(trace => trace.is_complete and @passes(trace.roots[0]))
  wanted = left.size * (@tenths else 1_000)
  var chosen = List<Trace>()
  while chosen.size * 1_000 < wanted {
    longest = left.map(trace => trace.roots[0].duration).max()
    first = left.filter(trace => trace.roots[0].duration == longest).map(trace => trace.id).min()
    chosen.append(left.filter(trace => trace.id == first))
    left.retain(trace => trace.id != first)
  }

  chosen
}

fn Query.reply(self, traces: [Trace], times: [Int], lines: [Text]) -> List<Text> {
  skipped = traces.count(trace => {
    not trace.is_complete and (trace.roots.is_empty() or trace.roots.any(root => @passes(root)))
  })

  var reply: List<Text> = [
    "OK {lines.size} requests={times.size} skipped={skipped} total={times.sum()}",
  ]
  reply.extend(lines)
  reply
}

fn Trace.line(self) -> Text {
  "{@roots[0].duration} {@roots[0].start} {@id} {@roots[0].operation}"
}

pub fn Query.requests(self, traces: [Trace], limit: Size) -> List<Text> {
  chosen = @chosen(traces)
  lines = chosen.first_items(limit).map(trace => trace.line())
  @reply(traces, chosen.map(trace => trace.roots[0].duration), lines)
}

pub fn Query.blamed(self, traces: [Trace], operation: Str, limit: Size) -> List<Text> {
  var blamed = @chosen(traces).filter(trace => trace.times.has(operation))
  blamed.sort_by(trace => (-trace.times[operation], trace.id[..]))
  lines = blamed.first_items(limit).map(trace => "{trace.times[operation]} {trace.line()}")
  @reply(traces, blamed.map(trace => trace.times[operation]), lines)
}

pub fn Query.shares(self, traces: [Trace]) -> List<Text> {
  chosen = @chosen(traces)
  var times = Map<Text, List<Int>>()
  for trace in chosen {
    for operation, time in trace.times { times.get_or_insert(operation, []).push(time) }
  }

  durations = chosen.map(trace => trace.roots[0].duration)
  lines = times.keys().sorted_by(name => (-times[name].sum(), name[..])).map(name => {
    tenths = (2_000 * times[name].sum() / durations.sum() + 1) / 2
    "{tenths / 10}.{tenths % 10}% {times[name].sum()} {times[name].size} {name}"
  })

  @reply(traces, durations, lines)
}
