// Gives a 256 MB server a long and varied past, and checks its reports against the traces it kept.
import random
import tasks
import ./client { ask, expect_summary, send_spans }

const budget = 58 << 20  // README.md says that spans get this much of the memory.
const long_traces = 10

// What the short requests look like for a while.
pub data Shape { id_size: Size, name_size: Size, trace_size: Size, has_own_names: Bool }

pub fn draw_shape(edit rng: random.Rng) -> Shape {
  Shape {
    id_size: if rng.below(3) == 0 { 8 + rng.below(249) } else { 8 },
    name_size: 8 + rng.below(249),
    trace_size: 1 + rng.below(1 << rng.below(7)),
    has_own_names: rng.below(4) > 0,
  }
}

// How much of the budget one request counts as.
fn Shape.trace_bytes(self) -> Size { 448 + 4 * @id_size + @trace_size * (256 + 2 * @name_size) }

data Sent { id: Text, bytes: Size }

pub type History { gap: Size, requests: List<Sent> = [], spans: Size = 0 }

// Starts some long traces, which get one span in every `gap`, and so outlive the short requests.
pub fn History.new(gap: Size = 100) -> History {
  send_spans(List.filled_by(long_traces, long => "long{long} 1 - 0 10000000 batch run"))
  History { gap }
}

pub fn History.refill(edit self, shape: Shape) {
  for batch in @next_spans(shape).chunks(10_000) { send_spans(batch) }
}

// Returns the spans of enough requests to push out all the earlier ones.
pub fn History.next_spans(edit self, shape: Shape) -> List<Text> {
  var lines = List<Text>()
  bytes = shape.trace_bytes()
  for _ in 0..(budget + budget / 8) / bytes {
    id = @requests.size.zero_pad(shape.id_size)
    for number in 1..=shape.trace_size {
      @spans += 1
      name = (if shape.has_own_names { @spans } else { 0 }).zero_pad(shape.name_size)
      place = if number == 1 { "- 0 100" } else { "1 {number} {number + 1}" }
      lines.push("{id} {number.to_radix(16)} {place} {name} {name}")
      if @spans % @gap == 0 {
        long = "long{@spans / @gap % long_traces}"
        lines.push("{long} {@spans.to_radix(16)} 1 {@spans} {@spans + 1} {name} {name}")
      }
    }

    @requests.push(Sent { id, bytes })
  }

  lines
}

// Each report covers exactly the traces that are kept, and drops none of them.
pub fn History.check_reports(self) {
  kept = @kept_when_settled()
  bytes = @requests.last_items(kept).sum(request => request.bytes)
  if bytes < budget / 3 { panic("only {bytes} bytes of requests were kept") }

  long_time = long_traces * 10_000_000
  all = "requests={kept + long_traces} skipped=0 total={kept * 100 + long_time}"
  for request in ["SHARES", "SHARES slowest=100"] {
    summary = ask(request)
    if not summary.ends_with(" {all}") { panic("{request} gave {summary}, and not {all}") }
  }

  expect_summary("REQUESTS slowest=100 limit=1000", "OK 1000 {all}")
  expect_summary(
    "BLAMED batch run",
    "OK {long_traces} requests={long_traces} skipped=0 total={long_time - @spans / @gap}",
  )
  if @kept_when_settled() != kept { panic("asking for a report dropped traces") }
}

fn History.kept_when_settled(self) -> Size {
  loop {
    before = @kept()
    _ = tasks.sleep(200ms)
    if @kept() == before { return before }
  }
}

// The short requests that are kept are the newest.
fn History.kept(self) -> Size {
  @requests.size - @requests.partition_point(request => ask("TREE {request.id}").starts_with("ERR"))
}
