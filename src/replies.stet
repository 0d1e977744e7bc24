// Words the answers that readers get. README.md describes their columns.
import ./critical_path { Piece }
import ./outline { Row }
import ./roster { Entry, Roster }
import ./shares { Tally }
import ./span { Operation, SpanId }
import ./tree { Tree }

// If senders put ids in their operations' names, there are as many operations as spans.
const max_share_lines = 1_000

pub fn tree_reply(tree: Tree) -> Text {
  listing(tree.status().name, outline.rows(tree).map(row => tree_line(tree, row)))
}

fn tree_line(tree: Tree, row: Row) -> Text {
  span = tree.spans.get(row.id) else return "{row.depth} {hex(row.id)} missing"
  parent = span.parent.map(id => hex(id)) else "-"
  mark = if span.is_job { "~" } else { "" }
  "{row.depth} {hex(row.id)}{mark} {parent} {span.start} {span.end} {span.operation}"
}

pub fn path_reply(tree: Tree) -> Text {
  lines = critical_path.find(tree).map(piece => path_line(tree, piece))
  listing("{tree.status().name} total={tree.root().duration()}", lines)
}

fn path_line(tree: Tree, piece: Piece) -> Text {
  operation = tree.spans[piece.span].operation
  "{piece.start} {piece.end} {piece.length()} {hex(piece.span)} {operation}"
}

pub fn shares_reply(tally: Tally, skipped: Size, max_lines: Size = max_share_lines) -> Text {
  largest = tally.largest(max_lines)
  var lines = largest.map(operation => share_line(tally, operation))
  rest = tally.total - largest.sum(operation => tally.shares[operation].time)
  if rest > 0 { lines.push("{percent(rest, tally.total)} {rest} others") }

  listing(report_summary(tally.requests, skipped, tally.total), lines)
}

fn share_line(tally: Tally, operation: Operation) -> Text {
  share = tally.shares[operation]
  "{percent(share.time, tally.total)} {share.time} {share.requests} {operation}"
}

pub fn requests_reply(roster: Roster, skipped: Size, limit: Size) -> Text {
  lines = roster.leaders(limit).map(at => request_line(roster.entries[at]))
  listing(report_summary(roster.entries.size, skipped, roster.total), lines)
}

pub fn blamed_reply(roster: Roster, skipped: Size, limit: Size) -> Text {
  lines = roster.leaders(limit).map(at => blamed_line(roster.entries[at]))
  listing(report_summary(roster.entries.size, skipped, roster.total), lines)
}

fn blamed_line(entry: Entry) -> Text { "{entry.time} {request_line(entry)}" }

fn request_line(entry: Entry) -> Text {
  "{entry.root.duration()} {entry.root.start} {entry.trace} {entry.root.operation}"
}

fn report_summary(requests: Size, skipped: Size, total: i128) -> Text {
  "requests={requests} skipped={skipped} total={total}"
}

// Rounds to the nearest tenth.
fn percent(part: i128, whole: i128) -> Text {
  require whole > 0

  tenths = (part * 1_000 + whole / 2) / whole
  "{tenths / 10}.{tenths % 10}%"
}

// The first line says how many follow it, so that a client knows where the reply ends.
fn listing(summary: Str, lines: [Text]) -> Text {
  var reply = "OK {lines.size} {summary}\n"

  // Growing a large reply would copy it, which memory.stet leaves no room for.
  reply.reserve(lines.sum(line => line.size + 1))
  for line in lines { reply.add("{line}\n") }
  reply
}

fn hex(id: SpanId) -> Text { id.to_radix(16) }
