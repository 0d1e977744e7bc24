// Words the answers that readers get. README.md describes their columns.
import ./critical_path { Piece }
import ./outline { Row }
import ./span { SpanId }
import ./tree { Tree }

pub fn tree_reply(tree: Tree) -> Text {
  listing(tree.status().name, outline.rows(tree).map(row => tree_line(tree, row)))
}

fn tree_line(tree: Tree, row: Row) -> Text {
  span = tree.spans.get(row.id) else return "{row.depth} {hex(row.id)} missing"
  parent = span.parent.map(id => hex(id)) else "-"
  "{row.depth} {hex(row.id)} {parent} {span.start} {span.end} {span.operation}"
}

pub fn path_reply(tree: Tree) -> Text {
  lines = critical_path.find(tree).map(piece => path_line(tree, piece))
  listing("{tree.status().name} total={tree.root().duration()}", lines)
}

fn path_line(tree: Tree, piece: Piece) -> Text {
  operation = tree.spans[piece.span].operation
  "{piece.start} {piece.end} {piece.length()} {hex(piece.span)} {operation}"
}

// The first line says how many follow it, so that a client knows where the reply ends.
fn listing(summary: Str, lines: [Text]) -> Text {
  var reply = "OK {lines.size} {summary}\n"
  for line in lines { reply.add("{line}\n") }
  reply
}

fn hex(id: SpanId) -> Text { id.to_radix(16) }
