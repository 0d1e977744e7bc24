// Lays a tree out as rows, with each span below its parent.
import ./span { SpanId }
import ./tree { Tree }

// If the tree has no span with this id, the row holds the place of a missing parent.
pub data Row { depth: Size, id: SpanId }

// Lists what's under the roots, then what's under the missing parents, and then any cycles.
pub fn rows(tree: Tree) -> List<Row> {
  var outline = Outline {}
  for id in by_start(tree, tree.roots()) + tree.missing_parents() { outline.add_branch(tree, id) }
  for id, _ in tree.spans {
    if not outline.listed.has(id) { outline.add_branch(tree, find_cycle_above(tree, id)) }
  }

  outline.rows
}

type Outline { rows: List<Row> = [], listed: Set<SpanId> = Set() }

fn Outline.add_branch(edit self, tree: Tree, top: SpanId) {
  var pending: List<Row> = [Row { depth: 0, id: top }]
  while pending.pop() is some(row) {
    if not @listed.add(row.id) { continue }
    @rows.push(row)
    for id in reverse by_start(tree, tree.children_of(row.id)) {
      pending.push(Row { depth: row.depth + 1, id })
    }
  }
}

fn by_start(tree: Tree, ids: [SpanId]) -> List<SpanId> {
  ids.sorted_by(id => (tree.spans[id].start, id))
}

// Returns the first span that's met twice on the way up.
fn find_cycle_above(tree: Tree, bottom: SpanId) -> SpanId {
  var seen = Set<SpanId>(), id: SpanId = bottom
  while seen.add(id) {
    id = tree.spans[id].parent else panic("a root's descendants have been listed already")
  }

  id
}
