// Lemmas about which spans descend from a root.
part of tree

pub proof fn child_descends_from_root(tree: Tree, id: SpanId) {
  require tree.spans.has(id)
  require if tree.spans[id].parent is some(parent) { descends_from_root(tree, parent) }
  claim descends_from_root(tree, id)

  if tree.spans[id].parent is some(parent) {
    prove every distance: Distance {
      if is_root_at(tree, parent, distance) { descends_from_root(tree, id) }
    } by {
      prove is_root_at(tree, id, Distance { generations: max(distance.generations, 0) + 1 })
    }
  }
}

// A search down from the roots has found them and the children of each span that it has seen, once
// each, and nothing else.
spec fn is_search(tree: Tree, seen: [SpanId], pending: [SpanId]) -> Bool {
  seen.all_distinct(id => id)
    and pending.all_distinct(id => id)
    and (every id in pending { tree.spans.has(id) and not seen.has(id) })
    and (every id in seen { tree.spans.has(id) and descends_from_root(tree, id) })
    and every id, span in tree.spans {
      (seen.has(id) or pending.has(id))
        == (if span.parent is some(parent) { seen.has(parent) } else { true })
    }
}

proof fn search_goes_on(tree: Tree, seen: [SpanId], pending: [SpanId], id: SpanId) {
  require is_search(tree, seen, pending + [id])
  claim is_search(tree, seen + [id], pending + tree.children_of(id))
  claim seen.size < tree.spans.size

  child_descends_from_root(tree, id)
  pigeonhole(seen + [id], each => each, tree.spans.keys())
}

// Counting the spans that were seen tells whether any was left out.
proof fn search_is_over(tree: Tree, seen: [SpanId]) {
  require is_search(tree, seen, [])
  claim (seen.size == tree.spans.size) == every id, _ in tree.spans { descends_from_root(tree, id) }

  pigeonhole(seen, id => id, tree.spans.keys())
  if every id, _ in tree.spans { descends_from_root(tree, id) } {
    prove every id, _ in tree.spans { seen.has(id) } by {
      prove every distance: Distance {
        if is_root_at(tree, id, distance) { seen.has(id) }
      } by {
        descendant_is_seen(tree, seen, id, distance.generations)
      }
    }

    pigeonhole(tree.spans.keys(), id => id, seen)
  }
}

proof fn descendant_is_seen(tree: Tree, seen: [SpanId], id: SpanId, generations: Int) {
  require is_search(tree, seen, []), is_root_at(tree, id, Distance { generations })
  claim seen.has(id)

  if generations > 0 and tree.spans[id].parent is some(parent) {
    descendant_is_seen(tree, seen, parent, generations - 1)
  }
}

// No span is met twice on the way up to a root.
pub proof fn depth_is_limited(tree: Tree, id: SpanId, generations: Int) {
  require descends_from_root(tree, id),
    generations >= 0,
    ancestor(tree, id, generations) is not none
  claim generations < tree.spans.size

  prove every distance: Distance {
    if is_root_at(tree, id, distance) { generations < tree.spans.size }
  } by {
    depth = max(distance.generations, 0)
    root_is_nearer(tree, id, depth, generations)
    root_is_near(tree, id, depth)
  }
}

proof fn root_is_near(tree: Tree, id: SpanId, depth: Int) {
  require depth >= 0, is_root_at(tree, id, Distance { generations: depth })
  claim depth < tree.spans.size

  prove every n in 0..=depth {
    ancestor(tree, id, n) is some(above) and tree.spans.has(above.id)
  } by {
    nearer_ancestor_exists(tree, id, depth, n)
  }

  prove every j in 0..=depth {
    every i in 0..j { ancestor(tree, id, i)?.id != ancestor(tree, id, j)?.id }
  } by {
    if ancestor(tree, id, i) is some(lower)
        and ancestor(tree, id, j) is some(upper)
        and lower.id == upper.id {
      root_is_nearer(tree, lower.id, depth - j, depth - i)
    }
  }

  pigeonhole(range_list(0, depth + 1), n => ancestor(tree, id, n)?.id else id, tree.spans.keys())
}

proof fn nearer_ancestor_exists(tree: Tree, id: SpanId, depth: Int, generations: Int) {
  require 0 <= generations <= depth, ancestor(tree, id, depth) is not none
  claim ancestor(tree, id, generations) is some(above) and tree.spans.has(above.id)

  if generations > 0 and tree.spans[id].parent is some(parent) {
    nearer_ancestor_exists(tree, parent, depth - 1, generations - 1)
  }
}

proof fn root_is_nearer(tree: Tree, id: SpanId, depth: Int, generations: Int) {
  require depth >= 0, generations >= 0, is_root_at(tree, id, Distance { generations: depth })
  claim if ancestor(tree, id, generations) is some(above) {
    generations <= depth
      and is_root_at(tree, above.id, Distance { generations: depth - generations })
  }

  if generations > 0 and tree.spans[id].parent is some(parent) {
    root_is_nearer(tree, parent, depth - 1, generations - 1)
  }
}
