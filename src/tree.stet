// The contents tree, which a help file stores as the parent of each page.
import ./help_file { Page }

// Going up from any topic comes to an end.
pub spec fn is_acyclic(pages: Map<Text, Page>) -> Bool {
  every ids: List<Text> {
    if is_endless(ids, pages) { ids.is_empty() }
  }
}

// Each of these topics is under one of them, as those on a cycle are.
pub spec fn is_endless(ids: [Text], pages: Map<Text, Page>) -> Bool {
  every id in ids { pages.get(id)?.parent is some(parent) and ids.has(parent) }
}

// No topic is climbed through twice, so a deep tree takes no longer than a wide one.
pub fn has_cycle(pages: Map<Text, Page>) -> Bool {
  claim result == not is_acyclic(pages)

  var cleared = Set<Text>()
  for start, _ in pages {
    invariant every id, page in pages { _rest.has(id) or page.parent is none or cleared.has(id) }
    invariant every ids: List<Text> {
      if is_endless(ids, pages) {
        every id in cleared { not ids.has(id) }
      }
    }

    var path = Set<Text>(), at = copy start
    while not cleared.has(at) and pages.get(at)?.parent is some(parent) {
      invariant at == start or path.has(start)
      invariant every id in path {
        pages.get(id)?.parent is some(above) and (above == at or path.has(above))
      }

      invariant every ids: List<Text> {
        if is_endless(ids, pages) and not ids.has(at) {
          every id in path { not ids.has(id) }
        }
      }

      if path.has(at) {
        prove is_endless(path.keys(), pages)
        return true
      }

      path.add(at)
      at = parent
    }

    cleared.add_all(path)
  }

  false
}

// Returns the depth of each topic, in the order of the contents.
pub fn outline(pages: Map<Text, Page>) -> Map<Text, Int> {
  claim if is_acyclic(pages) and has_parents(pages) {
    every id, _ in pages { result.has(id) }
  }

  children = children_by_parent(pages)
  var depths = Map<Text, Int>(), pending = List<(Text, Int)>()
  push_children(edit pending, children.get(none) else [], 0)
  while pending.pop() is some((id, depth)) {
    invariant every child, page in pages {
      if page.parent is not some(parent) or depths.has(parent) {
        depths.has(child) or is_pending(child, pending)
      }
    }

    depths[id] = depth
    push_children(edit pending, children.get(id) else [], depth + 1)
  }

  // A topic can only have been missed if its parent was too.
  prove if has_parents(pages) {
    is_endless(pages.keys().filter(id => not depths.has(id)), pages)
  }

  depths
}

spec fn has_parents(pages: Map<Text, Page>) -> Bool {
  every _, page in pages { page.parent is not some(parent) or pages.has(parent) }
}

spec fn is_pending(id: Str, pending: [(Text, Int)]) -> Bool {
  any each in pending { each.0 == id }
}

// The first child goes on top.
fn push_children(edit pending: List<(Text, Int)>, ids: [Text], depth: Int) {
  claim every id: Text {
    is_pending(id, pending) == (is_pending(id, old pending) or ids.has(id))
  }

  for _, id in reverse ids { pending.push((id, depth)) }
}

fn children_by_parent(pages: Map<Text, Page>) -> Map<Text?, List<Text>> {
  claim every id, page in pages { result.get(page.parent) is some(ids) and ids.has(id) }

  var children = Map<Text?, List<Text>>()
  for id, page in pages { children.get_or_insert(page.parent, []).push(id) }
  children
}
