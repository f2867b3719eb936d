// The contents tree, which a help file stores as the parent of each page.
import ./help_file { Page }

// Going up from any topic comes to an end.
pub spec fn is_acyclic(pages: Map<Text, Page>) -> Bool {
  every ids: List<Text> {
    if is_endless(ids, pages) { ids.is_empty() }
  }
}

// Each of these topics is under one of them, as those on a cycle are.
pub spec fn is_endless(ids: [Text], pages: Map<Text, Page>) -> Bool {
  every id in ids { pages.get(id)?.parent is some(parent) and ids.has(parent) }
}

// No topic is climbed through twice, so a deep tree takes no longer than a wide one.
pub fn has_cycle(pages: Map<Text, Page>) -> Bool {
  claim result == not is_acyclic(pages)

  var cleared = Set<Text>()
  for start, _ in pages {
    invariant every id, page in pages { _rest.has(id) or page.parent is none or cleared.has(id) }
    invariant every ids: List<Text> {
      if is_endless(ids, pages) {
        every id in cleared { not ids.has(id) }
      }
    }

    var path = Set<Text>(), at = copy start
    while not cleared.has(at) and pages.get(at)?.parent is some(parent) {
      invariant at == start or path.has(start)
      invariant every id in path {
        pages.get(id)?.parent is some(above) and (above == at or path.has(above))
      }

      invariant every ids: List<Text> {
        if is_endless(ids, pages) and not ids.has(at) {
          every id in path { not ids.has(id) }
        }
      }

      if path.has(at) {
        prove is_endless(path.keys(), pages)
        return true
      }

      path.add(at)
      at = parent
    }

    cleared.add_all(path)
  }

  false
}
