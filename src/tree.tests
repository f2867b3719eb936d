// The topics are named "0", "1" and so on, and a parent of -1 stands for none.
fn pages_under(parents: [Int]) -> Map<Text, Page> {
  var pages = Map<Text, Page>()
  for id, above in parents {
    parent: Text? = if above < 0 { none } else { "{above}" }
    pages["{id}"] = Page { title: "T", is_procedure: false, parent, warnings: [], blocks: [] }
  }

  pages
}

// Returns none if the topic's parents never reach the top.
fn depth_of(id: Int, parents: [Int]) -> Int? {
  var at = id
  for depth in 0..parents.size {
    at = parents[at]
    if at < 0 { return depth }
  }

  none
}

test "a cycle is found just when a topic can't reach the top, however four topics are arranged" {
  parents = [each(-1..4), each(-1..4), each(-1..4), each(-1..4)]
  expect has_cycle(pages_under(parents)) == [0, 1, 2, 3].any(id => depth_of(id, parents) is none)
}

test "the outline has each topic that reaches the top, at its depth" {
  parents = [each(-1..4), each(-1..4), each(-1..4), each(-1..4)]
  depths = outline(pages_under(parents))
  for id in 0..4 { expect depths.get("{id}") == depth_of(id, parents) }
}

test "a very deep tree is told from a very long cycle, in either order" {
  size = 20_000
  step = each(1, size - 1)
  var parents = List.filled_by(size, id => (id + step) % size)
  expect has_cycle(pages_under(parents))
  parents[0] = -1
  expect not has_cycle(pages_under(parents))
}
