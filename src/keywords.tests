import ./samples { manual_of }

const topics = """
  @topic a: A
  @index Water
  @index water
  @index Écran
  @if duo
  @index boiler
  @end
  @topic b: B
  @index WATER
  @index filter
  @topic c: C
  @for duo
  @index water
  @index steam
  """

fn listed(entries: [IndexEntry]) -> List<Text> {
  entries.map(entry => "{entry.term}: {entry.topics.join(" ")}")
}

test "the index is sorted and merged, and has only the model's terms and topics" {
  expect listed(index(manual_of(topics), "solo")) == ["Écran: a", "filter: b", "Water: a b"]
  expect listed(index(manual_of(topics), "duo"))
    == ["boiler: a", "Écran: a", "filter: b", "steam: c", "Water: a b c"]
}

test "a search ignores case and accents" {
  entries = index(manual_of(topics), "solo")
  expect listed(search(entries, "TER")) == ["filter: b", "Water: a b"]
  expect listed(search(entries, "ecr")) == ["Écran: a"]
  expect search(entries, "") == entries
}

test "terms are merged, sorted and searched once they're filled in" {
  source = manual_of("""
    @value oil for solo: Zeta 32
    @value oil for not solo: Arctic 46
    @topic a: A
    @index \{\{oil}}
    @index drain
    @topic b: B
    @index arctic 46
    """)
  expect listed(index(source, "solo")) == ["arctic 46: b", "drain: a", "Zeta 32: a"]
  expect listed(index(source, "duo")) == ["Arctic 46: a b", "drain: a"]
  expect listed(search(index(source, "solo"), "zeta")) == ["Zeta 32: a"]
  expect search(index(source, "solo"), "oil") == []
}
