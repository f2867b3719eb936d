import ./samples { manual_of }

const topics = """
  @topic a: A
  @index Water
  @index water
  @index Écran
  @if duo
  @index boiler
  @end
  @topic b: B
  @index WATER
  @index filter
  @topic c: C
  @for duo
  @index water
  @index steam
  """

fn listed(entries: [IndexEntry]) -> List<Text> {
  entries.map(entry => "{entry.term}: {entry.topics.join(" ")}")
}

test "the index is sorted and merged, and has only the model's terms and topics" {
  expect listed(index(manual_of(topics), "solo")) == ["Écran: a", "filter: b", "Water: a b"]
  expect listed(index(manual_of(topics), "duo"))
    == ["boiler: a", "Écran: a", "filter: b", "steam: c", "Water: a b c"]
}

test "a search ignores case and accents" {
  entries = index(manual_of(topics), "solo")
  expect listed(search(entries, "TER")) == ["filter: b", "Water: a b"]
  expect listed(search(entries, "ecr")) == ["Écran: a"]
  expect search(entries, "") == entries
}

test "terms are merged, sorted and searched once they're filled in" {
  source = manual_of("""
    @value oil for solo: Zeta 32
    @value oil for not solo: Arctic 46
    @topic a: A
    @index \{\{oil}}
    @index drain
    @topic b: B
    @index arctic 46
    """)
  expect listed(index(source, "solo")) == ["arctic 46: b", "drain: a", "Zeta 32: a"]
  expect listed(index(source, "duo")) == ["Arctic 46: a b", "drain: a"]
  expect listed(search(index(source, "solo"), "zeta")) == ["Zeta 32: a"]
  expect search(index(source, "solo"), "oil") == []
}

// A plain model of terms, which says by hand how each spelling is merged and sorted.
table Spelling  | written: Str | merged: Str | sorted: Str {
  sharp         | "ß"          | "ß"         | "ss"
  capital_sharp | "ẞ"          | "ß"         | "ss"
  double        | "ss"         | "ss"        | "ss"
  capitals      | "SS"         | "ss"        | "ss"
  long          | "ſ"          | "s"         | "s"
  ligature      | "ﬁ"          | "fi"        | "fi"
  letters       | "FI"         | "fi"        | "fi"
  composed      | "é"          | "é"         | "e"
  decomposed    | "E\u{301}"   | "é"         | "e"
  plain         | "e"          | "e"         | "e"
  next_word     | " e"         | " e"        | " e"
}

type Term = (Spelling, Spelling)

fn written(term: Term) -> Text { "Ma{term.0.written}{term.1.written}" }
fn merged(term: Term) -> Text { "ma{term.0.merged}{term.1.merged}" }
fn sorted(term: Term) -> Text { "ma{term.0.sorted}{term.1.sorted}" }

fn expect_index(terms: [Term]) {
  var text = "", expected = Map<Text, (Text, Text)>()
  for at, term in terms {
    text.add("@topic t{at}: T\n@index {written(term)}\n")
    expected.get_or_insert(merged(term), (sorted(term), "{written(term)}:")).1.add(" t{at}")
  }

  expect listed(index(manual_of(text), "solo"))
    == expected.values().sorted_by(entry => entry.0).map(entry => entry.1)
}

// Every term follows the generated ones, which decide what comes first.
test "terms share an entry just if they're the same word, and ties keep the manual's order" (
  first: List<Term>,
) {
  expect_index(first)
  expect_index(first + Spelling.all.flat_map(one => Spelling.all.map(other => (one, other))))
}
