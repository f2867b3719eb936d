// Compares manuals that have groups and values with what a writer would have typed for each model.
import ./compiler { Refused }
import ./edition
import ./help_file { Block }
import ./samples { file_of, manual_of, spare_topic_requiring }
import ./sign_off

type Machine = solo | duo | pro
type Figure = oil | torque

const groups = "@group top: pro\n@group large: duo top\n@group ends: solo top\n"

table Scope  | grouped: Str | listed: Str {
  everywhere | "ends large" | "solo pro duo pro"
  large      | "large"      | "duo pro"
  small      | "not large"  | "not duo pro"
  middle     | "not ends"   | "not solo pro"
  not_top    | "not top"    | "not pro"
}

// Most of these would be notation if they were read again.
table Wording | plain: Str | escaped: Str {
  figure      | "1:40 Nm"  | "1:40 Nm"
  capital     | "É"        | "É"
  lower       | "é"        | "é"
  bracket     | "["        | `\[`
  backslash   | `\`        | `\\`
  braces      | `{a}}`     | `\{a}}`
  directive   | "@end"     | `\@end`
  comment     | "// |"     | `\// |`
}

// A value's text for solo, duo and pro.
type Given = (Wording?, Wording?, Wording?)

type Token = fixed(Wording) | spaced(Figure) | joined(Figure)
type Words { first: Token, second: Token? }
type Kind = paragraph | step | item | label | term | requires
type Line { scope: Scope, kind: Kind, words: Words }
type Lines = List<Line> where it.size <= 4
type Draft { scope: Scope, title: Words, lines: Lines, warning_title: Words, warning: Words }

// The plain and the escaped text of each value, or none to leave the values and groups in.
type Typed = Map<Figure, (Text, Text)>?

fn Words.source(self, typed: Typed, has_escapes: Bool) -> Text {
  tokens: List<Token> = if @second is some(second) { [@first, second] } else { [@first] }
  tokens
    .map(token => match token {
      :fixed(wording) => if has_escapes { "{wording.escaped}" } else { "{wording.plain}" }
      :spaced(figure) => " {mention(figure, typed, has_escapes)} "
      :joined(figure) => mention(figure, typed, has_escapes)
    })
    .join("")
}

fn mention(figure: Figure, typed: Typed, has_escapes: Bool) -> Text {
  texts = typed else return `{{` + figure.name + `}}`
  (plain, escaped) = texts[figure]
  if has_escapes { escaped } else { plain }
}

fn condition(scope: Scope, typed: Typed) -> Str {
  if typed is none { scope.grouped } else { scope.listed }
}

fn Draft.source(self, typed: Typed) -> Text {
  var text = "@warning w: {@warning_title.source(typed, false)}\n{@warning.source(typed, true)}\n"
    + spare_topic_requiring("w")
    + "@topic a: A\n@index é\n"
    + "@procedure x: {@title.source(typed, false)}\n@for {condition(@scope, typed)}\n"
  for line in @lines {
    words = line.words.source(typed, line.kind is not :term)
    written = match line.kind {
      :paragraph => "{words}\n{words}"
      :step => "@step {words}"
      :item => "@item {words}[[x]]{words}"
      :label => "[[a|{words}]]"
      :term => "@index {words}"
      :requires => "@requires w"
    }

    text.add("@if {condition(line.scope, typed)}\n{written}\n@end\n")
  }

  text
}

fn wording_for(given: Given, machine: Machine) -> Wording? {
  match machine {
    :solo => given.0
    :duo => given.1
    :pro => given.2
  }
}

fn marker(figure: Figure) -> Text { "<{figure.name}>" }

fn shows(blocks: [Block], mark: Str) -> Bool {
  blocks.any(block => block.spans.any(span => {
    span is :words(text) | :link(_, some(text)) and text.contains(mark)
  }))
}

// Finds the uses by typing a marker for each value, and looking for it in the file.
fn Draft.users(self, figure: Figure, machine: Machine) -> List<Text> {
  markers = Map.of(Figure.all, each => (each, (marker(each), marker(each))))
  file = file_of(@source(markers), machine.name)
  mark = marker(figure)
  warnings = file.warnings.keys().filter(id => {
    file.warnings[id].title.contains(mark) or shows(file.warnings[id].blocks, mark)
  })

  warnings + file.topics.keys().filter(id => {
    file.topics[id].title.contains(mark)
      or shows(file.topics[id].blocks, mark)
      or file.index.any(entry => entry.term.contains(mark) and entry.topics.has(id))
  })
}

fn value_lines(given: Map<Figure, Given>) -> Text {
  var lines = ""
  for figure, wordings in given {
    lines.add("@value {figure.name} for not ends duo: Nobody's\n")
    for machine in Machine.all {
      wording = wording_for(wordings, machine) else continue
      lines.add("@value {figure.name} for {machine.name}: {wording.plain}\n")
    }
  }

  lines
}

test "a file is what typing its values would give, or is refused if one would be missing" (
  draft: Draft,
  oil: Given,
  torque: Given,
) {
  given = Map<Figure, Given>.of_pairs([(:oil, oil), (:torque, torque)])
  source = groups + value_lines(given) + draft.source(none)
  for machine in Machine.all {
    missing = Figure.all.filter(figure => wording_for(given[figure], machine) is none)
    if missing.any(figure => not draft.users(figure, machine).is_empty()) {
      expect file_of(source, machine.name) fails Refused { .. }
      continue
    }

    typed = Map.of(Figure.all, figure => match wording_for(given[figure], machine) {
      some(wording) => (figure, ("{wording.plain}", "{wording.escaped}"))
      none => (figure, (marker(figure), marker(figure)))
    })

    expect help_file.encode(file_of(source, machine.name))
      == help_file.encode(file_of(draft.source(typed), machine.name))
  }
}

test "the report lists just the topics and warnings whose words a value would change" (
  draft: Draft,
) {
  source = manual_of(groups + "@value torque: T\n@value oil: T\n" + draft.source(none))
  expected = Figure.all.flat_map(figure => {
    ["{figure.name}"] + Machine.all.map(machine => {
      users = draft.users(figure, machine).join(", ")
      "  {machine.name}: T ({if users.is_empty() { "unused" } else { "in {users}" }})"
    })
  })

  expect sign_off.report(source, edition.compile(source, Map())) == expected
}
