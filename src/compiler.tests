import ./samples { file_of, refusals, unseen_characters }

test "a file has just its model's topics and text" {
  topics = """
    @topic water: Water
    @if solo
    One litre.
    @else
    Two litres.
    @end
    @topic steam: Steam
    @for not solo
    @topic wand: Wand
    @under steam
    """
  solo = file_of(topics, "solo")
  expect solo.model_name == "Solo" and solo.topics.keys() == ["water"]
  expect solo.topics["water"].blocks.map(block => block.spans) == [[:words("One litre.")]]

  duo = file_of(topics, "duo")
  expect duo.topics.keys() == ["water", "steam", "wand"]
  expect duo.topics["water"].blocks.map(block => block.spans) == [[:words("Two litres.")]]
}

test "a topic can't be for a model that its parent isn't for" {
  topics = "@topic a: A\n@for duo\n@topic b: B\n@under a\n@for solo duo"
  expect refusals(topics, "solo") == ["m:3: its parent 'a' is excluded"]
  expect refusals(topics, "duo") == []
}

test "a link to an excluded or unknown topic is refused, unless the model leaves the link out" {
  topics = """
    @topic steam: Steam
    @for not solo
    @topic a: A
    @if duo
    Use [[steam]].
    @end
    @item Or [[steam|this]].
    @if pro
    [[stean]]
    @end
    """
  expect refusals(topics, "solo") == ["m:7: the linked topic 'steam' is excluded"]
  expect refusals(topics, "duo") == []
  expect refusals(topics, "pro") == ["m:9: the linked topic 'stean' doesn't exist"]
}

const warned = """
  @procedure p: P
  @step Open it.
  @requires hot hot
  @if not solo
  @requires steam
  @end
  @warning hot: Hot
  It burns.
  @warning steam: Steam
  """

test "a file has the warnings that its topics require, once each, and no others" {
  solo = file_of("{warned}\nIt scalds.", "solo")
  expect solo.topics["p"].warnings == ["hot"] and solo.warnings.keys() == ["hot"]
  expect file_of("{warned}\nIt scalds.", "duo").topics["p"].warnings == ["hot", "steam"]
}

test "a required warning that's excluded, empty or unknown, or has a broken link, is refused" {
  expect refusals("{warned}\n@for pro\nIt scalds.", "duo")
    == ["m:5: the required warning 'steam' is excluded"]
  expect refusals("{warned}\n@if pro\nIt scalds.\n@end", "duo")
    == ["m:9: the warning 'steam' has no text"]
  expect refusals("{warned}\nSee [[x]].", "duo") == ["m:10: the linked topic 'x' doesn't exist"]
  expect refusals("@procedure p: P\n@requires p") == ["m:2: the required warning 'p' doesn't exist"]
}

test "no-break spaces neither hide a @requires line nor count as a warning's text" {
  procedure = "@procedure p: P\n\u{a0}\u{a0}@requires w\n@step Go.\n@warning w: W"
  expect file_of("{procedure}\nHot.").topics["p"].warnings == ["w"]
  expect refusals("{procedure}\n\u{a0}") == ["m:4: the warning 'w' has no text"]
}

// Deleting the sign from "⚠️" can leave its second half, U+FE0F, which can't be seen.
test "what's left of an emoji neither hides a @requires line nor counts as a warning's text" {
  procedure = "@procedure p: P\n\u{fe0f}@requires w\n@step Go.\n@warning w: W"
  expect file_of("{procedure}\nHot.").topics["p"].warnings == ["w"]
  expect refusals("{procedure}\n\u{fe0f}") == ["m:4: the warning 'w' has no text"]
}

test "nothing that can't be seen changes what a directive, a comment or a blank line does" {
  lines = [
    "@procedure p: P", "@requires w", "// To do", "@step Go.", "", "@warning w: W", "@item Hot.",
  ]
  plain = file_of(lines.join("\n"))
  for unseen in unseen_characters() {
    expect file_of(lines.map(line => unseen + line).join("\n")) == plain
  }
}

test "each model's text has its own values" {
  topics = """
    @value torque for solo: 25 Nm
    @value torque for not solo: 40 Nm
    @warning w: W
    Never pass \{\{torque}}.
    @procedure p: P
    @requires w
    @step Use [[p|\{\{torque}}]].
    """
  (model, torque) = each(("solo", "25 Nm"), ("duo", "40 Nm"), ("pro", "40 Nm"))
  file = file_of(topics, model)
  expect file.warnings["w"].blocks[0].spans == [:words("Never pass {torque}.")]
  expect file.topics["p"].blocks[0].spans == [:words("Use "), :link("p", torque), :words(".")]
}

test "a model needs a value just where its file would use it" {
  topics = """
    @value v for pro: V
    @warning w: W
    Mind \{\{v}}.
    @topic a: A
    @if not solo
    @requires w
    @item See
    [[a|\{\{v}}]] and [[gone]].
    @end
    @topic b: B
    @for pro
    \{\{v}}
    """
  expect refusals(topics, "solo") == []
  expect refusals(topics, "pro") == ["m:7: the linked topic 'gone' doesn't exist"]
  expect refusals(topics, "duo") == [
    "m:7: the linked topic 'gone' doesn't exist",
    "m:7: the value 'v' has no line",
    "m:3: the value 'v' has no line",
  ]
}

const titled = """
  @value v for pro: V
  @warning w: Hot \{\{v}}
  Hot.
  @topic a: \{ \{\{ v }} }} [[a]] \\\{\{v}}
  @requires w
  @index \{\{v}}
  @if pro
  @index other \{\{v}}
  @end
  """

test "titles use values, and still have no links or escapes" {
  file = file_of(titled, "pro")
  expect file.warnings["w"].title == "Hot V" and file.topics["a"].title == `{ V }} [[a]] \V`
}

test "a value that a title or an index term lacks is reported at that line" {
  expect Set.of(refusals(titled, "solo")).keys()
    == [4, 6, 2].map(line => "m:{line}: the value 'v' has no line")
}
