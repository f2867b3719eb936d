import ./help_file { BlockKind }
import ./samples { file_of }

const nested = """
  @topic use: Use
  @topic care: Care
  @topic milk: Milk
  @under use
  @topic wand: Wand
  @under milk
  @for not solo
  @topic tea: Tea
  @under use
  """

test "the contents are a tree, with siblings in the manual's order" {
  expect contents(file_of(nested, "duo")) == [
    "Coffee, edition 1, for the Duo",
    "",
    "Use [use]",
    "  Milk [milk]",
    "    Wand [wand]",
    "  Tea [tea]",
    "Care [care]",
  ]
}

test "a topic names its parent and its children" {
  expect topic(file_of(nested, "duo"), "milk")
    == ["Milk", "====", "In: Use [use]", "", "In this section:", "  Wand [wand]"]
  expect topic(file_of(nested, "solo"), "milk") == ["Milk", "====", "In: Use [use]"]
}

test "steps are numbered for the model, and go on after a paragraph" {
  topics = """
    @procedure p: Réglage
    @step Start.
    @if duo
    @step Steam.
    @end
    Wait.
    @step Stop.
    @item Gently.
    """
  expect topic(file_of(topics), "p")
    == ["Réglage", "=======", "", " 1. Start.", "", "Wait.", "", " 2. Stop.", "  - Gently."]
}

test "long text wraps at 80 columns, under its marker" {
  word = "é".repeat(37)
  expect wrap("  - ", "{word} {word}é x", page_width) == ["  - {word} {word}é", "    x"]
}

test "a link shows its label or its topic's title, and the id to look up" {
  file = file_of("@topic a: A\nSee [[b]], or [[b|this]].\n@topic b: Boiler")
  expect topic(file, "a").last() == "See Boiler [b], or this [b]."
}

test "warnings come before all of a procedure's text, wherever they were required" {
  topics = """
    @warning hot: Hot parts
    Let it cool.
    @item See [[p]].
    @procedure p: Open
    First this.
    @step Lift.
    @requires hot
    """
  expect topic(file_of(topics), "p").join("\n") == """
    Open
    ====

    ! WARNING: Hot parts
    !
    ! Let it cool.
    !
    !   - See Open [p].

    First this.

     1. Lift.
    """
}

test "one step keeps its number, and has no list of subtopics" {
  topics = """
    @topic top: Top
    @procedure p: P
    @under top
    First this.
    @step Start.
    @step Stop.
    @item Gently.

    Wait.
    @topic child: Child
    @under p
    """
  file = file_of(topics)
  expect topic(file, "p", step: 1)
    == ["P", "=", "In: Top [top]", "", "First this.", "", " 1. Start.", "", "Step 1 of 2."]
  expect topic(file, "p", step: 2)
    == ["P", "=", "In: Top [top]", "", " 2. Stop.", "  - Gently.", "", "Wait.", "", "Step 2 of 2."]
}

test "every step comes below its procedure's warnings" {
  file = file_of("@warning w: Hot\nWait.\n@procedure p: P\n@step Go.\n@step Go.\n@requires w")
  step: StepNumber = each(1, 2)
  expect topic(file, "p", step)
    == ["P", "=", "", "! WARNING: Hot", "!", "! Wait.", "", " {step}. Go.", "", "Step {step} of 2."]
}

test "buttons are listed in the order of their numbers" {
  expect buttons(file_of("@topic a: A\n@button 100\n@button 9")) == ["  9  A [a]", "100  A [a]"]
  expect buttons(file_of("")) == []
}

type WordSize = Int where 1 <= it <= 90

// The claims stop at the library that wraps text.
test "wrapping keeps every word of a warning, in order and inside its margin" (
  sizes: List<WordSize>,
) {
  text = (["Stop"] + sizes.map(size => "é".repeat(size))).join(" ")
  file =
    file_of("@warning w: {text}\n{text}\n@item {text}\n@procedure p: P\n@step Go.\n@requires w")
  lines = topic(file, "p")
  expect lines[..3] == ["P", "=", ""] and lines.last_items(2) == ["", " 1. Go."]

  marked = lines[3..lines.size - 2]
  expect marked.all(line => line.starts_with("!"))
  expect marked.map(line => line[1..]).join(" ").words().list().join(" ")
    == "WARNING: {text} {text} - {text}"
  if sizes.all(size => size <= 60) { expect marked.all(line => line.char_count() <= 80) }
}

type Written { kind: BlockKind, sizes: List<WordSize>, is_for_duo: Bool }

// Each block's words begin with its own position, so no two blocks look alike.
fn source_of(blocks: [Written]) -> Text {
  var source = ""
  for at, block in blocks {
    directive = if block.kind is :paragraph { "" } else { "@{block.kind.name} " }
    words = block.sizes.map(size => "é".repeat(size)).join(" ")
    text = "\n{directive}b{at} [[p]] {words}\n"
    source.add(if block.is_for_duo { "@if duo\n{text}@end\n" } else { text })
  }

  source
}

test "each step is the whole topic's lines, cut where the next step begins" (
  blocks: List<Written>,
) {
  model = each("solo", "duo")
  file = file_of("@warning w: W\nWait.\n@procedure p: P\n@requires w\n{source_of(blocks)}", model)
  top: List<Text> = ["P", "=", "", "! WARNING: W", "!", "! Wait."]
  total = blocks.count(block => block.kind is :step and (model == "duo" or not block.is_for_duo))
  expect steps.count(file.topics["p"].blocks) == total

  var screens: List<List<Text>> = [[]]
  for line in topic(file, "p")[top.size..] {
    if line.trim_start().starts_with("{screens.size + 1}. ") { screens.push([""]) }
    screens[screens.size - 1].push(line)
  }

  expect screens.size == max(total, 1)
  for number in 1..=total {
    text = screens[number - 1]
    gap: List<Text> = if text.last() == "" { [] } else { [""] }
    expect topic(file, "p", step: number) == top + text + gap + ["Step {number} of {total}."]
  }
}
