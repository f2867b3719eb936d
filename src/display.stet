// Lays out the parts of a help file as lines for a terminal.
import unicode
import unicode/wrapping
import ./help_file { Block, HelpFile, IndexEntry, Notice, Page, Span }
import ./steps { StepNumber }
import ./tree

const page_width = 80
const warning_margin = "! "

// With a step, the rest of the topic's text is left out. Its warnings never are, since a reader
// may begin at any step.
pub fn topic(file: HelpFile, id: Str, step: StepNumber? = none) -> List<Text> {
  require file.is_complete(), file.topics.has(id)
  require step is not some(number) or number <= steps.count(file.topics[id].blocks)
  spec shown = file.topics[id]
  spec top = heading(file, shown)
  spec text = topic_text(file, id, step)
  spec text_at = result.size - text.size

  // Above the topic's text there's just its heading, and then lines that are marked as warnings.
  claim top.size <= text_at and result[..top.size] == top and result[text_at..] == text
  claim every line in result[top.size..text_at] { line.is_empty() or line.starts_with("!") }

  // Those have the title and all the text of every warning that it requires.
  claim every required in shown.warnings {
    shows_notice(result[top.size..text_at], file, file.warnings[required])
  }

  page = file.topics[id]
  warnings = page.warnings.flat_map(required => warning(file, file.warnings[required]))
  heading(file, page) + warnings + topic_text(file, id, step)
}

fn topic_text(file: HelpFile, id: Str, step: StepNumber?) -> List<Text> {
  claim if step is none {
    result == body(file, file.topics[id].blocks, page_width) + subtopics(file, id)
  }

  // By itself or not, a step has the number and the words of its place in the whole topic.
  spec all = file.topics[id].blocks
  claim every at, block in all {
    if step is not some(number) or steps.start_of(all, number) <= at < steps.end_of(all, number) {
      every line in block_lines(file, block, steps.count(all[..at + 1]), page_width) {
        result.has(line)
      }
    }
  }

  blocks = file.topics[id].blocks
  number = step else return body(file, blocks, page_width) + subtopics(file, id)
  body(file, steps.blocks_of(blocks, number), page_width, steps_before: number - 1)
    + ["", "Step {number} of {steps.count(blocks)}."]
}

spec fn shows_notice(lines: [Text], file: HelpFile, notice: Notice) -> Bool {
  shows(lines, notice.title) and shows_blocks(lines, file, notice.blocks)
}

spec fn shows_blocks(lines: [Text], file: HelpFile, blocks: [Block]) -> Bool {
  every block in blocks {
    block_text(file, block) returns _ and shows(lines, block_text(file, block))
  }
}

// Once the text is wrapped, each of its rows ends one of the lines.
spec fn shows(lines: [Text], text: Str) -> Bool {
  any width: Int {
    rows_of(text, width) returns _ and has_rows(lines, rows_of(text, width))
  }
}

spec fn has_rows(lines: [Text], rows: [Text]) -> Bool {
  every row in rows {
    any line in lines { line.ends_with(row) }
  }
}

fn heading(file: HelpFile, page: Page) -> List<Text> {
  // This is above the warnings, so it has no room for any of the topic's text.
  claim result.size == (if page.parent is none { 2 } else { 3 }) and result[0] == page.title

  var lines: List<Text> = [page.title, "=".repeat(unicode.display_width(page.title))]
  if page.parent is some(parent) { lines.push("In: {reference(file, parent)}") }
  lines
}

fn warning(file: HelpFile, notice: Notice) -> List<Text> {
  claim shows_notice(result, file, notice)
  claim every line in result { line.is_empty() or line.starts_with("!") }

  width = page_width - warning_margin.size
  lines = wrap("WARNING: ", notice.title, width) + body(file, notice.blocks, width)
  [""] + lines.map(line => if line.is_empty() { "!" } else { warning_margin + line })
}

// Steps are numbered here, since each model may have different ones.
fn body(file: HelpFile, blocks: [Block], width: Int, steps_before: Int = 0) -> List<Text> {
  claim shows_blocks(result, file, blocks)
  claim every at, block in blocks {
    every line in block_lines(file, block, steps_before + steps.count(blocks[..at + 1]), width) {
      result.has(line)
    }
  }

  var lines = List<Text>(), number = steps_before
  for at, block in blocks {
    is_in_list = at > 0 and block.kind is not :paragraph and blocks[at - 1].kind is not :paragraph
    if not is_in_list { lines.push("") }
    if block.kind is :step { number += 1 }
    lines.append(block_lines(file, block, number, width))
  }

  lines
}

fn block_lines(file: HelpFile, block: Block, number: Int, width: Int) -> List<Text> {
  marker = match block.kind {
    :paragraph => ""
    :step => "{number}. ".pad_start(4)
    :item => "  - "
  }

  wrap(marker, block_text(file, block), width)
}

fn block_text(file: HelpFile, block: Block) -> Text {
  claim result.bytes == block.spans.flat_map(span => span_text(file, span).bytes)

  block.spans.map(span => span_text(file, span)).join("")
}

fn span_text(file: HelpFile, span: Span) -> Text {
  claim if span is :words(words) { result == words }

  match span {
    :words(words) => words
    :link(id, some(label)) => "{label} [{id}]"
    :link(id, none) => reference(file, id)
  }
}

fn wrap(marker: Str, text: Str, width: Int) -> List<Text> {
  claim shows(result, text)

  rows = rows_of(text, width - marker.size)
  var lines = List<Text>()
  for at, row in rows {
    lines.push(if at == 0 { "{marker}{row}" } else { " ".repeat(marker.size) + row })
  }

  lines
}

fn rows_of(text: Str, width: Int) -> List<Text> {
  wrapping.at_spaces(text, F64(width), word => F64(unicode.display_width(word)))
}

fn subtopics(file: HelpFile, id: Str) -> List<Text> {
  children = file.topics.filter_map((child, page) => {
    if page.parent == id { "  {reference(file, child)}" } else { none }
  })

  if children.is_empty() { [] } else { ["", "In this section:"] + children }
}

pub fn contents(file: HelpFile) -> List<Text> {
  claim if file.is_complete() and tree.is_acyclic(file.topics) {
    every id, _ in file.topics {
      any line in result { line.ends_with(reference(file, id)) }
    }
  }

  var lines: List<Text> = ["{file.manual}, edition {file.edition}, for the {file.model_name}", ""]
  for id, depth in tree.outline(file.topics) {
    lines.push("  ".repeat(depth) + reference(file, id))
  }

  lines
}

pub fn index(file: HelpFile, entries: [IndexEntry]) -> List<Text> {
  entries.flat_map(entry => [entry.term] + entry.topics.map(id => "  {reference(file, id)}"))
}

pub fn buttons(file: HelpFile) -> List<Text> {
  entries = file.buttons.entry_list().sorted_by(entry => entry.key)
  digits = "{entries.last()?.key else 0}".size
  entries.map(entry => {
    button = entry.value
    history = if button.replaces.is_empty() {
      ""
    } else {
      ", replaces {button.replaces.join(", ")}"
    }

    "{"{entry.key}".pad_start(digits)}  {reference(file, button.topic)}{history}"
  })
}

// The id in brackets is what a reader gives to the show command.
fn reference(file: HelpFile, id: Str) -> Text { "{file.topics[id].title} [{id}]" }
