// Lays out the parts of a help file as lines for a terminal.
import unicode
import unicode/wrapping
import ./help_file { Block, HelpFile, IndexEntry, Notice, Page, Span }
import ./tree

const page_width = 80
const warning_margin = "! "

pub fn topic(file: HelpFile, id: Str) -> List<Text> {
  require file.is_complete(), file.topics.has(id)

  page = file.topics[id]
  warnings = page.warnings.flat_map(required => warning(file, file.warnings[required]))
  heading(file, page) + warnings + body(file, page.blocks, page_width) + subtopics(file, id)
}

fn heading(file: HelpFile, page: Page) -> List<Text> {
  var lines: List<Text> = [page.title, "=".repeat(unicode.display_width(page.title))]
  if page.parent is some(parent) { lines.push("In: {reference(file, parent)}") }
  lines
}

fn warning(file: HelpFile, notice: Notice) -> List<Text> {
  width = page_width - warning_margin.size
  lines = wrap("WARNING: ", notice.title, width) + body(file, notice.blocks, width)
  [""] + lines.map(line => "{(warning_margin + line).trim_end()}")
}

// Steps are numbered here, since each model may have different ones.
fn body(file: HelpFile, blocks: [Block], width: Int) -> List<Text> {
  var lines = List<Text>(), steps = 0
  for at, block in blocks {
    is_in_list = at > 0 and block.kind is not :paragraph and blocks[at - 1].kind is not :paragraph
    if not is_in_list { lines.push("") }
    if block.kind is :step { steps += 1 }
    marker = match block.kind {
      :paragraph => ""
      :step => "{steps}. ".pad_start(4)
      :item => "  - "
    }

    lines.append(wrap(marker, block.spans.map(span => span_text(file, span)).join(""), width))
  }

  lines
}

fn span_text(file: HelpFile, span: Span) -> Text {
  match span {
    :words(words) => words
    :link(id, some(label)) => "{label} [{id}]"
    :link(id, none) => reference(file, id)
  }
}

fn wrap(marker: Str, text: Str, width: Int) -> List<Text> {
  rows =
    wrapping.at_spaces(text, F64(width - marker.size), word => F64(unicode.display_width(word)))
  var lines = List<Text>()
  for at, row in rows {
    lines.push(if at == 0 { "{marker}{row}" } else { " ".repeat(marker.size) + row })
  }

  lines
}

fn subtopics(file: HelpFile, id: Str) -> List<Text> {
  children = file.topics.filter_map((child, page) => {
    if page.parent == id { "  {reference(file, child)}" } else { none }
  })

  if children.is_empty() { [] } else { ["", "In this section:"] + children }
}

pub fn contents(file: HelpFile) -> List<Text> {
  var lines: List<Text> = ["{file.manual}, edition {file.edition}, for the {file.model_name}", ""]
  for id, depth in tree.outline(file.topics) {
    lines.push("  ".repeat(depth) + reference(file, id))
  }

  lines
}

pub fn index(file: HelpFile, entries: [IndexEntry]) -> List<Text> {
  entries.flat_map(entry => [entry.term] + entry.topics.map(id => "  {reference(file, id)}"))
}

pub fn buttons(file: HelpFile) -> List<Text> {
  entries = file.buttons.entry_list().sorted_by(entry => entry.key)
  digits = "{entries.last()?.key else 0}".size
  entries.map(entry => {
    button = entry.value
    history = if button.replaces.is_empty() {
      ""
    } else {
      ", replaces {button.replaces.join(", ")}"
    }

    "{"{entry.key}".pad_start(digits)}  {reference(file, button.topic)}{history}"
  })
}

// The id in brackets is what a reader gives to the show command.
fn reference(file: HelpFile, id: Str) -> Text { "{file.topics[id].title} [{id}]" }
