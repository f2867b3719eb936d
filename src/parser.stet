// Reads the manual's source files, and reports every line that it can't make sense of.
import ./manual { Block, BlockKind, Manual, Mistake, Place, Topic }
import ./syntax { Invalid }

pub data Source { name: Text, text: Text }
pub data Unreadable { mistakes: List<Mistake> }

// The sources are read in order, as one manual.
pub fn parse(sources: [Source]) -> Manual {
  require not sources.is_empty()

  var parser = Parser {}
  for source in sources { parser.read_source(source) }

  parser.check_header(Place { file: sources[0].name, line: 1 })
  if not parser.mistakes.is_empty() { fail Unreadable { mistakes: parser.mistakes } }
  parser.manual
}

type Parser {
  manual: Manual = Manual { title: "", edition: "", models: Map(), topics: Map() },
  section: Section? = none,
  mistakes: List<Mistake> = [],
}

// The topic that's being read. It has no id if its heading was refused. Its lines are still read,
// so that they aren't blamed for the heading's mistake.
type Section { id: Text?, topic: Topic, block: Block? = none }

fn Parser.read_source(edit self, source: Source) {
  for index, line in source.text.lines() {
    place = Place { file: source.name, line: index + 1 }
    @read_line(line, place) catch Invalid(invalid) { @report(place, invalid.message) }
  }

  @end_section()
}

fn Parser.report(edit self, place: Place, message: Str) {
  @mistakes.push(Mistake { place, message })
}

fn Parser.check_header(edit self, start: Place) {
  if @manual.title.is_empty() { @report(start, "the manual has no @manual line") }
  if @manual.edition.is_empty() { @report(start, "the manual has no @edition line") }
  if @manual.models.is_empty() { @report(start, "the manual has no @model line") }
}

fn Parser.read_line(edit self, line: Str, place: Place) {
  match syntax.read_line(line) {
    :comment => {}
    :blank => @end_block()
    :text(text) => {
      edit section = @section else fail Invalid { message: "this text isn't in a topic" }
      section.add_text(text)
    }
    :directive(name, argument) => {
      @end_block()
      @read_directive(name, argument, place)
    }
  }
}

fn Parser.read_directive(edit self, name: Str, argument: Str, place: Place) {
  if name is "manual" | "edition" | "model" and @section is not none {
    fail Invalid { message: "@{name} has to come before the file's first topic" }
  }

  match name {
    "manual" => set_once(edit @manual.title, name, argument)
    "edition" => set_once(edit @manual.edition, name, argument)
    "model" => @add_model(argument)
    "topic" => @begin_section(argument, place, is_procedure: false)
    "procedure" => @begin_section(argument, place, is_procedure: true)
    else => {
      edit section = @section else fail Invalid { message: "@{name} isn't in a topic" }
      section.read_directive(name, argument)
    }
  }
}

fn set_once(edit field: Text, name: Str, argument: Str) {
  if not field.is_empty() { fail Invalid { message: "there's already an @{name} line" } }
  field = syntax.read_words(argument)
}

fn Parser.add_model(edit self, argument: Str) {
  heading = syntax.read_heading(argument)
  if @manual.models.has(heading.id) {
    fail Invalid { message: "there's already a model '{heading.id}'" }
  }

  @manual.models[heading.id] = heading.title
}

fn Parser.begin_section(edit self, argument: Str, place: Place, is_procedure: Bool) {
  @end_section()
  @section = Section { id: none, topic: Topic { place, title: "", is_procedure } }

  heading = syntax.read_heading(argument)
  if @manual.topics.get(heading.id) is some(first) {
    fail Invalid {
      message: "'{heading.id}' is already defined at {first.place.file}:{first.place.line}",
    }
  }

  @section = Section { id: heading.id, topic: Topic { place, title: heading.title, is_procedure } }
}

fn Parser.end_section(edit self) {
  @end_block()
  section = @section.take() else return
  if section.id is some(id) { @manual.topics[id] = section.topic }
}

fn Parser.end_block(edit self) {
  edit section = @section else return
  if section.block.take() is some(block) { section.topic.blocks.push(block) }
}

fn Section.read_directive(edit self, name: Str, argument: Str) {
  match name {
    "item" => @begin_block(:item, syntax.read_words(argument))
    "step" if @topic.is_procedure => @begin_block(:step, syntax.read_words(argument))
    "step" => fail Invalid { message: "only a @procedure has steps" }
    else => fail Invalid { message: "there's no directive @{name}" }
  }
}

fn Section.begin_block(edit self, kind: BlockKind, text: Str) { @block = Block { kind, text } }

// Continues the open paragraph, step or item, or else begins a paragraph.
fn Section.add_text(edit self, text: Str) {
  if edit @block is some(block) {
    block.text.add(" {text}")
  } else {
    @begin_block(:paragraph, text)
  }
}
