// Reads the manual's source files, and reports every line that it can't make sense of.
import ./manual { Manual, Mistake, Models, Place, Topic }
import ./section { Kind, Section }
import ./syntax { Invalid }
import ./values { Phrase }

pub data Source { name: Text, text: Text }
pub data Unreadable { mistakes: List<Mistake> }

// The sources are read in order, as one manual.
pub fn parse(sources: [Source]) -> Manual {
  require not sources.is_empty()
  claim if succeeds { manual.is_acyclic(result.topics) }

  var parser = Parser {}
  for source in sources { parser.read_source(source) }

  // The header ends at the first topic or warning, and a manual may have none.
  if not parser.is_past_header { parser.end_header() }
  parser.check_header(Place { file: sources[0].name, line: 1 })
  if not parser.mistakes.is_empty() { fail Unreadable { mistakes: parser.mistakes } }
  parser.manual
}

type Parser {
  manual: Manual = Manual { title: "", edition: "", models: Map() },
  is_past_header: Bool = false,
  models_end: Place? = none,  // The first line that has to come after every @model.
  // These are read when the header ends, since a condition may name a group that comes later.
  value_lines: List<(Place, Text)> = [],
  all_models: Models = Frozen.of(Set<Text>()),
  // The topic or warning that's being read. It has no id if its heading was refused. Its lines are
  // still read, so that they aren't blamed for the heading's mistake.
  section: Section? = none,
  section_id: Text? = none,
  mistakes: List<Mistake> = [],
}
  // A topic is new and its parent isn't, so adding it can't close a cycle.
  claim manual.is_acyclic(@manual.topics)
  claim every _, topic in @manual.topics { is_known(topic.parent, @manual.topics) }
  claim @section is not some(open) or is_known(open.topic.parent, @manual.topics)
  claim @section_id is not some(id) or not @manual.topics.has(id)

spec fn is_known(parent: Text?, topics: Map<Text, Topic>) -> Bool {
  parent is not some(id) or topics.has(id)
}

fn Parser.read_source(edit self, source: Source) {
  for index, line in source.text.lines() {
    place = Place { file: source.name, line: index + 1 }
    @read_line(line, place) catch Invalid(invalid) { @report(place, invalid.message) }
  }

  @end_section()
}

fn Parser.report(edit self, place: Place, message: Str) {
  @mistakes.push(Mistake { place, message })
}

fn Parser.check_header(edit self, start: Place) {
  if @manual.title.is_empty() { @report(start, "the manual has no @manual line") }
  if @manual.edition.is_empty() { @report(start, "the manual has no @edition line") }
  if @manual.models.is_empty() { @report(start, "the manual has no @model line") }
}

fn Parser.read_line(edit self, written: Str, place: Place) {
  line = syntax.read_line(written)
  if line is :blank | :directive(_, _) { @end_block() }

  // The line is still read, so that those after it aren't blamed too.
  if line.has_stray_requires() {
    @report(
      place,
      `@requires has to begin a line of its own: to mention it in text, write \@requires`,
    )
  }

  match line {
    :blank | :comment => {}
    :text(text) => {
      edit section = @section else fail Invalid { message: "this text isn't in a topic" }
      section.add_text(text, place)
    }
    :directive(name, argument) => @read_directive(name, argument, place)
  }
}

fn Parser.read_directive(edit self, name: Str, argument: Str, place: Place) {
  // A condition such as "not solo" is worked out as it's read, so it needs all the models.
  if name is "manual" | "edition" | "model" | "group" | "value" and @is_past_header {
    fail Invalid { message: "@{name} has to come before the first topic or warning" }
  }

  // The line is still read, so that it isn't also reported as missing.
  if name is "manual" | "edition" | "model" and argument.contains(`{{`) {
    @report(place, `the header can't use a value, so it can't hold {{`)
  }

  if name is "group" | "value" and @models_end is none { @models_end = place }
  match name {
    "manual" => set_once(edit @manual.title, name, argument)
    "edition" => set_once(edit @manual.edition, name, argument)
    "model" => @add_model(argument)
    "group" => @add_group(argument)
    "value" => @value_lines.push((place, argument))
    "topic" => @begin_section(:topic, argument, place)
    "procedure" => @begin_section(:procedure, argument, place)
    "warning" => @begin_section(:warning, argument, place)
    else => {
      edit section = @section else fail Invalid { message: "@{name} isn't in a topic" }
      section.read_directive(name, argument, place, @manual)
    }
  }
}

fn set_once(edit field: Text, name: Str, argument: Str) {
  if not field.is_empty() { fail Invalid { message: "there's already an @{name} line" } }
  field = syntax.read_words(argument)
}

fn Parser.add_model(edit self, argument: Str) {
  if @models_end is some(end) {
    fail Invalid {
      message: "@model has to come before the first @group or @value, at {end.file}:{end.line}",
    }
  }

  heading = syntax.read_heading(argument)
  if heading.id == "not" { fail Invalid { message: "a model's id can't be 'not'" } }
  if @manual.models.has(heading.id) {
    fail Invalid { message: "there's already a model '{heading.id}'" }
  }

  @manual.models[heading.id] = heading.title
  @all_models.edit_value(models => { _ = models.add(heading.id) })
}

fn Parser.add_group(edit self, argument: Str) {
  group = syntax.read_group(argument, @all_models.value, @manual.groups)
  if group.id == "not" { fail Invalid { message: "a group's id can't be 'not'" } }
  if @manual.models.has(group.id) {
    fail Invalid { message: "there's already a model '{group.id}'" }
  }

  if @manual.groups.has(group.id) {
    fail Invalid { message: "there's already a group '{group.id}'" }
  }

  @manual.groups[group.id] = group.models
}

// Reads the @value lines, now that every group is known, and before any section can use them.
fn Parser.end_header(edit self) {
  @is_past_header = true
  for (place, argument) in replace(edit @value_lines, []) {
    @add_value(argument) catch Invalid(invalid) { @report(place, invalid.message) }
  }
}

fn Parser.add_value(edit self, argument: Str) {
  line = syntax.read_value_line(argument)

  // The id counts even if the rest of the line is refused, so that its uses aren't blamed too.
  edit texts = @manual.values.get_or_insert(line.id, Map())
  syntax.check_value_text(line.text)
  all_models = @all_models.value
  models = match line.condition {
    none => all_models
    some(written) => syntax.read_condition(written, all_models, @manual.groups).select(all_models)
  }

  values.add_line(edit texts, line.id, models, line.text)
}

fn Parser.begin_section(edit self, kind: Kind, argument: Str, place: Place) {
  @end_section()
  if not @is_past_header { @end_header() }
  @section = Section(kind, place, Phrase {}, @all_models)

  heading = syntax.read_heading(argument)
  defined_at = @manual.topics.get(heading.id)?.place else @manual.warnings.get(heading.id)?.place
  if defined_at is some(first) {
    fail Invalid { message: "'{heading.id}' is already defined at {first.file}:{first.line}" }
  }

  // The id counts even if the title is refused, so that the lines which name it aren't blamed too.
  @section_id = heading.id
  @section = Section(kind, place, syntax.read_phrase(heading.title), @all_models)
}

fn Parser.end_section(edit self) {
  @end_block()
  section = @section.take() else return
  for place in section.unclosed_branches() { @report(place, "this @if has no @end") }
  @check_uses(section.topic)
  id = @section_id.take() else return
  match section.kind {
    :topic | :procedure => {
      @manual.topics[id] = section.into_topic()
      proof new_leaf_adds_no_cycle(old @manual.topics, @manual.topics, id)
    }
    :warning => @manual.warnings[id] = section.into_warning()
  }
}

// An id that has no @value line is a mistake even in text that no model gets.
fn Parser.check_uses(edit self, topic: Topic) {
  unknown = topic.uses().filter(use => not @manual.values.has(use.value))
  for (place, id) in Set.of(unknown.map(use => (use.place, use.value))) {
    @report(place, "there's no value '{id}'")
  }
}

fn Parser.end_block(edit self) {
  edit section = @section else return
  section.end_block() catch mistake { @mistakes.push(mistake) }
}

proof fn new_leaf_adds_no_cycle(was: Map<Text, Topic>, now: Map<Text, Topic>, leaf: Text) {
  require manual.is_acyclic(was)
  require every id, topic in now {
    topic.parent != leaf and (id == leaf or was.get(id)?.parent == topic.parent)
  }

  claim manual.is_acyclic(now)

  prove every ids: List<Text> {
    if manual.is_endless(ids, now) { ids.is_empty() }
  } by {
    prove manual.is_endless(ids.filter(id => id != leaf), was)
  }
}
