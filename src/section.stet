// Reads the lines of one topic or warning, and keeps track of which models each is for.
import ./help_file { BlockKind }
import ./manual { Conditional, Groups, Manual, Mistake, Models, Place, Topic, Warning }
import ./passage { Passage }
import ./syntax { Condition, Invalid }
import ./values { Phrase }

pub type Kind = topic | procedure | warning

pub type Section {
  pub readonly kind: Kind,
  pub readonly topic: Topic,  // A warning is read as a topic with fewer parts.
  all_models: Models,
  condition: Condition? = none,  // From the @for line.
  branches: List<Branch> = [],   // The @if lines that are open, outermost first.
  block: OpenBlock? = none,
}

// A link or a value may run over several lines, so a block's are only read when it ends.
type OpenBlock { place: Place, kind: BlockKind, text: Text }

// `otherwise` is what an @else would select, and is none once that has been read.
type Branch { place: Place, models: Models, otherwise: Models? }

pub fn Section.new(kind: Kind, place: Place, take title: Phrase, all_models: Models) -> Section {
  is_procedure = kind is :procedure
  Section { kind, topic: Topic { place, title, is_procedure, models: all_models }, all_models }
}

// `earlier` is the manual as far as this topic.
pub fn Section.read_directive(edit self, name: Str, argument: Str, place: Place, earlier: Manual) {
  if name is "for" | "under" and not @branches.is_empty() {
    fail Invalid { message: "@{name} is about the whole topic, so it can't be inside an @if" }
  }

  if @kind is :warning and name is not "for" | "if" | "else" | "end" | "item" {
    fail Invalid { message: "a warning can't have @{name}" }
  }

  match name {
    "for" => @set_condition(argument, earlier.groups)
    "under" => @set_parent(argument, earlier)
    "if" => @begin_branch(argument, place, earlier.groups)
    "else" => @switch_branch(argument)
    "end" => @end_branch(argument)
    "button" => @topic.buttons.push(@conditional(syntax.read_button(argument), place))
    "replaces" => @topic.replaces.append(@each_id(argument, place))
    "index" => {
      term = syntax.read_phrase(syntax.read_words(argument))
      @topic.index_terms.push(@conditional(term, place))
    }
    "requires" => @topic.requires_lines.append(@each_id(argument, place))
    "item" => @begin_block(:item, syntax.read_words(argument), place)
    "step" if @topic.is_procedure => @begin_block(:step, syntax.read_words(argument), place)
    "step" => fail Invalid { message: "only a @procedure has steps" }
    else => fail Invalid { message: "there's no directive @{name}" }
  }
}

// Continues the open paragraph, step or item, or else begins a paragraph.
pub fn Section.add_text(edit self, text: Str, place: Place) {
  edit block = @block else return @begin_block(:paragraph, text, place)
  block.text.add(" {text}")
}

fn Section.begin_block(edit self, kind: BlockKind, text: Str, place: Place) {
  @block = OpenBlock { place, kind, text }
}

pub fn Section.end_block(edit self) {
  block = @block.take() else return
  parts = syntax.read_parts(block.text) catch invalid {
    fail Mistake { place: block.place, message: invalid.message }
  }

  @topic.blocks.push(@conditional(Passage { kind: block.kind, parts }, block.place))
}

pub fn Section.unclosed_branches(self) -> List<Place> { @branches.map(branch => branch.place) }

// A topic is for the same models as its parent, unless it names its own. If it names one that its
// parent lacks, the compiler reports that, and the topic isn't quietly dropped.
pub fn Section.into_topic(take self) -> Topic {
  models = match @condition {
    none => @topic.models
    some(condition) if condition.is_negated => Frozen.of(condition.select(@topic.models.value))
    some(condition) => Frozen.of(condition.named)
  }

  Topic { ..@topic, models }
}

pub fn Section.into_warning(take self) -> Warning {
  topic = @into_topic()
  Warning { place: topic.place, title: topic.title, models: topic.models, blocks: topic.blocks }
}

fn Section.set_condition(edit self, argument: Str, groups: Groups) {
  if @condition is not none { fail Invalid { message: "there's already a @for line" } }
  @condition = syntax.read_condition(argument, @all_models.value, groups)
}

// Since a parent comes before its children, the contents can't have a cycle.
fn Section.set_parent(edit self, argument: Str, earlier: Manual) {
  if @topic.parent is not none { fail Invalid { message: "there's already an @under line" } }
  id = syntax.read_id(argument)
  parent = earlier.topics.get(id) else fail Invalid { message: "there's no earlier topic '{id}'" }
  @topic.parent = id
  @topic.models = parent.models
}

fn Section.current_models(self) -> Models { @branches.last()?.models else @all_models }

fn Section.conditional<T>(self, take value: T, place: Place) -> Conditional<T> {
  Conditional { place, models: @current_models(), value }
}

fn Section.each_id(self, argument: Str, place: Place) -> List<Conditional<Text>> {
  syntax.read_ids(argument).map(id => @conditional(id, place))
}

fn Section.begin_branch(edit self, argument: Str, place: Place, groups: Groups) {
  outer = @current_models()
  condition = syntax.read_condition(argument, @all_models.value, groups) catch invalid {
    // The branch still opens, so that its @else and @end aren't blamed too.
    @branches.push(Branch { place, models: outer, otherwise: outer })
    fail invalid
  }

  selected = condition.select(outer.value)
  otherwise = Frozen.of(outer.value.difference(selected))
  @branches.push(Branch { place, models: Frozen.of(selected), otherwise })
}

fn Section.switch_branch(edit self, argument: Str) {
  edit branch = @branches.last() else fail Invalid { message: "this @else has no @if" }
  branch.models = branch.otherwise.take() else fail Invalid { message: "this is a second @else" }
  if not argument.is_empty() { fail Invalid { message: "expected nothing after @else" } }
}

fn Section.end_branch(edit self, argument: Str) {
  if @branches.pop() is none { fail Invalid { message: "this @end has no @if" } }
  if not argument.is_empty() { fail Invalid { message: "expected nothing after @end" } }
}
