// The manual as the writers wrote it, for all models at once.
import ./help_file { Block, ButtonNumber }
import ./passage { Passage, is_in_passage }
import ./values { Phrase, Values, is_in_phrase }

pub data Manual {
  title: Text,
  edition: Text,
  models: Map<Text, Text>,  // Each model's id, and the name that people know it by.
  groups: Groups = Map(),
  values: Values = Map(),
  topics: Map<Text, Topic> = Map(),
  warnings: Map<Text, Warning> = Map(),
}

// The ids of the models that something applies to. Many lines share one set.
pub type Models = Frozen<Set<Text>>

// The models of each group, including those that it has through other groups.
pub type Groups = Map<Text, Set<Text>>

pub data Topic {
  place: Place,
  title: Phrase,
  is_procedure: Bool,
  models: Models,
  parent: Text? = none,
  buttons: List<Conditional<ButtonLine>> = [],
  replaces: List<Conditional<Text>> = [],
  index_terms: List<Conditional<Phrase>> = [],
  requires_lines: List<Conditional<Text>> = [],
  blocks: List<Conditional<Passage>> = [],
}

pub data ButtonLine { number: ButtonNumber, replaces: List<Text> }

pub data Warning { place: Place, title: Phrase, models: Models, blocks: List<Conditional<Passage>> }

// A part of a topic or a warning, with the models that the @if lines around it let through.
pub data Conditional<T> { place: Place, models: Models, value: T }

// Returns the parts that apply to the model.
pub fn selected<T: Copy>(parts: [Conditional<T>], model: Str) -> List<T> {
  parts.filter(part => part.models.has(model)).map(part => part.value)
}

// Returns the passages that apply to the model, with its values filled in.
pub fn text_for(written: [Conditional<Passage>], values: Values, model: Str) -> List<Block> {
  claim is_text_for(result, written, values, model)

  written.filter_map(each => if each.models.has(model) {
    each.value.fill(values, model)
  } else {
    none
  })
}

// The blocks are just those that were written for the model, in order, with its own values.
pub spec fn is_text_for(
  blocks: [Block],
  written: [Conditional<Passage>],
  values: Values,
  model: Str,
) -> Bool {
  own = written.filter(each => each.models.has(model))
  blocks.size == own.size
    and every at, each in own { passage.is_block_of(blocks[at], each.value, values, model) }
}

// Returns the id of each value that the topic itself uses, with where that is and for which models.
pub fn Topic.uses(self) -> List<Conditional<Text>> {
  claim every id: Text {
    every model: Text { names(result, id, model) == is_in_topic(id, self, model) }
  }

  each_at(@title.value_ids(), @place, @models) + uses_in_terms(@index_terms) + uses_in_text(@blocks)
}

pub fn Warning.uses(self) -> List<Conditional<Text>> {
  claim every id: Text {
    every model: Text { names(result, id, model) == is_in_warning(id, self, model) }
  }

  each_at(@title.value_ids(), @place, @models) + uses_in_text(@blocks)
}

fn uses_in_terms(terms: [Conditional<Phrase>]) -> List<Conditional<Text>> {
  claim every id: Text {
    every model: Text { names(result, id, model) == is_in_terms(id, terms, model) }
  }

  terms.flat_map(term => each_at(term.value.value_ids(), term.place, term.models))
}

fn uses_in_text(blocks: [Conditional<Passage>]) -> List<Conditional<Text>> {
  claim every id: Text {
    every model: Text { names(result, id, model) == is_in_text(id, blocks, model) }
  }

  blocks.flat_map(block => each_at(block.value.value_ids(), block.place, block.models))
}

fn each_at(ids: [Text], place: Place, models: Models) -> List<Conditional<Text>> {
  claim every id: Text {
    every model: Text {
      names(result, id, model) == (ids.has(id) and models.has(model))
    }
  }

  ids.map(id => Conditional { place, models, value: id })
}

// The topic's own title, index terms or text use the value, where they're for the model.
pub spec fn is_in_topic(id: Str, topic: Topic, model: Str) -> Bool {
  (topic.models.has(model) and is_in_phrase(id, topic.title))
    or is_in_terms(id, topic.index_terms, model)
    or is_in_text(id, topic.blocks, model)
}

pub spec fn is_in_warning(id: Str, warning: Warning, model: Str) -> Bool {
  (warning.models.has(model) and is_in_phrase(id, warning.title))
    or is_in_text(id, warning.blocks, model)
}

spec fn is_in_terms(id: Str, terms: [Conditional<Phrase>], model: Str) -> Bool {
  any term in terms { term.models.has(model) and is_in_phrase(id, term.value) }
}

spec fn is_in_text(id: Str, blocks: [Conditional<Passage>], model: Str) -> Bool {
  any block in blocks { block.models.has(model) and is_in_passage(id, block.value) }
}

// One of the lines names the value for the model.
pub spec fn names(lines: [Conditional<Text>], value: Str, model: Str) -> Bool {
  any line in lines { line.models.has(model) and line.value == value }
}

pub fn Manual.includes(self, topic_id: Str, model: Str) -> Bool {
  @topics.get(topic_id) is some(topic) and topic.models.has(model)
}

pub fn Manual.includes_warning(self, id: Str, model: Str) -> Bool {
  @warnings.get(id) is some(warning) and warning.models.has(model)
}

// Returns the ids that the @requires lines name, whatever models they're for.
pub fn Manual.required_warning_ids(self) -> Set<Text> {
  claim every id: Text { result.has(id) == has_requires_line(id, @topics) }

  Set.of(@topics.keys().flat_map(id => @topics[id].requires_lines.map(line => line.value)))
}

pub spec fn requires_every_warning(source: Manual) -> Bool {
  every id, _ in source.warnings { has_requires_line(id, source.topics) }
}

spec fn has_requires_line(warning: Str, topics: Map<Text, Topic>) -> Bool {
  any _, topic in topics {
    any line in topic.requires_lines { line.value == warning }
  }
}

// Following the @under lines from any topic comes to an end.
pub spec fn is_acyclic(topics: Map<Text, Topic>) -> Bool {
  every ids: List<Text> {
    if is_endless(ids, topics) { ids.is_empty() }
  }
}

pub spec fn is_endless(ids: [Text], topics: Map<Text, Topic>) -> Bool {
  every id in ids { topics.get(id)?.parent is some(parent) and ids.has(parent) }
}

// A line of the manual's source.
pub data Place { file: Text, line: Int }

// Something that the writers have to mend. It has no place if it's about a topic that was deleted.
pub data Mistake { place: Place?, message: Text }

pub fn Mistake.describe(self) -> Text {
  if @place is some(place) { "{place.file}:{place.line}: {@message}" } else { @message }
}
