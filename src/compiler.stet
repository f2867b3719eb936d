// Compiles the manual into one model's help file.
import ./buttons
import ./help_file { Block, HelpFile, Notice, Page }
import ./keywords
import ./manual { Conditional, Manual, Mistake, Topic, Warning, is_text_for, selected, text_for }
import ./passage { Passage }
import ./replacement
import ./stability
import ./tree
import ./values { Values, is_filled }

pub data Refused { mistakes: List<Mistake> } where not mistakes.is_empty()

// `shipped` is the button table of the model's last edition, and is empty for its first.
pub fn compile(source: Manual, model: Str, shipped: buttons.Table) -> HelpFile {
  require source.models.has(model)
  claim if succeeds {
    result.model == model and is_compiled_from(result, source, shipped)
  }

  var mistakes = List<Mistake>()
  topics = pages(source, model, edit mistakes)
  prove every ids: List<Text> {
    if tree.is_endless(ids, topics) { manual.is_endless(ids, source.topics) }
  }

  warnings = notices(required_by(topics), source, model, edit mistakes)
  replacements = replacement.declared(source, model, edit mistakes)
  listed = buttons.declared(source, model, edit mistakes)
  button_table =
    stability.carry_forward(shipped, listed, replacements, source, model, edit mistakes)
  if not mistakes.is_empty() { fail Refused { mistakes } }
  file = HelpFile {
    manual: source.title,
    edition: source.edition,
    model,
    model_name: source.models[model],
    topics,
    warnings,
    index: keywords.index(source, model),
    buttons: button_table,
    replacements: replacements,
  }

  // These are much quicker to prove one at a time.
  prove has_own_text(file, source, model)
  prove has_no_gap(file, source, model)
  prove file.is_complete()
  proof own_text_has_warnings(file, source, model)
  prove shipped_buttons_survive(file, source, model, shipped)
  prove invents_no_button_or_move(file, source, model, shipped)
  file
}

// All that's promised of a model's file.
pub spec fn is_compiled_from(file: HelpFile, source: Manual, shipped: buttons.Table) -> Bool {
  opaque
  model = file.model
  has_own_topics(file, source, model)
    and has_own_text(file, source, model)
    and has_no_gap(file, source, model)
    and has_required_warnings(file, source, model)
    and refers_to_nothing_excluded(file, source, model)
    and file.is_complete()
    and (tree.is_acyclic(file.topics) or not manual.is_acyclic(source.topics))
    and keywords.is_index_of(file.index, source, model)
    and buttons.has_declared(file.buttons, source, model)
    and shipped_buttons_survive(file, source, model, shipped)
    and invents_no_button_or_move(file, source, model, shipped)
}

// The file has the topics that apply to its model, and no others.
spec fn has_own_topics(file: HelpFile, source: Manual, model: Str) -> Bool {
  every id: Text {
    file.topics.has(id) == (source.topics.get(id) is some(topic) and topic.models.has(model))
  }
}

// This doesn't rely on `is_complete`, which is also the reader's code, and could be loosened there.
spec fn refers_to_nothing_excluded(file: HelpFile, source: Manual, model: Str) -> Bool {
  buttons.opens_included(file.buttons, source, model)
    and (every _, page in file.topics { is_closed(page, source, model) })
    and every _, notice in file.warnings { links_are_included(notice.blocks, source, model) }
}

spec fn shipped_buttons_survive(
  file: HelpFile,
  source: Manual,
  model: Str,
  shipped: buttons.Table,
) -> Bool {
  stability.remembers_all(file.buttons, shipped) and every number, was in shipped {
    stability.survives(file.buttons, number, was, source, model)
  }
}

spec fn invents_no_button_or_move(
  file: HelpFile,
  source: Manual,
  model: Str,
  shipped: buttons.Table,
) -> Bool {
  stability.has_true_history(file.buttons, shipped, source, model)
    and replacement.are_declared(file.replacements, source, model)
    and every number, button in file.buttons {
      shipped.has(number) or buttons.is_listed(number, button.topic, source, model)
    }
}

// The header, each page and each warning say just what the manual says for the model, and every
// warning is one that a page requires.
spec fn has_own_text(file: HelpFile, source: Manual, model: Str) -> Bool {
  file.manual == source.title
    and file.edition == source.edition
    and source.models.get(model) == file.model_name
    and (every id, page in file.topics {
      source.topics.get(id) is some(topic) and is_page_of(page, topic, source.values, model)
    })
    and every id, notice in file.warnings {
      is_notice_of(notice, id, source, model) and is_required(id, file.topics)
    }
}

// Each value that the file's topics and warnings use has a text for this very model.
spec fn has_no_gap(file: HelpFile, source: Manual, model: Str) -> Bool {
  (every id, _ in file.topics {
    source.topics.get(id) is some(topic) and can_fill_topic(topic, source.values, model)
  })
    and every id, _ in file.warnings {
      source.warnings.get(id) is some(warning) and can_fill_warning(warning, source.values, model)
    }
}

spec fn can_fill_topic(topic: Topic, given: Values, model: Str) -> Bool {
  every id: Text {
    if manual.is_in_topic(id, topic, model) { given.has(id) and given[id].has(model) }
  }
}

spec fn can_fill_warning(warning: Warning, given: Values, model: Str) -> Bool {
  every id: Text {
    if manual.is_in_warning(id, warning, model) { given.has(id) and given[id].has(model) }
  }
}

spec fn is_required(warning: Str, topics: Map<Text, Page>) -> Bool {
  any _, page in topics { page.warnings.has(warning) }
}

// Each topic for the model lists every warning that it requires, and the file has that warning's
// own text, which was written for this model and isn't empty.
spec fn has_required_warnings(file: HelpFile, source: Manual, model: Str) -> Bool {
  every id, topic in source.topics {
    every required in topic.requires_lines {
      if topic.models.has(model) and required.models.has(model) {
        file.topics.get(id) is some(page)
          and page.warnings.has(required.value)
          and file.warnings.get(required.value) is some(notice)
          and is_notice_of(notice, required.value, source, model)
      }
    }
  }
}

proof fn own_text_has_warnings(file: HelpFile, source: Manual, model: Str) {
  require has_own_topics(file, source, model), has_own_text(file, source, model), file.is_complete()
  claim has_required_warnings(file, source, model)
}

spec fn is_notice_of(notice: Notice, id: Str, source: Manual, model: Str) -> Bool {
  source.warnings.get(id) is some(warning)
    and warning.models.has(model)
    and is_filled(notice.title, warning.title, source.values, model)
    and is_text_for(notice.blocks, warning.blocks, source.values, model)
    and not notice.blocks.is_empty()
}

// Whether all that the page refers to applies to the model.
spec fn is_closed(page: Page, source: Manual, model: Str) -> Bool {
  (page.parent is not some(parent) or source.includes(parent, model))
    and page.warnings.all(id => source.includes_warning(id, model))
    and links_are_included(page.blocks, source, model)
}

spec fn links_are_included(blocks: [Block], source: Manual, model: Str) -> Bool {
  every block in blocks {
    every span in block.spans { span is not :link(topic, _) or source.includes(topic, model) }
  }
}

fn pages(source: Manual, model: Str, edit mistakes: List<Mistake>) -> Map<Text, Page> {
  claim every id: Text { result.has(id) == source.includes(id, model) }
  claim every id, page in result { is_page_of(page, source.topics[id], source.values, model) }
  claim if mistakes.is_empty() {
    every _, page in result { is_closed(page, source, model) }
  }

  claim if mistakes.is_empty() {
    every id, _ in result { can_fill_topic(source.topics[id], source.values, model) }
  }

  var found = Map<Text, Page>()
  for id, topic in source.topics {
    if not topic.models.has(model) { continue }
    mistakes.append(topic_mistakes(topic, source, model))
    mistakes.append(value_mistakes(topic.uses(), source.values, model))
    found[id] = page_of(topic, source.values, model)
  }

  found
}

spec fn is_page_of(page: Page, topic: Topic, values: Values, model: Str) -> Bool {
  is_filled(page.title, topic.title, values, model)
    and page.is_procedure == topic.is_procedure
    and page.parent == topic.parent
    and is_text_for(page.blocks, topic.blocks, values, model)
    and (every id in page.warnings { manual.names(topic.requires_lines, id, model) })
    and every required in topic.requires_lines {
      if required.models.has(model) { page.warnings.has(required.value) }
    }
}

fn required_by(topics: Map<Text, Page>) -> Set<Text> {
  claim every _, page in topics {
    every id in page.warnings { result.has(id) }
  }

  claim every id in result { is_required(id, topics) }

  var required = Set<Text>()
  for _, page in topics { required.extend(page.warnings) }
  required
}

fn topic_mistakes(topic: Topic, source: Manual, model: Str) -> List<Mistake> {
  claim result.is_empty() == is_closed(page_of(topic, source.values, model), source, model)

  var mistakes = link_mistakes(topic.blocks, source, model)
  if topic.parent is some(parent) and not source.includes(parent, model) {
    mistakes.push(Mistake { place: topic.place, message: "its parent '{parent}' is excluded" })
  }

  mistakes + requirement_mistakes(topic.requires_lines, source, model)
}

fn requirement_mistakes(
  required: [Conditional<Text>],
  source: Manual,
  model: Str,
) -> List<Mistake> {
  claim result.is_empty() == selected(required, model).all(id => source.includes_warning(id, model))

  required
    .filter(each => each.models.has(model) and not source.includes_warning(each.value, model))
    .map(each => Mistake {
      place: each.place,
      message: "the required warning '{each.value}' {absence(source.warnings.has(each.value))}",
    })
}

// Returns those of the required warnings that the model has. `requirement_mistakes` reports the
// others.
fn notices(
  required: Set<Text>,
  source: Manual,
  model: Str,
  edit mistakes: List<Mistake>,
) -> Map<Text, Notice> {
  claim every id, _ in result { required.has(id) }
  claim every id in required { result.has(id) == source.includes_warning(id, model) }
  claim if mistakes.is_empty() {
    (old mistakes).is_empty() and every id, notice in result {
      is_notice_of(notice, id, source, model) and links_are_included(notice.blocks, source, model)
    }
  }

  claim if mistakes.is_empty() {
    every id, _ in result { can_fill_warning(source.warnings[id], source.values, model) }
  }

  var found = Map<Text, Notice>()
  for id, warning in source.warnings {
    invariant every done in required {
      found.has(done) == (source.includes_warning(done, model) and not _rest.has(done))
    }

    if not required.has(id) or not warning.models.has(model) { continue }
    blocks = text_for(warning.blocks, source.values, model)
    if blocks.is_empty() {
      mistakes.push(Mistake { place: warning.place, message: "the warning '{id}' has no text" })
    }

    mistakes.append(link_mistakes(warning.blocks, source, model))
    mistakes.append(value_mistakes(warning.uses(), source.values, model))
    found[id] = Notice { title: warning.title.fill(source.values, model), blocks }
  }

  found
}

fn value_mistakes(uses: [Conditional<Text>], given: Values, model: Str) -> List<Mistake> {
  claim result.is_empty() == every id: Text {
    if manual.names(uses, id, model) { given.has(id) and given[id].has(model) }
  }

  uses
    .filter(use => use.models.has(model) and not values.is_given(given, use.value, model))
    .map(use => Mistake { place: use.place, message: "the value '{use.value}' has no line" })
}

fn link_mistakes(blocks: [Conditional<Passage>], source: Manual, model: Str) -> List<Mistake> {
  claim result.is_empty() == every block in blocks {
    if block.models.has(model) { has_included_links(block.value, source, model) }
  }

  var mistakes = List<Mistake>()
  for block in blocks {
    if not block.models.has(model) { continue }
    for topic in broken_links(block.value, source, model) {
      message = "the linked topic '{topic}' {absence(source.topics.has(topic))}"
      mistakes.push(Mistake { place: block.place, message })
    }
  }

  mistakes
}

spec fn has_included_links(written: Passage, source: Manual, model: Str) -> Bool {
  every part in written.parts { part is not :link(topic, _) or source.includes(topic, model) }
}

fn broken_links(written: Passage, source: Manual, model: Str) -> List<Text> {
  claim result.is_empty() == has_included_links(written, source, model)

  written.parts.filter_map(part => {
    if part is :link(topic, _) and not source.includes(topic, model) { topic } else { none }
  })
}

fn absence(is_in_manual: Bool) -> Str {
  if is_in_manual { "is excluded" } else { "doesn't exist" }
}

fn page_of(topic: Topic, values: Values, model: Str) -> Page {
  claim is_page_of(result, topic, values, model)

  Page {
    title: topic.title.fill(values, model),
    is_procedure: topic.is_procedure,
    parent: topic.parent,
    warnings: Set.of(selected(topic.requires_lines, model)).keys(),
    blocks: text_for(topic.blocks, values, model),
  }
}
