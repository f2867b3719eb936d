// Compiles the manual into one model's help file.
import ./help_file { Block, HelpFile, Page }
import ./manual { Conditional, Manual, Mistake, Topic }

pub data Refused { mistakes: List<Mistake> }

pub fn compile(source: Manual, model: Str) -> HelpFile {
  require source.models.has(model)

  // The file has the topics that apply to its model, and no others.
  claim if succeeds {
    every id: Text {
      result.topics.has(id) == (source.topics.get(id) is some(topic) and topic.models.has(model))
    }
  }

  claim if succeeds { result.is_complete() }

  var topics = Map<Text, Page>(), mistakes = List<Mistake>()
  for id, topic in source.topics {
    invariant if mistakes.is_empty() {
      every _, page in topics { is_closed(page, source, model) }
    }

    if not topic.models.has(model) { continue }
    mistakes.append(topic_mistakes(topic, source, model))
    topics[id] = page_of(topic, model)
  }

  if not mistakes.is_empty() { fail Refused { mistakes } }
  HelpFile {
    manual: source.title,
    edition: source.edition,
    model,
    model_name: source.models[model],
    topics,
  }
}

// Whether all that the page refers to applies to the model.
spec fn is_closed(page: Page, source: Manual, model: Str) -> Bool {
  (page.parent is not some(parent) or source.includes(parent, model))
    and links_are_included(page.blocks, source, model)
}

spec fn links_are_included(blocks: [Block], source: Manual, model: Str) -> Bool {
  every block in blocks {
    every span in block.spans { span is not :link(topic, _) or source.includes(topic, model) }
  }
}

fn topic_mistakes(topic: Topic, source: Manual, model: Str) -> List<Mistake> {
  claim result.is_empty() == is_closed(page_of(topic, model), source, model)

  var mistakes = link_mistakes(topic.blocks, source, model)
  if topic.parent is some(parent) and not source.includes(parent, model) {
    mistakes.push(Mistake { place: topic.place, message: "its parent '{parent}' is excluded" })
  }

  mistakes
}

fn link_mistakes(blocks: [Conditional<Block>], source: Manual, model: Str) -> List<Mistake> {
  claim result.is_empty() == links_are_included(selected(blocks, model), source, model)

  var mistakes = List<Mistake>()
  for at, block in blocks {
    invariant mistakes.is_empty()
      == links_are_included(selected(blocks[..at], model), source, model)

    if not block.models.has(model) { continue }
    for topic in broken_links(block.value, source, model) {
      message = "the linked topic '{topic}' {absence(source.topics.has(topic))}"
      mistakes.push(Mistake { place: block.place, message })
    }
  }

  mistakes
}

fn broken_links(block: Block, source: Manual, model: Str) -> List<Text> {
  claim result.is_empty() == links_are_included([block], source, model)

  block.spans.filter_map(span => {
    if span is :link(topic, _) and not source.includes(topic, model) { topic } else { none }
  })
}

fn absence(is_in_manual: Bool) -> Str {
  if is_in_manual { "is excluded" } else { "doesn't exist" }
}

fn page_of(topic: Topic, model: Str) -> Page {
  Page {
    title: topic.title,
    is_procedure: topic.is_procedure,
    parent: topic.parent,
    blocks: selected(topic.blocks, model),
  }
}

fn selected<T: Copy>(parts: [Conditional<T>], model: Str) -> List<T> {
  parts.filter(part => part.models.has(model)).map(part => part.value)
}
