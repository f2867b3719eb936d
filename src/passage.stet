// A paragraph, step or item as it was written, before a model's values are filled in.
import ./help_file { Block, BlockKind, Span }
import ./values { Phrase, Values, is_filled, is_in_phrase }

pub data Passage { kind: BlockKind, parts: List<Part> }

// A run of words keeps its values within it. So it becomes one span, as it would if they were
// typed.
pub type Part = words(Phrase) | link(topic: Text, label: Phrase?)

pub fn Passage.fill(self, values: Values, model: Str) -> Block {
  claim is_block_of(result, self, values, model)

  Block { kind: @kind, spans: @parts.map(part => part.fill(values, model)) }
}

fn Part.fill(self, values: Values, model: Str) -> Span {
  claim is_span_of(result, self, values, model)

  match self {
    :words(phrase) => :words(phrase.fill(values, model))
    :link(topic, label) => :link(topic, label.map(phrase => phrase.fill(values, model)))
  }
}

pub fn Passage.value_ids(self) -> List<Text> {
  claim every id: Text { result.has(id) == is_in_passage(id, self) }

  @parts.flat_map(part => match part {
    :words(phrase) | :link(_, some(phrase)) => phrase.value_ids()
    :link(_, none) => []
  })
}

pub spec fn is_block_of(block: Block, passage: Passage, values: Values, model: Str) -> Bool {
  block.kind == passage.kind
    and block.spans.size == passage.parts.size
    and every at, part in passage.parts { is_span_of(block.spans[at], part, values, model) }
}

spec fn is_span_of(span: Span, part: Part, values: Values, model: Str) -> Bool {
  match part {
    :words(phrase) => span is :words(text) and is_filled(text, phrase, values, model)
    :link(topic, none) => span is :link(target, none) and target == topic
    :link(topic, some(phrase)) => {
      span is :link(target, some(label))
        and target == topic
        and is_filled(label, phrase, values, model)
    }
  }
}

pub spec fn is_in_passage(id: Str, passage: Passage) -> Bool {
  any part in passage.parts {
    part is :words(phrase) | :link(_, some(phrase)) and is_in_phrase(id, phrase)
  }
}
