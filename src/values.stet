// The figures that differ by model, and the phrases that use them.
import ./syntax { Invalid }

// By a value's id, the text for each model that has one.
pub type Values = Map<Text, Texts>
pub type Texts = Map<Text, Text>

// Adds a @value line to the value's earlier ones. No line is a fallback for another, so a model
// that already has a text is a mistake, even if the two agree.
pub fn add_line(edit texts: Texts, id: Str, models: Set<Text>, text: Str) {
  claim fails == any model in models { (old texts).has(model) }
  claim if succeeds {
    every model: Text {
      texts.get(model) == if models.has(model) { some(text) } else { (old texts).get(model) }
    }
  }

  repeated = models.keys().filter(model => texts.has(model))
  for model in models { texts[model] = text }
  if not repeated.is_empty() {
    fail Invalid { message: "the value '{id}' already has a line for {repeated.join(", ")}" }
  }
}

pub fn is_given(values: Values, id: Str, model: Str) -> Bool {
  values.get(id) is some(texts) and texts.has(model)
}

// Plain words, with values among them. All of its notation has been read, so what's filled in
// can't be taken for any.
pub data Phrase { start: Text = "", uses: List<Use> = [] }

// A {{id}}, and the words between it and the next.
pub data Use { id: Text, after: Text = "" }

pub fn Phrase.add_words(edit self, words: Str) {
  if edit @uses.last() is some(last) { last.after.add(words) } else { @start.add(words) }
}

pub fn Phrase.is_empty(self) -> Bool { @start.is_empty() and @uses.is_empty() }

pub fn Phrase.value_ids(self) -> List<Text> {
  claim every id: Text { result.has(id) == is_in_phrase(id, self) }

  @uses.map(use => use.id)
}

// A value that the model lacks leaves a gap. The compiler reports that, and makes no file.
pub fn Phrase.fill(self, values: Values, model: Str) -> Text {
  claim is_filled(result, self, values, model)

  var text = copy @start
  for use in @uses {
    if values.get(use.id)?.get(model) is some(own) { text.add(own) }
    text.add(use.after)
  }

  text
}

// The text is the phrase's words, with the model's own text in the place of each value.
pub spec fn is_filled(text: Str, phrase: Phrase, values: Values, model: Str) -> Bool {
  text.bytes
    == phrase.start.bytes
      + phrase.uses.flat_map(use => own_text(values, use.id, model) + use.after.bytes)
}

spec fn own_text(values: Values, id: Str, model: Str) -> [u8] {
  if values.has(id) and values[id].has(model) { values[id][model].bytes } else { [] }
}

pub spec fn is_in_phrase(id: Str, phrase: Phrase) -> Bool {
  any use in phrase.uses { use.id == id }
}
