// The figures that differ by model.
import ./syntax { Invalid }

// By a value's id, the text for each model that has one.
pub type Values = Map<Text, Texts>
pub type Texts = Map<Text, Text>

// Adds a @value line to the value's earlier ones. No line is a fallback for another, so a model
// that already has a text is a mistake, even if the two agree.
pub fn add_line(edit texts: Texts, id: Str, models: Set<Text>, text: Str) {
  claim fails == any model in models { (old texts).has(model) }
  claim if succeeds {
    every model: Text {
      texts.get(model) == if models.has(model) { some(text) } else { (old texts).get(model) }
    }
  }

  repeated = models.keys().filter(model => texts.has(model))
  for model in models { texts[model] = text }
  if not repeated.is_empty() {
    fail Invalid { message: "the value '{id}' already has a line for {repeated.join(", ")}" }
  }
}
