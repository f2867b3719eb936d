// Works out which topic replaces each one that a model doesn't have.
import ./manual { Manual, Mistake }

// A @replaces line does nothing for a model that still has the old topic, so one line can cover a
// topic that only some models have lost.
pub fn declared(source: Manual, model: Str, edit mistakes: List<Mistake>) -> Map<Text, Text> {
  claim are_declared(result, source, model)
  claim if mistakes.is_empty() { (old mistakes).is_empty() }

  var replacements = Map<Text, Text>()
  for id, topic in source.topics {
    if not topic.models.has(model) { continue }
    for line in topic.replaces {
      gone = line.value
      if not line.models.has(model) or source.includes(gone, model) { continue }
      if replacements.get(gone) is some(other) and other != id {
        message = "'{gone}' is already replaced by '{other}'"
        mistakes.push(Mistake { place: line.place, message })
      } else {
        replacements[gone] = id
      }
    }
  }

  replacements
}

pub spec fn are_declared(replacements: Map<Text, Text>, source: Manual, model: Str) -> Bool {
  every gone, id in replacements { is_declared(gone, id, source, model) }
}

// The model lacks the topic `gone`, and has the topic `id`, which says that it replaces it.
pub spec fn is_declared(gone: Str, id: Str, source: Manual, model: Str) -> Bool {
  not source.includes(gone, model)
    and source.topics.get(id) is some(topic)
    and topic.models.has(model)
    and any line in topic.replaces { line.models.has(model) and line.value == gone }
}
