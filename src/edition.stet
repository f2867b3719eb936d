// Compiles all of a manual's models together, so that an edition is built whole or not at all.
import ./compiler { Refused }
import ./help_file { HelpFile }
import ./manual { Manual, Mistake }
import ./stability

pub data Rejected { reasons: List<Text> }

// The edition that's already on machines, by model.
pub type Shipped = Map<Text, HelpFile>

// A missing file would mean that nothing keeps that model's buttons, so it's only accepted for a
// model that the writers say is new.
pub fn check_baseline(source: Manual, shipped: Shipped, new_models: [Text]) {
  claim if succeeds {
    every model, _ in source.models { shipped.has(model) != new_models.has(model) }
  }

  unknown = new_models.filter(model => not source.models.has(model))
  doubtful = source.models.keys().filter(model => shipped.has(model) == new_models.has(model))
  reasons = unknown.map(model => "the new model '{model}' isn't in the manual")
    + doubtful.map(model => {
      if shipped.has(model) {
        "the model '{model}' isn't new: it has a shipped file"
      } else {
        "the model '{model}' has no shipped file: if it's new, pass --new-model {model}"
      }
    })

  if not reasons.is_empty() { fail Rejected { reasons } }
}

pub fn compile(source: Manual, shipped: Shipped) -> List<HelpFile> {
  claim if succeeds {
    every file in result { keeps_shipped(file, shipped, source) }
  }

  claim if succeeds { result.size == source.models.size }

  var files = List<HelpFile>(), models_by_mistake = Map<Mistake, List<Text>>()
  for model, _ in source.models {
    shipped_buttons = shipped.get(model)?.buttons else Map()
    file = compiler.compile(source, model, shipped_buttons) catch Refused(refused) {
      for mistake in refused.mistakes {
        models_by_mistake.get_or_insert(mistake, []).push_unique(model)
      }

      continue
    }

    files.push(file)
  }

  if files.size != source.models.size { fail Rejected { reasons: describe(models_by_mistake) } }
  files
}

spec fn keeps_shipped(file: HelpFile, shipped: Shipped, source: Manual) -> Bool {
  if shipped.get(file.model) is some(last) {
    every number, was in last.buttons {
      stability.is_kept(file.buttons, number, was, source, file.model)
    }
  } else {
    true
  }
}

// A mistake that many models share is only reported once.
fn describe(models_by_mistake: Map<Mistake, List<Text>>) -> List<Text> {
  var entries = models_by_mistake.entry_list()
  entries.sort_by(entry => entry.key.place.map(place => (place.file, place.line)) else ("", 0))
  entries.map(entry => "{entry.key.describe()} (for {entry.value.join(", ")})")
}
