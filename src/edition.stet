// Compiles all of a manual's models together, so that an edition is built whole or not at all.
import ./compiler { Refused }
import ./help_file { HelpFile }
import ./manual { Manual, Mistake }

pub data Rejected { reasons: List<Text> }

pub fn compile(source: Manual) -> List<HelpFile> {
  var files = List<HelpFile>(), models_by_mistake = Map<Mistake, List<Text>>()
  for model, _ in source.models {
    file = compiler.compile(source, model, Map()) catch Refused(refused) {
      for mistake in refused.mistakes {
        models_by_mistake.get_or_insert(mistake, []).push_unique(model)
      }

      continue
    }

    files.push(file)
  }

  if files.size < source.models.size { fail Rejected { reasons: describe(models_by_mistake) } }
  files
}

// A mistake that many models share is only reported once.
fn describe(models_by_mistake: Map<Mistake, List<Text>>) -> List<Text> {
  var entries = models_by_mistake.entry_list()
  entries.sort_by(entry => entry.key.place.map(place => (place.file, place.line)) else ("", 0))
  entries.map(entry => "{entry.key.describe()} (for {entry.value.join(", ")})")
}
