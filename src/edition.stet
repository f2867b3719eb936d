// Compiles all of a manual's models together, so that an edition is built whole or not at all.
import ./compiler { Refused }
import ./help_file { HelpFile }
import ./manual { Manual, Mistake }
import ./stability

pub data Rejected { reasons: List<Text> }

// An edition as it was read, by model. Its kept files come last.
pub type Edition = Map<Text, Stored>

pub data Stored {
  file: HelpFile,
  // A file can be encoded in more than one way, so it takes these to pass it on unchanged.
  contents: List<u8>,
  // Whether it's the last file of a model that has left the manual.
  is_kept: Bool = false,
}

// The contents of the files that a new edition keeps, by model.
pub type KeptFiles = Map<Text, List<u8>>

// A model that's out of the manual may come back, and will then need its buttons.
pub fn files_to_keep(source: Manual, shipped: Edition) -> KeptFiles {
  claim keeps_absent_models(result, source, shipped)

  var kept = KeptFiles()
  for model, stored in shipped {
    if not source.models.has(model) { kept[model] = stored.contents }
  }

  kept
}

pub spec fn keeps_absent_models(kept: KeptFiles, source: Manual, shipped: Edition) -> Bool {
  (every model, stored in shipped {
    source.models.has(model) or kept.get(model) == stored.contents
  }) and every model, _ in kept { shipped.has(model) and not source.models.has(model) }
}

// A missing file would mean that nothing protects that model's buttons, so it's only accepted for a
// model that the writers say is new.
pub fn check_baseline(source: Manual, shipped: Edition, new_models: [Text]) {
  claim if succeeds {
    every model, _ in source.models { shipped.has(model) != new_models.has(model) }
  }

  unknown = new_models.filter(model => not source.models.has(model))
  doubtful = source.models.keys().filter(model => shipped.has(model) == new_models.has(model))
  reasons = unknown.map(model => "the new model '{model}' isn't in the manual")
    + doubtful.map(model => {
      if shipped.has(model) {
        "the model '{model}' isn't new: it has a shipped file"
      } else {
        "the model '{model}' has no shipped file: if it's new, pass --new-model {model}"
      }
    })

  if not reasons.is_empty() { fail Rejected { reasons } }
}

pub fn compile(source: Manual, shipped: Edition) -> List<HelpFile> {
  claim if succeeds { is_edition_of(result, source, shipped) }
  claim if succeeds { manual.requires_every_warning(source) }

  unrequired = unrequired_warnings(source)
  var files = List<HelpFile>()
  var models_by_mistake = Map.of(unrequired, mistake => (mistake, List<Text>()))
  models = source.models.keys()
  for at, model in models {
    invariant if files.size == at { files.map(file => file.model) == models[..at] }

    shipped_buttons = shipped.get(model)?.file.buttons else Map()
    file = compiler.compile(source, model, shipped_buttons) catch Refused(refused) {
      for mistake in refused.mistakes {
        models_by_mistake.get_or_insert(mistake, []).push_unique(model)
      }

      continue
    }

    files.push(file)
  }

  if files.size != source.models.size or not unrequired.is_empty() {
    fail Rejected { reasons: describe(models_by_mistake) }
  }

  files
}

// These are mistakes in the manual as a whole, so a @requires line counts even if no model gets it.
fn unrequired_warnings(source: Manual) -> List<Mistake> {
  claim result.is_empty() == manual.requires_every_warning(source)

  required = source.required_warning_ids()
  source.warnings.keys().filter(id => not required.has(id)).map(id => Mistake {
    place: source.warnings[id].place,
    message: "no @requires line names the warning '{id}'",
  })
}

// Each model has one file, which was compiled against that same model's shipped buttons.
pub spec fn is_edition_of(files: [HelpFile], source: Manual, shipped: Edition) -> Bool {
  files.map(file => file.model) == source.models.keys() and every file in files {
    compiler.is_compiled_from(file, source, shipped.get(file.model)?.file.buttons else Map())
  }
}

// A mistake that many models share is only reported once. One in the whole manual lists no models.
fn describe(models_by_mistake: Map<Mistake, List<Text>>) -> List<Text> {
  var entries = models_by_mistake.entry_list()
  entries.sort_by(entry => entry.key.place.map(place => (place.file, place.line)) else ("", 0))
  entries.map(entry => {
    models = if entry.value.is_empty() { "" } else { " (for {entry.value.join(", ")})" }
    "{entry.key.describe()}{models}"
  })
}
