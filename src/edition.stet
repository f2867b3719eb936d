// Compiles all of a manual's models together, so that an edition is built whole or not at all.
import ./compiler { Refused }
import ./help_file { HelpFile }
import ./manual { Manual, Mistake }
import ./stability

pub data Rejected { reasons: List<Text> }

// An edition as it was read, by model. Its kept files come last.
pub type Edition = Map<Text, Stored>

pub data Stored {
  file: HelpFile,
  // A file can be encoded in more than one way, so it takes these to pass it on unchanged.
  contents: List<u8>,
  // Whether it's the last file of a model that has left the manual.
  is_kept: Bool = false,
}

// The contents of the files that a new edition keeps, by model.
pub type KeptFiles = Map<Text, List<u8>>

// A model that's out of the manual may come back, and will then need its buttons.
pub fn files_to_keep(source: Manual, shipped: Edition) -> KeptFiles {
  claim keeps_absent_models(result, source, shipped)

  var kept = KeptFiles()
  for model, stored in shipped {
    if not source.models.has(model) { kept[model] = stored.contents }
  }

  kept
}

pub spec fn keeps_absent_models(kept: KeptFiles, source: Manual, shipped: Edition) -> Bool {
  (every model, stored in shipped {
    source.models.has(model) or kept.get(model) == stored.contents
  }) and every model, _ in kept { shipped.has(model) and not source.models.has(model) }
}

// A missing file would mean that nothing protects that model's buttons, so it's only accepted for a
// model that the writers say is new.
pub fn check_baseline(source: Manual, shipped: Edition, new_models: [Text]) {
  claim if succeeds {
    every model, _ in source.models { shipped.has(model) != new_models.has(model) }
  }

  unknown = new_models.filter(model => not source.models.has(model))
  doubtful = source.models.keys().filter(model => shipped.has(model) == new_models.has(model))
  reasons = unknown.map(model => "the new model '{model}' isn't in the manual")
    + doubtful.map(model => {
      if shipped.has(model) {
        "the model '{model}' isn't new: it has a shipped file"
      } else {
        "the model '{model}' has no shipped file: if it's new, pass --new-model {model}"
      }
    })

  if not reasons.is_empty() { fail Rejected { reasons } }
}

pub fn compile(source: Manual, shipped: Edition) -> List<HelpFile> {
  claim if succeeds { is_edition_of(result, source, shipped) }
  claim if succeeds { manual.requires_every_warning(source) }

  (files, model_mistakes) = compile_models(source, shipped)
  mistakes = unrequired_warnings(source) + model_mistakes
  if not mistakes.is_empty() { fail Rejected { reasons: describe_in_order(mistakes) } }
  files
}

// Returns the files that compiled, and the other models' mistakes. A mistake that many models share
// is given once, and names them all.
fn compile_models(source: Manual, shipped: Edition) -> (List<HelpFile>, List<Mistake>) {
  claim if result.1.is_empty() { is_edition_of(result.0, source, shipped) }

  var files = List<HelpFile>()
  var models_by_mistake = Map<Mistake, List<Text>>()
  models = source.models.keys()
  for at, model in models {
    invariant if models_by_mistake.is_empty() { files.map(file => file.model) == models[..at] }
    invariant every file in files {
      compiler.is_compiled_from(file, source, shipped.get(file.model)?.file.buttons else Map())
    }

    shipped_buttons = shipped.get(model)?.file.buttons else Map()
    file = compiler.compile(source, model, shipped_buttons) catch Refused(refused) {
      for mistake in refused.mistakes {
        models_by_mistake.get_or_insert(mistake, []).push_unique(model)
      }

      continue
    }

    files.push(file)
  }

  (files, models_by_mistake.map((mistake, affected) => with_models(mistake, affected)))
}

fn with_models(mistake: Mistake, models: [Text]) -> Mistake {
  Mistake { place: mistake.place, message: "{mistake.message} (for {models.join(", ")})" }
}

// These are mistakes in the manual as a whole, so a @requires line counts even if no model gets it.
fn unrequired_warnings(source: Manual) -> List<Mistake> {
  claim result.is_empty() == manual.requires_every_warning(source)

  required = source.required_warning_ids()
  source.warnings.keys().filter(id => not required.has(id)).map(id => Mistake {
    place: source.warnings[id].place,
    message: "no @requires line names the warning '{id}'",
  })
}

fn describe_in_order(take mistakes: List<Mistake>) -> List<Text> {
  mistakes.sort_by(mistake => mistake.place.map(place => (place.file, place.line)) else ("", 0))
  mistakes.map(mistake => mistake.describe())
}

// Each model has one file, which was compiled against that same model's shipped buttons.
pub spec fn is_edition_of(files: [HelpFile], source: Manual, shipped: Edition) -> Bool {
  files.map(file => file.model) == source.models.keys() and every file in files {
    compiler.is_compiled_from(file, source, shipped.get(file.model)?.file.buttons else Map())
  }
}
