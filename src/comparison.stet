// Checks a new edition against a shipped one, from their help files alone.
import ./edition { Edition, Stored }
import ./help_file { ButtonNumber, HelpFile }
import ./stability
import ./storage

// A fault fails the check. A change is just for a reviewer to look at.
pub data Findings { faults: List<Text>, changes: List<Text> }

pub fn compare(
  shipped: Edition,
  new: Edition,
  discontinued: [Text],
  new_models: [Text],
) -> Findings {
  spec loses_nothing = every model, was in shipped {
    is_accounted_for(was, new.get(model), discontinued.has(model))
  }

  spec skips_only_named = every model, now in new {
    now.is_kept or shipped.has(model) or new_models.has(model)
  }

  spec named_are_new = every model in new_models {
    new.get(model) is some(now) and not now.is_kept and not shipped.has(model)
  }

  claim result.faults.is_empty() == (loses_nothing and skips_only_named and named_are_new)

  // No option excuses a lost button, whether either file is built or kept.
  claim if result.faults.is_empty() {
    every model, was in shipped {
      new.get(model) is some(now) and keeps_buttons(was.file, now.file)
    }
  }

  faults = shipped.keys().flat_map(model => {
    model_faults(shipped[model], new.get(model), discontinued.has(model))
  })

  Findings {
    faults: faults + naming_faults(shipped, new, new_models),
    changes: edition_changes(shipped, new, discontinued, new_models),
  }
}

fn edition_changes(
  shipped: Edition,
  new: Edition,
  discontinued: [Text],
  new_models: [Text],
) -> List<Text> {
  on_any_model = built_warnings(new)
  var changes = List<Text>()
  for model, was in shipped {
    if is_built(model, new) {
      own = changes_between(was.file, new[model].file, on_any_model)
      changes.append(own.map(change => "{model}: {change}"))
    } else if not was.is_kept
        and model_faults(was, new.get(model), discontinued.has(model)).is_empty() {
      changes.push("{model}: the model is discontinued")
    }
  }

  for model, now in new {
    if is_new(model, shipped, new) and new_models.has(model) {
      changes.push("{model}: the model is new")
      ids = now.file.topics.keys().sorted()
      own = ids.flat_map(id => lacking_warnings(id, now.file, on_any_model))
      changes.append(own.map(change => "{model}: {change}"))
    }
  }

  changes
}

fn is_built(model: Str, files: Edition) -> Bool {
  files.get(model) is some(stored) and not stored.is_kept
}

fn is_new(model: Str, shipped: Edition, new: Edition) -> Bool {
  is_built(model, new) and not shipped.has(model)
}

// A file with nothing to compare it with goes unchecked, so the writers have to say that it's new.
fn naming_faults(shipped: Edition, new: Edition, new_models: [Text]) -> List<Text> {
  unnamed = new.keys().filter(model => is_new(model, shipped, new) and not new_models.has(model))
  misnamed = new_models.filter(model => not is_new(model, shipped, new))
  unnamed.map(
    model => "{model}: there's no shipped file: if the model is new, pass --new-model {model}"
  )
    + misnamed.map(model => {
      reason = if shipped.has(model) { "it has a shipped file" } else { "there's no new file" }
      "{model}: it's named with --new-model, but {reason}"
    })
}

spec fn is_accounted_for(was: Stored, new: Stored?, is_discontinued: Bool) -> Bool {
  new is some(now)
    and keeps_buttons(was.file, now.file)
    and (not now.is_kept or was.is_kept or is_discontinued)
}

spec fn keeps_buttons(was: HelpFile, now: HelpFile) -> Bool {
  every number, shipped in was.buttons {
    now.buttons.get(number) is some(button)
      and (button.topic == shipped.topic
        or button.replaces.has(shipped.topic)
        or now.replacements.get(shipped.topic) == button.topic)
  }
}

fn model_faults(was: Stored, new: read Stored?, is_discontinued: Bool) -> List<Text> {
  claim result.is_empty() == is_accounted_for(was, new, is_discontinued)

  model = was.file.model
  var faults = List<Text>()
  is_leaving = not was.is_kept and (new is not some(now) or now.is_kept)
  if is_leaving and not is_discontinued {
    faults.push("{model}: there's no new file: if that's intended, pass --discontinued {model}")
  }

  match new {
    some(now) => faults.append(button_faults(was.file, now.file))
    none => faults.push("{model}: its kept file, {storage.kept_file_name(model)}, is missing")
  }

  faults
}

fn button_faults(was: HelpFile, now: HelpFile) -> List<Text> {
  claim result.is_empty() == keeps_buttons(was, now)

  was.buttons.filter_map((number, button) => {
    button_fault(number, button.topic, now).map(fault => "{was.model}: {fault}")
  })
}

fn button_fault(number: ButtonNumber, topic: Str, now: HelpFile) -> Text? {
  button = now.buttons.get(number) else return "button {number} opened '{topic}', and is missing"
  if button.covers(topic) or now.replacements.get(topic) == button.topic { return none }
  "button {number} opened '{topic}', and now opens '{button.topic}', which isn't its declared replacement"
}

fn changes_between(was: HelpFile, now: HelpFile, on_any_model: WarningsByTopic) -> List<Text> {
  var changes = lost_warnings(was, now)
  for id, _ in was.topics {
    if not now.topics.has(id) { changes.push("the topic '{id}' is removed") }
  }

  for id, _ in now.topics {
    if was.topics.has(id) { continue }
    changes.push("the topic '{id}' is new")
    changes.append(lacking_warnings(id, now, on_any_model))
  }

  for number, button in now.buttons {
    if was.buttons.get(number) is some(shipped) {
      if shipped.topic != button.topic and button_fault(number, shipped.topic, now) is none {
        changes.push("button {number} moves from '{shipped.topic}' to '{button.topic}'")
      }
    } else {
      changes.push("button {number} is new, and opens '{button.topic}'")
    }
  }

  changes + rewordings(was, now)
}

type WarningsByTopic = Map<Text, Set<Text>>

// Gathers each topic's warnings from all the files that the edition built.
fn built_warnings(files: Edition) -> WarningsByTopic {
  var warnings = WarningsByTopic()
  for _, stored in files {
    if stored.is_kept { continue }
    for id, page in stored.file.topics { warnings.get_or_insert(id, Set()).extend(page.warnings) }
  }

  warnings
}

// A topic that's new to a model has no shipped page, so it's compared with the other models'.
fn lacking_warnings(id: Str, built: HelpFile, on_any_model: WarningsByTopic) -> List<Text> {
  lacking = on_any_model[id].difference(Set.of(built.topics[id].warnings)).keys().sorted()
  lacking.map(warning => "the topic '{id}' lacks the warning '{warning}', which another model has")
}

// A page has only the ids of its warnings, parent and linked topics, so their wording doesn't
// count.
fn rewordings(was: HelpFile, now: HelpFile) -> List<Text> {
  warnings = was.warnings.keys().filter(id => {
    shipped = was.warnings[id]
    now.warnings.get(id) is some(notice)
      and (notice.title != shipped.title or notice.blocks != shipped.blocks)
  })

  topics = was.topics.keys().filter(id => {
    shipped = was.topics[id]
    now.topics.get(id) is some(page)
      and (page.title != shipped.title or page.blocks != shipped.blocks)
  })

  warnings.sorted().map(id => "the warning '{id}' is reworded")
    + topics.sorted().map(id => "the topic '{id}' is reworded")
}

fn lost_warnings(was: HelpFile, now: HelpFile) -> List<Text> {
  var changes = List<Text>()
  for (id, successor) in successions(was, now) {
    kept = now.topics[successor].warnings
    for warning in was.topics[id].warnings.filter(each => not kept.has(each)) {
      changes.push(
        if successor == id {
          "the topic '{id}' no longer has the warning '{warning}'"
        } else {
          "the topic '{successor}' takes over from '{id}', but lacks its warning '{warning}'"
        }
      )
    }
  }

  changes
}

// Pairs each shipped topic with those that its readers are now sent to: itself or its replacement,
// and whatever its buttons open.
fn successions(was: HelpFile, now: HelpFile) -> Set<(Text, Text)> {
  var pairs = Set<(Text, Text)>()
  for id, _ in was.topics {
    if now.topics.has(id) { pairs.add((id, id)) }
    if now.replacements.get(id) is some(replacement) { pairs.add((id, replacement)) }
  }

  for number, shipped in was.buttons {
    if now.buttons.get(number) is some(button) { pairs.add((shipped.topic, button.topic)) }
  }

  pairs
}

// The compiler promises that each edition remembers the last. So it remembers all that came before,
// and passes the check against any of them.
pub proof fn every_earlier_edition_is_kept(earlier: HelpFile, last: HelpFile, new: HelpFile) {
  require stability.remembers_all(last.buttons, earlier.buttons)
  require stability.remembers_all(new.buttons, last.buttons)
  claim stability.remembers_all(new.buttons, earlier.buttons)
  claim keeps_buttons(last, new) and keeps_buttons(earlier, new)
}
