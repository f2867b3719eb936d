// Checks a new edition against a shipped one, from their help files alone.
import ./edition { Edition, Stored }
import ./help_file { ButtonNumber, HelpFile }
import ./stability
import ./storage

// A fault fails the check. A change is just for a reviewer to look at.
pub data Findings { faults: List<Text>, changes: List<Text> }

pub fn compare(
  shipped: Edition,
  new: Edition,
  discontinued: [Text],
  new_models: [Text],
) -> Findings {
  spec loses_nothing = every model, was in shipped {
    is_accounted_for(was, new.get(model), discontinued.has(model))
  }

  spec skips_only_named = every model, now in new {
    now.is_kept or shipped.has(model) or new_models.has(model)
  }

  spec named_are_new = every model in new_models {
    new.get(model) is some(now) and not now.is_kept and not shipped.has(model)
  }

  claim result.faults.is_empty() == (loses_nothing and skips_only_named and named_are_new)

  // No option excuses a lost button, whether either file is built or kept.
  claim if result.faults.is_empty() {
    every model, was in shipped {
      new.get(model) is some(now) and buttons_survive(was.file, now.file)
    }
  }

  on_any_model = built_warnings(new)
  models = shipped.keys() + new.keys().filter(model => not shipped.has(model))
  found = models.map(model => {
    compare_model(model, shipped, new, discontinued, new_models, on_any_model)
  })

  misnamed = new_models.flat_map(model => about(model, misnamed_faults(model, shipped, new)))
  Findings {
    faults: found.flat_map(each => each.faults) + misnamed,
    changes: found.flat_map(each => each.changes),
  }
}

fn compare_model(
  model: Str,
  shipped: Edition,
  new: Edition,
  discontinued: [Text],
  new_models: [Text],
  on_any_model: WarningsByTopic,
) -> Findings {
  claim result.faults.is_empty() == match shipped.get(model) {
    some(was) => is_accounted_for(was, new.get(model), discontinued.has(model))
    none => new.get(model) is not some(now) or now.is_kept or new_models.has(model)
  }

  standing = standing_of(model, shipped, new)
  faults =
    unnamed_faults(model, standing, discontinued, new_models) + file_faults(model, shipped, new)
  changes: List<Text> = match standing {
    :rebuilt => changes_between(shipped[model].file, new[model].file, on_any_model)
    :new if faults.is_empty() => new_model_changes(new[model].file, on_any_model)
    :leaving if faults.is_empty() => ["the model is discontinued"]
    :new | :leaving | :staying_out => []
  }

  Findings { faults: about(model, faults), changes: about(model, changes) }
}

fn about(model: Str, messages: [Text]) -> List<Text> {
  messages.map(message => "{model}: {message}")
}

// What becomes of a model between the two editions.
type Standing =
  | rebuilt      // It's built, and the shipped edition has its file, built or kept.
  | new          // It's built, and the shipped edition has no file for it.
  | leaving      // Only the shipped edition built it.
  | staying_out  // Neither edition built it.

fn standing_of(model: Str, shipped: Edition, new: Edition) -> Standing {
  if is_built(model, new) {
    if shipped.has(model) { :rebuilt } else { :new }
  } else {
    if is_built(model, shipped) { :leaving } else { :staying_out }
  }
}

fn is_built(model: Str, files: Edition) -> Bool {
  files.get(model) is some(stored) and not stored.is_kept
}

// Faults, which fail the check.

// A new model's file goes unchecked, and a model may leave by mistake, so the writers have to name
// both.
fn unnamed_faults(
  model: Str,
  standing: Standing,
  discontinued: [Text],
  new_models: [Text],
) -> List<Text> {
  match standing {
    :new if not new_models.has(model) => [
      "there's no shipped file: if the model is new, pass --new-model {model}",
    ]
    :leaving if not discontinued.has(model) => [
      "there's no new file: if that's intended, pass --discontinued {model}",
    ]
    else => []
  }
}

// The model is one that was named with --new-model.
fn misnamed_faults(model: Str, shipped: Edition, new: Edition) -> List<Text> {
  if standing_of(model, shipped, new) is :new { return [] }
  reason = if shipped.has(model) { "it has a shipped file" } else { "there's no new file" }
  ["it's named with --new-model, but {reason}"]
}

// Whatever its standing, a model that has shipped needs a file that has its buttons.
fn file_faults(model: Str, shipped: Edition, new: Edition) -> List<Text> {
  was = shipped.get(model) else return []
  now = new.get(model) else return ["its kept file, {storage.kept_file_name(model)}, is missing"]
  button_faults(was.file, now.file)
}

fn button_faults(was: HelpFile, now: HelpFile) -> List<Text> {
  claim result.is_empty() == buttons_survive(was, now)

  was.buttons.filter_map((number, button) => button_fault(number, button.topic, now))
}

fn button_fault(number: ButtonNumber, topic: Str, now: HelpFile) -> Text? {
  button = now.buttons.get(number) else return "button {number} opened '{topic}', and is missing"
  if button.covers(topic) or now.replacements.get(topic) == button.topic { return none }
  "button {number} opened '{topic}', and now opens '{button.topic}', which isn't its declared replacement"
}

// Changes, which are for a reviewer to look at.

fn new_model_changes(file: HelpFile, on_any_model: WarningsByTopic) -> List<Text> {
  ids = file.topics.keys().sorted()
  ["the model is new"] + ids.flat_map(id => lacking_warnings(id, file, on_any_model))
}

fn changes_between(was: HelpFile, now: HelpFile, on_any_model: WarningsByTopic) -> List<Text> {
  var changes = lost_warnings(was, now)
  for id, _ in was.topics {
    if not now.topics.has(id) { changes.push("the topic '{id}' is removed") }
  }

  for id, _ in now.topics {
    if was.topics.has(id) { continue }
    changes.push("the topic '{id}' is new")
    changes.append(lacking_warnings(id, now, on_any_model))
  }

  for number, button in now.buttons {
    if was.buttons.get(number) is some(shipped) {
      if shipped.topic != button.topic and button_fault(number, shipped.topic, now) is none {
        changes.push("button {number} moves from '{shipped.topic}' to '{button.topic}'")
      }
    } else {
      changes.push("button {number} is new, and opens '{button.topic}'")
    }
  }

  changes + rewordings(was, now)
}

fn lost_warnings(was: HelpFile, now: HelpFile) -> List<Text> {
  var changes = List<Text>()
  for (id, successor) in successions(was, now) {
    remaining = now.topics[successor].warnings
    for warning in was.topics[id].warnings.filter(each => not remaining.has(each)) {
      changes.push(
        if successor == id {
          "the topic '{id}' no longer has the warning '{warning}'"
        } else {
          "the topic '{successor}' takes over from '{id}', but lacks its warning '{warning}'"
        }
      )
    }
  }

  changes
}

// Pairs each shipped topic with those that its readers are now sent to: itself or its replacement,
// and whatever its buttons open.
fn successions(was: HelpFile, now: HelpFile) -> Set<(Text, Text)> {
  var pairs = Set<(Text, Text)>()
  for id, _ in was.topics {
    if now.topics.has(id) { pairs.add((id, id)) }
    if now.replacements.get(id) is some(replacement) { pairs.add((id, replacement)) }
  }

  for number, shipped in was.buttons {
    if now.buttons.get(number) is some(button) { pairs.add((shipped.topic, button.topic)) }
  }

  pairs
}

type WarningsByTopic = Map<Text, Set<Text>>

// Gathers each topic's warnings from all the files that the edition built.
fn built_warnings(files: Edition) -> WarningsByTopic {
  var warnings = WarningsByTopic()
  for _, stored in files {
    if stored.is_kept { continue }
    for id, page in stored.file.topics { warnings.get_or_insert(id, Set()).extend(page.warnings) }
  }

  warnings
}

// A topic that's new to a model has no shipped page, so it's compared with the other models'.
fn lacking_warnings(id: Str, built: HelpFile, on_any_model: WarningsByTopic) -> List<Text> {
  lacking = on_any_model[id].difference(Set.of(built.topics[id].warnings)).keys().sorted()
  lacking.map(warning => "the topic '{id}' lacks the warning '{warning}', which another model has")
}

// A page has only the ids of its warnings, parent and linked topics, so their wording doesn't
// count.
fn rewordings(was: HelpFile, now: HelpFile) -> List<Text> {
  warnings = was.warnings.keys().filter(id => {
    shipped = was.warnings[id]
    now.warnings.get(id) is some(notice)
      and (notice.title != shipped.title or notice.blocks != shipped.blocks)
  })

  topics = was.topics.keys().filter(id => {
    shipped = was.topics[id]
    now.topics.get(id) is some(page)
      and (page.title != shipped.title or page.blocks != shipped.blocks)
  })

  warnings.sorted().map(id => "the warning '{id}' is reworded")
    + topics.sorted().map(id => "the topic '{id}' is reworded")
}

// The terms of the claims. They share no code with the check, so one slip can't change both.

spec fn is_accounted_for(was: Stored, new: Stored?, is_discontinued: Bool) -> Bool {
  new is some(now)
    and buttons_survive(was.file, now.file)
    and (not now.is_kept or was.is_kept or is_discontinued)
}

spec fn buttons_survive(was: HelpFile, now: HelpFile) -> Bool {
  every number, shipped in was.buttons {
    now.buttons.get(number) is some(button)
      and (button.topic == shipped.topic
        or button.replaces.has(shipped.topic)
        or now.replacements.get(shipped.topic) == button.topic)
  }
}

// The compiler promises that each edition remembers the last. So it remembers all that came before,
// and passes the check against any of them.
pub proof fn all_earlier_buttons_survive(earlier: HelpFile, last: HelpFile, new: HelpFile) {
  require stability.remembers_all(last.buttons, earlier.buttons)
  require stability.remembers_all(new.buttons, last.buttons)
  claim stability.remembers_all(new.buttons, earlier.buttons)
  claim buttons_survive(last, new) and buttons_survive(earlier, new)
}
