// Carries the button numbers that were shipped into a new edition.
import ./buttons { Table, opens_included }
import ./help_file { Button, ButtonNumber }
import ./manual { Manual, Mistake }
import ./replacement

// Returns the declared buttons together with all the shipped ones. A shipped number stays in the
// table even if its @button line was deleted, since machines go on asking for it.
pub fn carry_forward(
  shipped: Table,
  declared: Table,
  replacements: Map<Text, Text>,
  source: Manual,
  model: Str,
  edit mistakes: List<Mistake>,
) -> Table {
  proved require opens_included(declared, source, model)
  proved require buttons.moves_are_declared(declared, source, model)
  proved require replacement.are_declared(replacements, source, model)
  claim opens_included(result, source, model)
  claim opens_declared_topics(result, declared)
  claim every number, _ in result { shipped.has(number) or declared.has(number) }
  claim has_true_history(result, shipped, source, model)
  claim if mistakes.is_empty() {
    (old mistakes).is_empty()
      and every number, was in shipped { survives(result, number, was, source, model) }
  }

  var carried = copy declared
  for number, was in shipped {
    invariant opens_included(carried, source, model)
    invariant has_true_history(carried, shipped, source, model)
    invariant if mistakes.is_empty() {
      (old mistakes).is_empty() and every done, earlier in shipped {
        _rest.has(done) or survives(carried, done, earlier, source, model)
      }
    }

    listed = declared.get(number)
    if destination(was.topic, listed, replacements, source, model) is some(topic) {
      carried[number] = with_history(topic, listed?.replaces else [], was)
    } else {
      mistakes.push(mistake(number, was.topic, listed, source))
    }
  }

  carried
}

// Returns the topic that a button opens now, or none if it has nowhere that it's allowed to go.
// `listed` is from its @button line, if it still has one.
fn destination(
  was: Str,
  listed: Button?,
  replacements: Map<Text, Text>,
  source: Manual,
  model: Str,
) -> Text? {
  button = listed else return if source.includes(was, model) { was } else { replacements.get(was) }
  is_allowed =
    button.topic == was or button.replaces.has(was) or replacements.get(was) == button.topic
  if is_allowed { button.topic } else { none }
}

// The history lets the file be checked against any earlier edition, even after the writers have
// deleted the old @replaces lines.
fn with_history(topic: Str, declared: [Text], was: Button) -> Button {
  claim result.topic == topic and remembers(result, was)
  claim every id in result.replaces { id == was.topic or was.replaces.has(id) or declared.has(id) }

  var replaces = Set.of(was.replaces)
  replaces.add(was.topic)
  replaces.extend(declared)
  Button { topic, replaces: replaces.keys().filter(id => id != topic) }
}

fn mistake(number: ButtonNumber, was: Str, listed: Button?, source: Manual) -> Mistake {
  shipped_as = "button {number} was shipped for '{was}'"
  if listed is some(button) {
    return Mistake {
      place: source.topics[button.topic].place,
      message: "{shipped_as}: to move it to '{button.topic}', write '@button {number} replaces {was}'",
    }
  }

  place = source.topics.get(was)?.place
  fate = if place is none { "gone" } else { "excluded" }
  Mistake {
    place,
    message: "{shipped_as}, which is {fate}: write '@replaces {was}' in another topic",
  }
}

spec fn opens_declared_topics(carried: Table, declared: Table) -> Bool {
  every number, listed in declared {
    carried.get(number) is some(now) and now.topic == listed.topic
  }
}

// The shipped button opens the same topic, or one that the manual declares as its replacement.
pub spec fn survives(
  carried: Table,
  number: ButtonNumber,
  was: Button,
  source: Manual,
  model: Str,
) -> Bool {
  carried.get(number) is some(now)
    and remembers(now, was)
    and (now.topic == was.topic
      or replacement.is_declared(was.topic, now.topic, source, model)
      or buttons.is_declared_move(number, was.topic, now.topic, source, model))
}

// `check` believes a button's history. So that may only name a topic which the same button opened
// or remembered in the shipped file, or which its @button line says that it replaces.
pub spec fn has_true_history(carried: Table, shipped: Table, source: Manual, model: Str) -> Bool {
  every number, now in carried {
    every id in now.replaces {
      (shipped.get(number) is some(was) and (id == was.topic or was.replaces.has(id)))
        or buttons.is_declared_move(number, id, now.topic, source, model)
    }
  }
}

pub spec fn remembers_all(carried: Table, shipped: Table) -> Bool {
  every number, was in shipped { carried.get(number) is some(now) and remembers(now, was) }
}

spec fn remembers(now: Button, was: Button) -> Bool {
  now.covers(was.topic) and every earlier in was.replaces { now.covers(earlier) }
}
