// Builds the table of button numbers.
import ./help_file { Button, ButtonNumber }
import ./manual { Manual, Mistake, Topic }

pub type Table = Map<ButtonNumber, Button>

// Returns the buttons that the model's topics list. Two topics may list the same number, as long as
// no model has both.
pub fn declared(source: Manual, model: Str, edit mistakes: List<Mistake>) -> Table {
  claim opens_included(result, source, model) and moves_are_declared(result, source, model)
  claim every number, button in result { is_listed(number, button.topic, source, model) }
  claim if mistakes.is_empty() {
    (old mistakes).is_empty() and has_declared(result, source, model)
  }

  var buttons = Table()
  for id, topic in source.topics {
    invariant opens_included(buttons, source, model) and moves_are_declared(buttons, source, model)
    invariant if mistakes.is_empty() {
      (old mistakes).is_empty() and every done, earlier in source.topics {
        _rest.has(done) or not earlier.models.has(model) or has_own(buttons, done, earlier, model)
      }
    }

    if topic.models.has(model) { add_own(edit buttons, id, topic, model, edit mistakes) }
  }

  buttons
}

fn add_own(edit buttons: Table, id: Str, topic: Topic, model: Str, edit mistakes: List<Mistake>) {
  claim every number, button in old buttons { buttons.get(number) == button }
  claim every number, button in buttons {
    (old buttons).get(number) == button
      or (button.topic == id
        and lists(topic, number, model)
        and every was in button.replaces { says_moved(topic, number, was, model) })
  }

  claim if mistakes.is_empty() {
    (old mistakes).is_empty() and has_own(buttons, id, topic, model)
  }

  for line in topic.buttons {
    if not line.models.has(model) { continue }
    number = line.value.number
    if buttons.get(number) is some(taken) {
      message = "button {number} already opens '{taken.topic}'"
      mistakes.push(Mistake { place: line.place, message })
    } else {
      buttons[number] = Button { topic: id, replaces: line.value.replaces }
    }
  }
}

pub spec fn opens_included(buttons: Table, source: Manual, model: Str) -> Bool {
  every _, button in buttons { source.includes(button.topic, model) }
}

// Each @button line for the model opens the topic that it's in.
pub spec fn has_declared(buttons: Table, source: Manual, model: Str) -> Bool {
  every id, topic in source.topics {
    if topic.models.has(model) { has_own(buttons, id, topic, model) }
  }
}

spec fn has_own(buttons: Table, id: Str, topic: Topic, model: Str) -> Bool {
  every line in topic.buttons {
    if line.models.has(model) {
      buttons.get(line.value.number) is some(button) and button.topic == id
    }
  }
}

// The topic `id` has a @button line with this number, for this model.
pub spec fn is_listed(number: ButtonNumber, id: Str, source: Manual, model: Str) -> Bool {
  source.topics.get(id) is some(topic) and lists(topic, number, model)
}

spec fn lists(topic: Topic, number: ButtonNumber, model: Str) -> Bool {
  any line in topic.buttons { line.models.has(model) and line.value.number == number }
}

pub spec fn moves_are_declared(buttons: Table, source: Manual, model: Str) -> Bool {
  every number, button in buttons {
    every was in button.replaces { is_declared_move(number, was, button.topic, source, model) }
  }
}

// The topic `id` has the line "@button NUMBER replaces WAS" for this model.
pub spec fn is_declared_move(
  number: ButtonNumber,
  was: Str,
  id: Str,
  source: Manual,
  model: Str,
) -> Bool {
  source.topics.get(id) is some(topic)
    and topic.models.has(model)
    and says_moved(topic, number, was, model)
}

spec fn says_moved(topic: Topic, number: ButtonNumber, was: Str, model: Str) -> Bool {
  any line in topic.buttons {
    line.models.has(model) and line.value.number == number and line.value.replaces.has(was)
  }
}
