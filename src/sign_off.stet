// Lists each model's values, and where its file uses them, for someone to sign off.
import ./help_file { HelpFile }
import ./manual { Conditional, Manual }

// By a value's id, the ids of the topics and warnings that use it.
type Users = Map<Text, Set<Text>>

// `files` were compiled from `source`, and are in the order of its models.
pub fn report(source: Manual, files: [HelpFile]) -> List<Text> {
  users = files.map(file => users_in(file, source))
  var lines = List<Text>()
  for id in source.values.keys().sorted() {
    lines.push(id)
    for at, file in files {
      lines.push("  {file.model}: {describe(source.values[id].get(file.model), users[at].get(id))}")
    }
  }

  lines
}

fn describe(text: read Text?, users: read Set<Text>?) -> Text {
  own = text else return "no value"
  ids = users else return "{own} (unused)"
  "{own} (in {ids.keys().sorted().join(", ")})"
}

fn users_in(file: HelpFile, source: Manual) -> Users {
  claim every value: Text {
    every id: Text {
      lists(result, value, id)
        == (is_using_topic(id, value, file, source) or is_using_warning(id, value, file, source))
    }
  }

  var users = Users()
  for id, _ in file.topics {
    invariant every value: Text {
      every done: Text {
        lists(users, value, done)
          == (is_using_topic(done, value, file, source) and not _rest.has(done))
      }
    }

    add_user(edit users, id, source.topics[id].uses(), file.model)
  }

  for id, _ in file.warnings {
    invariant every value: Text {
      every done: Text {
        lists(users, value, done)
          == (is_using_topic(done, value, file, source)
            or (is_using_warning(done, value, file, source) and not _rest.has(done)))
      }
    }

    add_user(edit users, id, source.warnings[id].uses(), file.model)
  }

  users
}

fn add_user(edit users: Users, id: Str, uses: [Conditional<Text>], model: Str) {
  claim every value: Text {
    every other: Text {
      lists(users, value, other)
        == (lists(old users, value, other) or (other == id and manual.names(uses, value, model)))
    }
  }

  for use in uses {
    if use.models.has(model) { users.get_or_insert(use.value, Set()).add(id) }
  }
}

spec fn lists(users: Users, value: Str, id: Str) -> Bool {
  users.get(value) is some(ids) and ids.has(id)
}

// The file has the topic `id`, which itself uses the value for the file's model.
spec fn is_using_topic(id: Str, value: Str, file: HelpFile, source: Manual) -> Bool {
  file.topics.has(id)
    and source.topics.get(id) is some(topic)
    and manual.is_in_topic(value, topic, file.model)
}

spec fn is_using_warning(id: Str, value: Str, file: HelpFile, source: Manual) -> Bool {
  file.warnings.has(id)
    and source.warnings.get(id) is some(warning)
    and manual.is_in_warning(value, warning, file.model)
}
