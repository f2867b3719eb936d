// Lists each model's values, and where its file uses them, for someone to sign off.
import ./help_file { HelpFile }
import ./manual { Conditional, Manual }

// By a value's id, the ids of the topics and warnings that use it.
type Users = Map<Text, Set<Text>>

// `files` were compiled from `source`, and are in the order of its models.
pub fn report(source: Manual, files: [HelpFile]) -> List<Text> {
  users = files.map(file => users_in(file, source))
  var lines = List<Text>()
  for id in source.values.keys().sorted() {
    lines.push(id)
    for at, file in files {
      lines.push("  {file.model}: {describe(source.values[id].get(file.model), users[at].get(id))}")
    }
  }

  lines
}

fn describe(text: read Text?, users: read Set<Text>?) -> Text {
  own = text else return "no value"
  ids = users else return "{own} (unused)"
  "{own} (in {ids.keys().sorted().join(", ")})"
}

fn users_in(file: HelpFile, source: Manual) -> Users {
  var users = Users()
  for id, _ in file.topics {
    add_user(edit users, id, source.topics[id].uses(), file.model)
  }

  for id, _ in file.warnings {
    add_user(edit users, id, source.warnings[id].uses(), file.model)
  }

  users
}

fn add_user(edit users: Users, id: Str, uses: [Conditional<Text>], model: Str) {
  for use in uses {
    if use.models.has(model) { users.get_or_insert(use.value, Set()).add(id) }
  }
}
