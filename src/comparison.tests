import ./samples { edition_of, file_of }

const first = "@procedure a: A\n@button 1\n@requires w\n@topic b: B\n@button 2\n@warning w: W\nHot."

fn only(file: HelpFile) -> Edition { edition_of([file]) }

// The new file is compiled without the shipped one, as it would be by mistake.
fn findings(topics: Str) -> Findings {
  compare(only(file_of(first)), only(file_of(topics)), [], [])
}

test "an unchanged edition has nothing to report" {
  expect findings(first) == Findings { faults: [], changes: [] }
}

test "a button that's missing or was given away is a fault" {
  expect findings("@topic a: A\n@topic b: B\n@button 1\n@replaces a").faults == [
    "solo: button 1 opened 'a', and now opens 'b', which isn't its declared replacement",
    "solo: button 2 opened 'b', and is missing",
  ]
}

test "declared replacements and other differences are only changes" {
  topics = "@procedure a: A\n@topic c: C\n@replaces b\n@button 2\n@button 1 replaces a\n@button 3"
  expect findings(topics) == Findings {
    faults: [],
    changes: [
      "solo: the topic 'a' no longer has the warning 'w'",
      "solo: the topic 'c' takes over from 'a', but lacks its warning 'w'",
      "solo: the topic 'b' is removed",
      "solo: the topic 'c' is new",
      "solo: button 2 moves from 'b' to 'c'",
      "solo: button 1 moves from 'a' to 'c'",
      "solo: button 3 is new, and opens 'c'",
    ],
  }
}

fn only_kept(file: HelpFile) -> Edition {
  var files = only(file)
  files[file.model].is_kept = true
  files
}

test "a model with no new file is a fault, unless it's discontinued and its file is kept" {
  solo = only(file_of(first, "solo"))
  var duo = only(file_of(first, "duo"))
  unnamed = "solo: there's no new file: if that's intended, pass --discontinued solo"
  missing = "solo: its kept file, discontinued/solo.hlp, is missing"
  expect compare(solo, duo, [], ["duo"]).faults == [unnamed, missing]
  expect compare(solo, duo, ["solo"], ["duo"])
    == Findings { faults: [missing], changes: ["duo: the model is new"] }

  duo["solo"] = Stored { ..solo["solo"], is_kept: true }
  expect compare(solo, duo, [], ["duo"])
    == Findings { faults: [unnamed], changes: ["duo: the model is new"] }
  expect compare(solo, duo, ["solo"], ["duo"]) == Findings {
    faults: [],
    changes: ["solo: the model is discontinued", "duo: the model is new"],
  }
}

test "a kept file's buttons are checked as a new file's are" {
  was = file_of(first)
  now = file_of(
    each(
      first,
      "@topic a: A\n@topic b: B\n@button 1",
      "@topic a: A\n@topic c: C\n@replaces b\n@button 2\n@button 1 replaces a",
    )
  )
  faults = compare(only(was), only(now), [], []).faults
  expect compare(only_kept(was), only_kept(now), [], []) == Findings { faults, changes: [] }
  expect compare(only_kept(was), only_kept(now), ["solo"], []) == Findings { faults, changes: [] }
  expect compare(only(was), only_kept(now), ["solo"], []) == Findings {
    faults,
    changes: if faults.is_empty() { ["solo: the model is discontinued"] } else { [] },
  }
}

test "just the models that are new have to be named, and changes are listed despite faults" {
  new = edition_of([file_of("{first}\n@topic c: C"), file_of(first, "duo"), file_of(first, "pro")])
  expect compare(only(file_of(first)), new, [], ["solo", "pro", "mini"]) == Findings {
    faults: [
      "duo: there's no shipped file: if the model is new, pass --new-model duo",
      "solo: it's named with --new-model, but it has a shipped file",
      "mini: it's named with --new-model, but there's no new file",
    ],
    changes: ["solo: the topic 'c' is new", "pro: the model is new"],
  }
}

test "one button's history doesn't excuse another's move" {
  shipped = file_of("@topic a: A\n@button 1\n@button 2")
  new = file_of("@topic a: A\n@topic b: B\n@button 1 replaces a\n@button 2")
  expect compare(only(shipped), only(new), [], []).faults
    == ["solo: button 2 opened 'a', and now opens 'b', which isn't its declared replacement"]
}

test "building against the wrong edition doesn't excuse a move from the right one" {
  shipped = file_of("@topic a: A\n@button 1")
  never_shipped = file_of("@topic a: A\n@topic b: B\n@button 1")
  new = file_of("@topic a: A\n@topic c: C\n@replaces b", shipped: never_shipped)
  expect compare(only(shipped), only(new), [], []).faults
    == ["solo: button 1 opened 'a', and now opens 'c', which isn't its declared replacement"]
}

test "a procedure that loses a warning as its id changes is listed" {
  expect findings("@procedure c: A\n@replaces a\n@button 1\n@topic b: B\n@button 2").changes
    .has("solo: the topic 'c' takes over from 'a', but lacks its warning 'w'")
}

test "rewording is listed after the other changes, with warnings first, each sorted by id" {
  text = "@topic z: Z\n@requires y x\n%\n@topic a: %\n@warning y: Y\nWait %.\n@warning x: %\nHot."
  shipped = file_of(text.replace("%", "an hour"))
  new = file_of(text.replace("%", "a minute") + "\n@topic n: N\n@button 1")
  expect compare(only(shipped), only(new), [], []) == Findings {
    faults: [],
    changes: [
      "solo: the topic 'n' is new",
      "solo: button 1 is new, and opens 'n'",
      "solo: the warning 'x' is reworded",
      "solo: the warning 'y' is reworded",
      "solo: the topic 'a' is reworded",
      "solo: the topic 'z' is reworded",
    ],
  }
}

// No two of these read alike. The source may break its line at any ~.
table Passage | written: Str {
  paragraph   | "Wait~an~hour."
  shorter     | "Wait~a~minute."
  step        | "@step Wait~an~hour."
  item        | "@item Wait~an~hour."
  link        | "See~[[a]]~too."
  other_link  | "See~[[b]]~too."
  label       | "See~[[a|this~one]]~too."
  other_label | "See~[[a|that~one]]~too."
}

type Wording { title: Str, passages: List<Passage> }

fn worded(wording: Wording, gap: Str) -> HelpFile {
  text = wording.passages.map(passage => passage.written.replace("~", gap)).join("\n\n")
  warning_text = text.replace("@step", "@item First:")
  file_of("""
    @topic a: A
    @topic b: A
    @procedure p: {wording.title}
    @requires w
    {text}
    @warning w: {wording.title}
    {warning_text}
    @item Take care.
    """)
}

test "a topic or warning is reworded exactly when its title or text differs, however it's wrapped" (
  before: List<Passage>,
  one: Passage,
  other: Passage,
  after: List<Passage>,
) {
  was = Wording { title: "Oil", passages: before + [one, other] + after }
  middles: List<List<Passage>> = [[one, other], [other, one], [one, one], [one], [one, other, one]]
  for title in ["Oil", "oil"] {
    for middle in middles {
      now = Wording { title, passages: before + middle + after }
      found = compare(only(worded(was, " ")), only(worded(now, " \n\t")), [], [])
      expect found.faults == []
      expect found.changes
        == if was == now {
          []
        } else {
          ["solo: the warning 'w' is reworded", "solo: the topic 'p' is reworded"]
        }
    }
  }
}

test "a topic isn't reworded along with its warning, its parent or what it links to" {
  text = "@topic a: %\n@topic b: %\n@topic c: C\n@under a\n@requires w\n[[b]]\n@warning w: W\n%"
  shipped = file_of(text.replace("%", "Old"))
  expect compare(only(shipped), only(file_of(text.replace("%", "New"))), [], []).changes == [
    "solo: the warning 'w' is reworded",
    "solo: the topic 'a' is reworded",
    "solo: the topic 'b' is reworded",
  ]
}

test "a new model's lacking warnings are sorted by topic and then warning, if it's named as new" {
  text = "@topic t2: T\n%@topic t10: T\n%@warning y: Y\nWait.\n@warning x: X\nWait.".replace(
    "%",
    "@if solo\n@requires y x\n@end\n",
  )
  shipped = edition_of([file_of(text, "solo"), file_of(text, "duo")])
  new = edition_of(["solo", "duo", "pro"].map(model => file_of(text, model)))
  expect compare(shipped, new, [], []).changes == []
  expect compare(shipped, new, [], ["pro"]).changes == [
    "pro: the model is new",
    "pro: the topic 't10' lacks the warning 'x', which another model has",
    "pro: the topic 't10' lacks the warning 'y', which another model has",
    "pro: the topic 't2' lacks the warning 'x', which another model has",
    "pro: the topic 't2' lacks the warning 'y', which another model has",
  ]
}

// A plain model of which warnings each machine's topics have, in two editions.
type Machine = solo | duo | pro
type Subject = drain | flush
type Hazard = hot | live
type Contents = Map<Subject, List<Hazard>>
type Held { contents: Contents, is_kept: Bool }
type History { shipped: Held?, now: Held }

fn Held.stored(self, machine: Machine) -> Stored {
  var text = "@warning live: L\nLive.\n@warning hot: H\nHot.\n"
  for subject, hazards in @contents {
    text.add("@procedure {subject.name}: P\n")
    for hazard in hazards { text.add("@requires {hazard.name}\n") }
  }

  Stored { file: file_of(text, machine.name), contents: [], is_kept: @is_kept }
}

fn expected_lacks(subject: Subject, machine: Machine, histories: [History]) -> List<Text> {
  own = histories[Int(machine)].now.contents.get(subject) else return []
  others = Machine.all.filter(other => other != machine).map(other => histories[Int(other)].now)
  lacked = Hazard.all.filter(hazard => {
    not own.has(hazard) and others.any(other => {
      not other.is_kept and other.contents.get(subject) is some(theirs) and theirs.has(hazard)
    })
  })

  topic = "{machine.name}: the topic '{subject.name}'"
  lacked.map(hazard => "{topic} lacks the warning '{hazard.name}', which another model has")
}

test "each new model or topic is followed by just the warnings that only other built files give it" (
  histories: [History; 3],
) {
  var shipped = Edition(), new = Edition(), new_models = List<Text>()
  var about_topics = List<Text>(), about_models = List<Text>()
  for machine in Machine.all {
    history = histories[Int(machine)]
    new[machine.name] = history.now.stored(machine)
    if history.shipped is some(was) { shipped[machine.name] = was.stored(machine) }
    if history.now.is_kept { continue }
    if history.shipped is some(was) {
      for subject in history.now.contents.keys().filter(each => not was.contents.has(each)) {
        about_topics.push("{machine.name}: the topic '{subject.name}' is new")
        about_topics.append(expected_lacks(subject, machine, histories))
      }
    } else {
      new_models.push(machine.name)
      about_models.push("{machine.name}: the model is new")
      about_models.append(Subject.all.flat_map(each => expected_lacks(each, machine, histories)))
    }
  }

  found = compare(shipped, new, ["solo", "duo", "pro"], new_models)
  expect found.faults == []
  expect found.changes.filter(change => change.ends_with("is new") or change.contains("lacks"))
    == about_topics + about_models
}
