// A plain model of writers who edit a small manual, and try to ship it now and then. It's written
// from README.md's rules, and shares no code with the compiler.
//
// A Draft is the manual as data (part 1). The real program gets only its source (2), while the
// model works out what a build should make of it (3) and what check should list (4).
// `expect_editions` compares the two (5), and is the place to start reading. The tests give it
// edits to try (6).
import ./comparison
import ./display
import ./edition { Edition, Rejected, compile }
import ./help_file { HelpFile }
import ./parser
import ./samples { edition_of, manual_of }

// 1. A draft, and the edits that writers make to it.

type Machine = solo | duo | pro
type Subject = a | b | c
type Number = Int where 1 <= it <= 2
type Scope = everywhere | only_solo | not_solo | not_pro | nowhere
type Hazard = hot | live

// Where a line stands in relation to an @if. Each clause is nested in those that are still open.
type Clause = in_if(Scope) | in_else(Scope) | after_end(Scope)
type Clauses = List<Clause> where it.size <= 3

type Part =
  | button(Number, taken_from: Subject?)
  | replaces(Subject)
  | link(Subject)
  | warning(Hazard)
  | term

type Placed { subject: Subject, clauses: Clauses, part: Part }
type Sentence { clauses: Clauses = [], link: Subject? = none }

type Caution {
  scope: Scope = :everywhere,
  sentences: List<Sentence> = [Sentence {}],
  // A topic that no machine gets requires it, so that the draft builds even if no other does.
  is_spare: Bool = true,
}

type Draft {
  scopes: Map<Subject, Scope>,  // From the @for lines. A topic that's for :nowhere is deleted.
  parents: Map<Subject, Subject> = Map(),
  cautions: Map<Hazard, Caution>,
  parts: List<Placed>,
}

type Edit =
  | set_scope(Subject, Scope)
  | move(Subject, parent: Subject?, Scope?)
  | retire(Subject, Scope, heir: Subject)
  | set_warning_scope(Hazard, Scope)
  | set_spare(Hazard, Bool)
  | rewrite_warning(Hazard, Sentence, Sentence?)
  | add(Subject, Clauses, Part)
  | clear(Subject)

fn Draft.edited(self, change: Edit) -> Draft {
  var draft = copy self
  match change {
    :set_scope(subject, scope) => draft.scopes[subject] = scope
    :move(subject, parent, scope) => {
      _ = draft.parents.swap_remove(subject)
      _ = draft.scopes.swap_remove(subject)
      if parent is some(above) { draft.parents[subject] = above }
      if scope is some(own) { draft.scopes[subject] = own }
    }
    :retire(subject, scope, heir) => {
      draft.scopes[subject] = scope
      draft.parts.push(Placed { subject: heir, clauses: [], part: :replaces(subject) })
    }
    :set_warning_scope(hazard, scope) => draft.cautions[hazard].scope = scope
    :set_spare(hazard, is_spare) => draft.cautions[hazard].is_spare = is_spare
    :rewrite_warning(hazard, one, none) => draft.cautions[hazard].sentences = [one]
    :rewrite_warning(hazard, one, some(two)) => draft.cautions[hazard].sentences = [one, two]
    :add(subject, clauses, part) => {
      // Taking a button from a topic also deletes that topic's line for it.
      if part is :button(number, some(from)) {
        draft.parts.retain(
          each => not (each.subject == from and each.part is :button(n, _) and n == number)
        )
      }

      draft.parts.push(Placed { subject, clauses, part })
    }
    :clear(subject) => draft.parts.retain(each => each.subject != subject)
  }

  draft
}

// 2. The draft's source.

fn Draft.source(self) -> Text {
  var text = ""
  for hazard, caution in @cautions {
    text.add("@warning {hazard.name}: Too {hazard.name}\n@for {condition(caution.scope)}\n")
    for at, sentence in caution.sentences {
      link = if sentence.link is some(subject) { " [[{subject.name}|See]]" } else { "" }
      text.add(enclosed("Risk {at}.{link}", sentence.clauses))
    }
  }

  text.add("@topic spare: S\n@for {condition(:nowhere)}\n")
  for hazard, caution in @cautions {
    if caution.is_spare { text.add("@requires {hazard.name}\n") }
  }

  for subject in Subject.all.filter(each => @is_written(each)) {
    text.add("@procedure {subject.name}: T\n")
    if @scopes.get(subject) is some(scope) { text.add("@for {condition(scope)}\n") }
    if @parents.get(subject) is some(parent) { text.add("@under {parent.name}\n") }
    text.add("@step Go.\n\n")
    for placed in @parts.filter(each => each.subject == subject) {
      line = match placed.part {
        :button(number, none) => "@button {number}"
        :button(number, some(from)) => "@button {number} replaces {from.name}"
        :replaces(other) => "@replaces {other.name}"
        :link(other) => "[[{other.name}]]"
        :warning(hazard) => "@requires {hazard.name}"
        :term => "@index term"
      }

      text.add(enclosed(line, placed.clauses))
    }
  }

  text
}

fn enclosed(line: Str, clauses: [Clause]) -> Text {
  var text = "{line}\n\n"
  for _, clause in reverse clauses {
    text = match clause {
      :in_if(scope) => "@if {condition(scope)}\n{text}@end\n"
      :in_else(scope) => "@if {condition(scope)}\n@else\n{text}@end\n"
      :after_end(scope) => "@if {condition(scope)}\n@else\n@end\n{text}"
    }
  }

  text
}

table condition(scope: Scope) -> Str {
  :everywhere => "solo duo pro"
  :only_solo  => "solo"
  :not_solo   => "not solo"
  :not_pro    => "not pro"
  :nowhere    => "not solo duo pro"
}

// 3. Whether the draft should build, and what each machine's file should have.

table is_in(machine: Machine, scope: Scope) -> Bool {
  _             | :everywhere => true
  :solo         | :only_solo  => true
  :duo or :pro  | :not_solo   => true
  :solo or :duo | :not_pro    => true
  _             | _           => false
}

fn meets(machine: Machine, clauses: [Clause]) -> Bool {
  clauses.all(clause => match clause {
    :in_if(scope) => is_in(machine, scope)
    :in_else(scope) => not is_in(machine, scope)
    :after_end(_) => true
  })
}

fn Draft.is_written(self, subject: Subject) -> Bool { @scopes.get(subject) is not some(:nowhere) }

fn Draft.has_parents_first(self) -> Bool {
  @parents.all(
    (child, parent) => not @is_written(child) or (@is_written(parent) and Int(parent) < Int(child))
  )
}

fn Draft.names_every_warning(self) -> Bool {
  @cautions.all((hazard, caution) => {
    caution.is_spare
      or @parts.any(each => @is_written(each.subject) and each.part == :warning(hazard))
  })
}

fn Draft.has(self, subject: Subject, machine: Machine) -> Bool {
  match @scopes.get(subject) {
    none => @has_place_for(subject, machine)
    some(scope) if scope is :everywhere | :only_solo => is_in(machine, scope)
    some(negated) => is_in(machine, negated) and @has_place_for(subject, machine)
  }
}

fn Draft.has_place_for(self, subject: Subject, machine: Machine) -> Bool {
  @parents.get(subject) is not some(parent) or @has(parent, machine)
}

fn Draft.children(self, parent: Subject?, machine: Machine) -> List<Subject> {
  Subject.all.filter(each => @has(each, machine) and @parents.get(each) == parent)
}

fn Draft.contents(self, parent: Subject?, machine: Machine) -> List<Text> {
  @children(parent, machine).flat_map(child => {
    ["T [{child.name}]"] + @contents(child, machine).map(line => "  {line}")
  })
}

fn Draft.parts_on(self, machine: Machine) -> List<Placed> {
  @parts.filter(each => @has(each.subject, machine) and meets(machine, each.clauses))
}

fn Draft.says(self, subject: Subject, part: Part, machine: Machine) -> Bool {
  @parts_on(machine).any(each => each.subject == subject and each.part == part)
}

fn Draft.heirs(self, subject: Subject, machine: Machine) -> List<Subject> {
  if @has(subject, machine) { return [] }
  Subject.all.filter(heir => @says(heir, :replaces(subject), machine))
}

fn Draft.can_warn(self, hazard: Hazard, machine: Machine) -> Bool {
  caution = @cautions[hazard]
  sentences = caution.sentences.filter(each => meets(machine, each.clauses))
  is_in(machine, caution.scope)
    and not sentences.is_empty()
    and sentences.all(each => each.link is not some(subject) or @has(subject, machine))
}

type Opens = Map<Int, Subject>

// Returns what each button should open, or none if the draft should be refused.
fn Draft.expected(self, machine: Machine, before: Opens) -> Opens? {
  if Subject.all.any(each => @has(each, machine) and not @has_place_for(each, machine)) {
    return none
  }

  var opens = Opens()
  for placed in @parts_on(machine) {
    match placed.part {
      :button(number, _) => if opens.put(number, placed.subject) is not none { return none }
      :replaces(other) => if @heirs(other, machine).size > 1 { return none }
      :link(other) => if not @has(other, machine) { return none }
      :warning(hazard) => if not @can_warn(hazard, machine) { return none }
      :term => {}
    }
  }

  for number, was in before {
    by_itself = if @has(was, machine) { some(was) } else { @heirs(was, machine).first() }
    now = try (opens.get(number) else by_itself)
    if by_itself != now and not @says(now, :button(number, was), machine) { return none }
    opens[number] = now
  }

  opens
}

// Returns what a reader should be shown.
fn Draft.screen(self, subject: Subject, machine: Machine) -> Text {
  var hazards = List<Hazard>(), links = "", warnings = ""
  for placed in @parts_on(machine).filter(each => each.subject == subject) {
    if placed.part is :warning(hazard) { hazards.push_unique(hazard) }
    if placed.part is :link(other) { links.add("\n\nT [{other.name}]") }
  }

  for hazard in hazards {
    warnings.add("\n\n! WARNING: Too {hazard.name}")
    for at, sentence in @cautions[hazard].sentences {
      if not meets(machine, sentence.clauses) { continue }
      warnings.add("\n!\n! Risk {at}.")
      if sentence.link is some(other) { warnings.add(" See [{other.name}]") }
    }
  }

  above = if @parents.get(subject) is some(parent) { "\nIn: T [{parent.name}]" } else { "" }
  children = @children(subject, machine).map(child => "\n  T [{child.name}]").join("")
  below = if children.is_empty() { "" } else { "\n\nIn this section:{children}" }
  "T\n={above}{warnings}\n\n 1. Go.{links}{below}"
}

// 4. What check should list.

type Release { draft: Draft, opens: Map<Machine, Opens>, files: Edition }

// Whether a reader who used to be shown the topic `was` may now be sent to `now`.
fn Release.leads(self, was: Subject, now: Subject, earlier: Release, machine: Machine) -> Bool {
  (was == now and @draft.has(now, machine))
    or @draft.heirs(was, machine).has(now)
    or earlier.opens[machine].any(
      (number, opened) => opened == was and @opens[machine][number] == now
    )
}

// Returns what check should say about each warning that such a reader no longer sees.
fn Release.lost_warnings(self, earlier: Release, machine: Machine) -> List<Text> {
  var lost = List<Text>()
  for placed in earlier.draft.parts_on(machine) {
    :warning(hazard) = placed.part else continue
    was = placed.subject
    for now in Subject.all.filter(each => @leads(was, each, earlier, machine)) {
      if @draft.says(now, :warning(hazard), machine) { continue }
      loss = if now == was {
        "no longer has the"
      } else {
        "takes over from '{was.name}', but lacks its"
      }

      lost.push_unique("{machine.name}: the topic '{now.name}' {loss} warning '{hazard.name}'")
    }
  }

  lost
}

// Returns what check should say about the warnings that only other machines have in a new topic.
fn Draft.lacking_warnings(self, earlier: Draft, machine: Machine) -> List<Text> {
  var lacking = List<Text>()
  for subject in Subject.all.filter(
    each => @has(each, machine) and not earlier.has(each, machine)
  ) {
    topic = "{machine.name}: the topic '{subject.name}'"
    for hazard in Hazard.all {
      warned = Machine.all.filter(each => @says(subject, :warning(hazard), each))
      if warned.is_empty() or warned.has(machine) { continue }
      lacking.push("{topic} lacks the warning '{hazard.name}', which another model has")
    }
  }

  lacking
}

// The topics differ only in their links.
fn Draft.links(self, subject: Subject, machine: Machine) -> List<Part> {
  @parts_on(machine)
    .filter(each => each.subject == subject and each.part is :link(_))
    .map(each => each.part)
}

// Returns each sentence's number and link, or none if the machine's file lacks the warning.
fn Draft.sentences(self, hazard: Hazard, machine: Machine) -> List<(Int, Subject?)>? {
  if not @parts_on(machine).any(each => each.part == :warning(hazard)) { return none }
  var shown = List<(Int, Subject?)>()
  for at, sentence in @cautions[hazard].sentences {
    if meets(machine, sentence.clauses) { shown.push((at, sentence.link)) }
  }

  shown
}

fn Draft.rewordings(self, earlier: Draft, machine: Machine) -> List<Text> {
  hazards = Hazard.all.filter(each => {
    earlier.sentences(each, machine) is some(was)
      and @sentences(each, machine) is some(now)
      and was != now
  })

  subjects = Subject.all.filter(each => {
    earlier.has(each, machine)
      and @has(each, machine)
      and earlier.links(each, machine) != @links(each, machine)
  })

  hazards.map(each => "{machine.name}: the warning '{each.name}' is reworded")
    + subjects.map(each => "{machine.name}: the topic '{each.name}' is reworded")
}

// 5. Comparing the program with the model.

const button_and_warning: List<Edit> = [
  :add(:a, [], :button(1, none)),
  :add(:b, [], :warning(:live)),
]

// Ships a first edition, and then tries to ship each batch of edits. A batch that's refused is
// undone.
fn expect_editions(batches: [List<Edit>], first: [Edit] = button_and_warning) {
  var draft = Draft {
    scopes: Map.of(Subject.all, subject => (subject, Scope.everywhere)),
    cautions: Map.of(Hazard.all, hazard => (hazard, Caution {})),
    parts: [],
  }

  var opens = Map.of(Machine.all, machine => (machine, Opens()))
  var history = List<Release>()
  for batch in [first] + batches {
    var next = copy draft
    for change in batch { next = next.edited(change) }

    if not next.has_parents_first() {
      expect manual_of(next.source()) fails parser.Unreadable { .. }
      continue
    }

    expected = Machine.all.filter_map(machine => next.expected(machine, opens[machine]))
    last = history.last()?.files else Edition()
    if expected.size < Machine.all.size or not next.names_every_warning() {
      expect compile(manual_of(next.source()), last) fails Rejected { .. }
      continue
    }

    files =
      compile(manual_of(next.source()), last).map(file => help_file.decode(help_file.encode(file)))
    for at, machine in Machine.all {
      expect_file(files[at], next, machine, expected[at])
      opens[machine] = expected[at]
    }

    new = Release { draft: next, opens, files: edition_of(files) }
    for earlier in history { expect_check(earlier, new) }
    history.push(new)
    draft = next
  }
}

fn expect_file(file: HelpFile, draft: Draft, machine: Machine, opens: Opens) {
  included = Subject.all.filter(subject => draft.has(subject, machine))
  expect file.topics.keys() == included.map(subject => "{subject.name}")
  expect file.buttons.map((number, button) => "{number} {button.topic}").sorted()
    == opens.map((number, subject) => "{number} {subject.name}").sorted()
  expect file.index.flat_map(entry => entry.topics)
    == included.filter(each => draft.says(each, :term, machine)).map(each => "{each.name}")

  expect display.contents(file)[2..] == draft.contents(none, machine)
  for subject in included {
    expect display.topic(file, subject.name).join("\n") == draft.screen(subject, machine)
  }
}

fn expect_check(earlier: Release, new: Release) {
  findings = comparison.compare(earlier.files, new.files, [], [])
  expected = Machine.all.flat_map(machine => {
    new.lost_warnings(earlier, machine)
      + new.draft.lacking_warnings(earlier.draft, machine)
      + new.draft.rewordings(earlier.draft, machine)
  })

  expect findings.faults == []
  expect findings.changes
      .filter(change => change.contains("warning") or change.contains("reworded"))
      .sorted()
    == expected.sorted()
}

// 6. The runs of edits to try.

test "a run of editions matches the model, and each passes the check against all before it" (
  edits: List<(Edit, Edit?)>,
) {
  expect_editions(edits.map(((one, other)) => if other is some(two) { [one, two] } else { [one] }))
}

// Generated edits seldom line up like this.
test "each way of retiring a topic while its button is listed again matches the model" {
  expect_editions([
    [
      :clear(:a),
      :retire(:a, each(Scope.all), each(Subject.all)),
      :add(
        each(Subject.all),
        [:in_if(each(Scope.all))],
        :button(1, each(none, Subject.a, Subject.c)),
      ),
    ],
  ])
}

// The last edition has none of the lines that declared the moves.
test "each way of handing over from a topic that has a warning matches the model" {
  handover = each(
    Edit.retire(:a, :nowhere, :c),
    Edit.retire(:a, :not_solo, :c),
    Edit.add(:c, [], :button(1, :a)),
  )
  expect_editions(
    [[handover, :add(:c, [:in_if(each(Scope.all))], :warning(each(Hazard.all)))], [:clear(:c)]],
    first: [:add(:a, [], :warning(:hot)), :add(:a, [:in_if(each(Scope.all))], :button(1, none))],
  )
}

test "each way of limiting a warning's link, its target and its use matches the model" {
  sentence = Sentence { clauses: [:in_else(each(Scope.all))], link: :c }
  expect_editions([
    [
      :rewrite_warning(:hot, sentence, each(none, Sentence {})),
      :set_scope(:c, each(Scope.all)),
      :add(:b, [:in_if(:not_solo), :in_else(each(Scope.all))], :warning(:hot)),
    ],
  ])
}

test "each way of limiting or deleting a warning's only use matches the model" {
  expect_editions([
    [:set_spare(:hot, false), :add(:c, [:in_if(each(Scope.all))], :warning(:hot))],
    [:set_scope(:c, each(Scope.all))],
    [:clear(:c)],
  ])
}

test "a topic that returns to some machines without another's warning matches the model" {
  expect_editions([
    [:add(:c, [:in_if(:only_solo)], :warning(:live))],
    [:add(:c, [], :term), :move(:c, none, :only_solo)],
    [:move(:b, none, none), :move(:c, none, none)],
  ])
}

test "each way of limiting three levels of topics matches the model" {
  scopes: List<Scope?> = [none, :everywhere, :only_solo, :not_solo, :not_pro]
  expect_editions(
    [[:move(:a, none, each(scopes)), :move(:b, :a, each(scopes)), :move(:c, :b, each(scopes))]],
    first: [],
  )
}
