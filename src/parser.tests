import ./help_file { Block }
import ./samples { manual_of, unseen_characters }

fn mistakes_in(topics: Str) -> List<Text> {
  _ = manual_of(topics) catch Unreadable(e) { return e.mistakes.map(each => each.describe()) }
  []
}

// Each % stands where a reader needs some words.
const wording = """
  @manual %
  @edition %
  @model m: %
  @value v: %
  @warning w: %
  @item %
  @procedure p: %
  @index %
  @step %
  @topic t: %
  [[p|%]]
  """

const every_kind_of_line = """
  @manual M
  @edition 1
  @model m: M
  @group g: m
  @value v for g: V
  @warning w: W
  @item Hot.
  @topic t: T
  See [[p|this]].
  @procedure p: P
  @under t
  @for m
  @button 1 replaces a
  @replaces b
  @index i
  @requires w
  @if m
  @step Go
  on.
  @else
  // To do
  @end
  """

// Parses the sample with one of its lines replaced.
fn parse_altered(sample: Str, line_at: Int, new_line: Str) -> Manual {
  var lines = sample.lines()
  lines[line_at] = new_line
  parse([Source { name: "m", text: lines.join("\n") }])
}

fn parse_with(words: Str, line_at: Int) -> Manual {
  parse_altered(wording, line_at, wording.lines()[line_at].replace("%", words))
}

test "the header names the manual, its edition and its models" {
  parsed = manual_of("")
  expect parsed.title == "Coffee" and parsed.edition == "1"
  expect parsed.models.into_list() == [("solo", "Solo"), ("duo", "Duo"), ("pro", "Pro")]
}

test "each missing part of the header is reported" {
  expect parse([Source { name: "m", text: "" }]) fails Unreadable { mistakes: [_, _, _] }
}

test "a block runs until a blank line or a directive" {
  parsed = manual_of("""
    @procedure fill: Filling
    Use fresh
    // Comments don't end a block.
    water.

    Every day:
    @step Lift
      the lid.
    @item Gently.
    """)
  expect parsed.topics["fill"].blocks.map(block => block.value.fill(Map(), "solo")) == [
    Block { kind: :paragraph, spans: [:words("Use fresh water.")] },
    Block { kind: :paragraph, spans: [:words("Every day:")] },
    Block { kind: :step, spans: [:words("Lift the lid.")] },
    Block { kind: :item, spans: [:words("Gently.")] },
  ]
}

test "every mistake is reported, with its line" {
  expect mistakes_in("""
    Stray text.
    @edition 2
    @model duo: Again
    @topic a: A
    @step One.
    @itme Two.
    @topic a: Again
    This line isn't to blame.
    @model mini: Mini
    """)
    == [
      "m:1: this text isn't in a topic",
      "m:2: there's already an @edition line",
      "m:3: there's already a model 'duo'",
      "m:5: only a @procedure has steps",
      "m:6: there's no directive @itme",
      "m:7: 'a' is already defined at m:4",
      "m:9: @model has to come before the first topic or warning",
    ]
}

fn listed(models: Models) -> Text { models.value.keys().sorted().join(" ") }

test "a topic is for its parent's models, unless it names its own" {
  parsed = manual_of("""
    @topic any: Any
    @topic steam: Steam
    @for duo pro
    @topic wand: Wand
    @under steam
    @topic tip: Tip
    @for not pro
    @under wand
    @topic stray: Stray
    @under steam
    @for solo
    """)
  expect parsed.topics.map((_, topic) => listed(topic.models))
    == ["duo pro solo", "duo pro", "duo pro", "duo", "solo"]
  expect parsed.topics["tip"].parent == "wand"
}

test "conditions nest" {
  parsed = manual_of("""
    @topic a: A
    @if not solo
      One.
      @if pro solo
        Two.
      @else
        Three.
      @end
    @else
      Four.
    @end
    Five.
    """)
  expect parsed.topics["a"].blocks.map(block => listed(block.models))
    == ["duo pro", "pro", "duo", "solo", "duo pro solo"]
}

test "mistakes in conditions and parents are reported once each" {
  expect mistakes_in("""
    @topic a: A
    @under a
    @for duo
    @for pro
    @else
    @end
    @if mini
    @for solo
    @else pro
    @else
    @end
    @if solo
    """)
    == [
      "m:2: there's no earlier topic 'a'",
      "m:4: there's already a @for line",
      "m:5: this @else has no @if",
      "m:6: this @end has no @if",
      "m:7: there's no model 'mini'",
      "m:8: @for is about the whole topic, so it can't be inside an @if",
      "m:9: expected nothing after @else",
      "m:10: this is a second @else",
      "m:12: this @if has no @end",
    ]
}

test "a link may run over lines, and a bad one is reported at its block's first line" {
  expect mistakes_in("@topic a: A\n[[a|over\nlines]]\n\nSee\n[[a\n@item Next.")
    == ["m:5: a link has no closing ]]"]
}

test "a warning has only text and conditions, and an id of its own" {
  expect mistakes_in("@warning w: W\n@requires w\n@step Go.\n@topic w: T\n@requires") == [
    "m:2: a warning can't have @requires",
    "m:3: a warning can't have @step",
    "m:4: 'w' is already defined at m:1",
    "m:5: expected an id",
  ]
}

test "a line separator doesn't hide the line after it" {
  separator = each("\u{2028}", "\u{2029}")
  expect mistakes_in("@procedure p: P\n// Check this.{separator}@requires hot\n@step Go.")
    == ["m:2: the line has a Unicode line or paragraph separator: use a plain line break"]
}

test "an item that holds only a no-break space isn't a warning's text" {
  expect mistakes_in("@procedure p: P\n@requires w\n@warning w: W\n@item \u{a0}")
    == ["m:4: expected some text after the directive"]
}

test "wherever words are needed, they have to include something that can be seen" {
  line_at = each(0..wording.lines().size)
  _ = parse_with("\u{a0}e\u{301}\u{200b}", line_at)
  for unseen in unseen_characters() {
    expect parse_with("{unseen} {unseen}", line_at) fails Unreadable { .. }
  }
}

test "a @requires within a line is reported at that line" {
  message = `@requires has to begin a line of its own: to mention it in text, write \@requires`
  expect mistakes_in("""
    @procedure drain: Draining
    // This one @requires care.
    Mail help@example.com about \\@requires lines.
    @step Open the valve. @requires hot
    @step Close
    the valve. @requires hot

    - @requires hot
    """)
    == ["m:4: {message}", "m:6: {message}", "m:8: {message}"]
}

fn is_requires_refused(sample: Str, line_at: Int, new_line: Str) -> Bool {
  _ = parse_altered(sample, line_at, new_line) catch Unreadable(e) {
    place = Place { file: "m", line: line_at + 1 }
    expect e.mistakes.any(each => each.place == place and each.message.contains("@requires"))
    return true
  }

  false
}

test "an unescaped @requires anywhere within any line but a comment is a mistake there" {
  lines = every_kind_of_line.lines()
  line_at = each(0..lines.size)
  line = lines[line_at]
  for at in 1..=line.size {
    for stray in [" @requires w ", "@requires", `\\@requires`, `\@requires@requires`] {
      altered = line[..at] + stray + line[at..]
      expect is_requires_refused(every_kind_of_line, line_at, altered)
        == not line[..at].starts_with("//")
    }
  }
}

test "a backslash only makes @requires plain where escapes work" {
  line_at = each(0..wording.lines().size)
  line = wording.lines()[line_at]
  has_escapes = line is "@item %" | "@step %" | "[[p|%]]"
  altered = line.replace("%", each(`\@requires`, `a \\\@requires \@requires`))
  expect is_requires_refused(wording, line_at, altered) == not has_escapes
}

test "the lines after a misplaced @requires aren't blamed for it" {
  expect mistakes_in("@procedure p: P @requires w\n@step See [[p|a\nb]] @requires w\n@step Go.")
      .map(mistake => "{mistake[..3]}")
    == ["m:1", "m:3"]
}

test "in any condition, a group means what listing its models would" {
  groups = "@group large: duo pro\n@group top : pro\n@group ends: solo top top\n"
  (named, by_hand) = each(
    ("large", "duo pro"),
    ("not large", "not duo pro"),
    ("ends", "solo pro"),
    ("top solo", "pro solo"),
    ("not ends duo", "not solo pro duo"),
  )

  // The topic's own @for may name a model that its parent lacks.
  topics = "@topic a: A\n@for duo\n@topic b: B\n@under a\n@for %\n@if %\nYes.\n@else\nNo.\n@end"
    + "\n@warning w: W\n@for %"
  grouped = manual_of(groups + topics.replace("%", named))
  plain = manual_of("\n\n\n" + topics.replace("%", by_hand))
  expect grouped.topics == plain.topics and grouped.warnings == plain.warnings
}

test "a group has an id of its own, and names models or earlier groups" {
  expect mistakes_in("""
    @group large: duo pro
    @group large: duo
    @group solo: duo
    @group not: duo
    @group Big: duo
    @group empty:
    @group bare
    @group small: not large
    @group early: late
    @group late: late
    @topic large: A topic's id is no group's
    """)
    == [
      "m:2: there's already a group 'large'",
      "m:3: there's already a model 'solo'",
      "m:4: a group's id can't be 'not'",
      "m:5: 'Big' isn't an id: use a-z, 0-9 and hyphens, and don't begin with a hyphen",
      "m:6: expected the ids of some models",
      "m:7: expected an id, a colon and some models",
      "m:8: there's no model 'not'",
      "m:9: there's no model 'late'",
      "m:10: there's no model 'late'",
    ]
}

test "a group belongs in the header, after the last model" {
  expect mistakes_in("@group a: duo\n@model max: Max\n@topic t: T\n@group b: duo") == [
    "m:2: @model has to come before the first @group or @value, at m:1",
    "m:4: @group has to come before the first topic or warning",
  ]
}

fn texts_of(header: Str, id: Str) -> List<Text> {
  manual_of(header).values[id].map((model, text) => "{model}={text}").sorted()
}

test "a value is for every model, or for those that meet its condition" {
  expect texts_of("@value v: a", "v") == ["duo=a", "pro=a", "solo=a"]
  expect texts_of("@value v for pro: a\n@value v for not pro duo : b", "v") == ["pro=a", "solo=b"]
  expect texts_of("@value v for not solo duo pro: a", "v") == []
}

test "a value's condition may name a group from anywhere in the header" {
  header = "@value v for not large: a\n@group large: duo pro\n@value v for large: b"
  expect texts_of(header + each("", "\n@topic t: T"), "v") == ["duo=b", "pro=b", "solo=a"]
}

test "a value's text is all that follows the first colon, read as a title is" {
  expect texts_of("@value v for duo:\t 1:40  \\[ ]] }} // @if ", "v")
    == [`duo=1:40 \[ ]] }} // @if`]
}

test "values have their own set of ids" {
  id = each("duo", "large", "t", "not", "for")
  expect texts_of("@group large: pro\n@value {id} for duo: a\n@topic t: T", id) == ["duo=a"]
}

test "two lines for one model are a mistake at the later one, even if they agree" {
  expect mistakes_in("""
    @value v for solo: a
    @value v for not pro: a
    @value v for duo: b
    @value other: a
    @value other for pro duo: b
    """)
    == [
      "m:2: the value 'v' already has a line for solo",
      "m:3: the value 'v' already has a line for duo",
      "m:5: the value 'other' already has a line for duo, pro",
    ]
}

test "a malformed value is refused" {
  lines = [
    "",
    "v",
    "v:",
    "v duo: a",
    "v for: a",
    "v for not: a",
    "v for max: a",
    "v: [[t]]",
    `v: \{{v}}`,
  ]
  expect mistakes_in(lines.map(line => "@value {line}\n").join("")) == [
    "m:1: expected an id",
    "m:2: expected a colon and the value's text",
    "m:3: expected a colon and the value's text",
    "m:4: expected only 'for' and a condition before the colon",
    "m:5: expected only 'for' and a condition before the colon",
    "m:6: expected the ids of some models",
    "m:7: there's no model 'max'",
    "m:8: a value is plain words, so it can't hold [[",
    `m:9: a value is plain words, so it can't hold {{`,
  ]
}

test "a value belongs in the header, after the last model" {
  expect mistakes_in("@value a: A\n@model max: Max\n@topic t: T\n@value b: B") == [
    "m:2: @model has to come before the first @group or @value, at m:1",
    "m:4: @value has to come before the first topic or warning",
  ]
}

test "an id with no @value line is a mistake, even in text that no model gets" {
  expect mistakes_in("""
    @value known for not solo duo pro: K
    @warning unused: W
    \{\{a}}
    @topic t: T
    // \{\{comment
    @if not solo duo pro
    @item \{\{known}}
    \{\{b}} [[t|\{\{c}}]] \{\{
    b}}
    @end
    """)
    == ["m:3: there's no value 'a'", "m:7: there's no value 'b'", "m:7: there's no value 'c'"]
}

test "the uses of a value aren't blamed for a mistake in its line" {
  expect mistakes_in("@value v for max: V\n@topic t: T\n" + `{{v}}`)
    == ["m:1: there's no model 'max'"]
}

test "a malformed or unknown value in a title or an index term is reported at that line alone" {
  expect mistakes_in("""
    @topic a: \{\{open
    @index \{\{}}
    @topic b: \{\{x}}
    @under a
    @index \\\{\{y}}
    @warning w: \{\{z}}
    """)
    == [
      `m:1: a value has no closing }}`,
      "m:2: expected an id",
      "m:3: there's no value 'x'",
      "m:5: there's no value 'y'",
      "m:6: there's no value 'z'",
    ]
}

test "a value can be used wherever words are needed, except in the header" {
  line_at = each(0..wording.lines().size)
  words = each(`{{v}}`, `\\{{v}}`)
  if line_at < 4 {
    expect parse_with(words, line_at) fails Unreadable { mistakes: [_] }
  } else {
    _ = parse_with(words, line_at)
  }
}

test "a double brace that isn't a known value is a mistake anywhere but in a comment" {
  lines = every_kind_of_line.lines()
  line_at = each(0..lines.size)
  line = lines[line_at]
  for at in 0..=line.size {
    for stray in [`{{`, `{{x}}`, ` {{x}} `] {
      altered = line[..at] + stray + line[at..]
      if line[..at].starts_with("//") {
        _ = parse_altered(every_kind_of_line, line_at, altered)
      } else {
        expect parse_altered(every_kind_of_line, line_at, altered) fails Unreadable { .. }
      }
    }
  }
}
