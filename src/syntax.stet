// The small pieces of the manual's notation: lines, ids, headings, buttons, conditions, links and
// values.
import unicode
import ./help_file { ButtonNumber }
import ./manual { ButtonLine, Groups }
import ./passage { Part }
import ./values { Phrase, Use }

// Why a piece of source can't be read. The parser adds where it was.
pub data Invalid { message: Text }

pub type Line = blank | comment | text(Text) | directive(name: Text, argument: Text)

// Says what kind of line this is. Indentation and runs of spaces or tabs mean nothing.
pub fn read_line(source: Str) -> Line {
  if source.chars.any(c => is_control(c) and c != '\t') {
    fail Invalid { message: "the line has a control character" }
  }

  // An editor may show these as line breaks, so what follows one could be meant as a directive.
  if source.contains("\u{2028}") or source.contains("\u{2029}") {
    fail Invalid {
      message: "the line has a Unicode line or paragraph separator: use a plain line break",
    }
  }

  line = source.words().list().join(" ")
  (_, visible) = unicode.split_prefix_where(line, is_unseen)
  if visible.is_empty() { return :blank }
  if visible.starts_with("//") { return :comment }
  directive = visible.strip_prefix("@") else return :text(line)
  (name, argument) = directive.cut(' ')
  :directive(name, argument else "")
}

// Whether the line has a @requires that's neither its own directive nor escaped.
pub fn Line.has_stray_requires(self) -> Bool {
  match self {
    :blank | :comment => false
    :text(text) | :directive("step" | "item", text) => has_unescaped(text, "@requires")
    :directive(_, argument) => argument.contains("@requires")
  }
}

// Backslashes escape each other in pairs, so it takes an odd number to escape what follows them.
fn has_unescaped(text: Str, word: Str) -> Bool {
  parts = text.split_text(word)
  parts[..parts.size - 1].any(before => (before.size - before.trim_end_chars("\\").size) % 2 == 0)
}

// Pasted text often has no-break spaces, halves of emoji and the like. They mustn't turn a
// @requires line into text, or pass for the text of a warning.
fn is_unseen(c: Char) -> Bool {
  c.is_space()
    or unicode.is_default_ignorable(c)
    or unicode.char_width(c) == 0
    or c == empty_braille
}

const empty_braille: Char = '\u{2800}'

fn looks_blank(text: Str) -> Bool { text.chars.all(is_unseen) }

fn is_control(c: Char) -> Bool { Int(c) is 0..=0x1f | 0x7f..=0x9f }

// A model's id names its file, so ids have nothing that a file system would treat specially.
pub fn read_id(word: Str) -> Text {
  if word.is_empty() { fail Invalid { message: "expected an id" } }
  if word.starts_with("-") or not word.bytes.all(b => b is 'a'..='z' | '0'..='9' | '-') {
    fail Invalid {
      message: "'{word}' isn't an id: use a-z, 0-9 and hyphens, and don't begin with a hyphen",
    }
  }

  word
}

pub fn read_ids(argument: Str) -> List<Text> {
  if argument.is_empty() { fail Invalid { message: "expected an id" } }
  argument.words().map(word => read_id(word))
}

pub data Heading { id: Text, title: Text }

// Reads "descale: Descaling the boiler".
pub fn read_heading(argument: Str) -> Heading {
  (id, rest) = argument.cut(':')
  title = (rest else "").trim()
  if looks_blank(title) {
    fail Invalid { message: "expected an id, a colon and a title" }
  }

  Heading { id: read_id(id.trim()), title }
}

pub fn read_words(argument: Str) -> Text {
  if looks_blank(argument) {
    fail Invalid { message: "expected some text after the directive" }
  }

  argument
}

// Reads "120" or "120 replaces descale".
pub fn read_button(argument: Str) -> ButtonLine {
  (word, rest) = argument.cut(' ')
  number = read_button_number(word)
    else fail Invalid { message: "expected a button number from 0 to {ButtonNumber.max_value()}" }

  clause = rest else return ButtonLine { number, replaces: [] }
  ids = clause.strip_prefix("replaces ")
    else fail Invalid { message: "expected only 'replaces' and some ids after the number" }
  ButtonLine { number, replaces: read_ids(ids) }
}

fn read_button_number(word: Str) -> ButtonNumber? { ButtonNumber.of(try word.to_u64()) }

pub data Condition { is_negated: Bool, named: Set<Text> }

// Reads "duo pro" or "not solo".
pub fn read_condition(argument: Str, known: Set<Text>, groups: Groups) -> Condition {
  words = argument.words().list()
  is_negated = words.first() == "not"
  named = read_models(words[if is_negated { 1 } else { 0 }..], known, groups)
  Condition { is_negated, named }
}

// A group is replaced by its models here, so nothing later can tell it from a list of them.
fn read_models(ids: [Str], known: Set<Text>, groups: Groups) -> Set<Text> {
  if ids.is_empty() { fail Invalid { message: "expected the ids of some models" } }
  var models = Set<Text>()
  for id in ids {
    if known.has(id) {
      models.add(id)
    } else {
      members = groups.get(id) else fail Invalid { message: "there's no model '{id}'" }
      models.add_all(members)
    }
  }

  models
}

pub data Group { id: Text, models: Set<Text> }

// Reads "large: duo pro".
pub fn read_group(argument: Str, known: Set<Text>, earlier: Groups) -> Group {
  (id, some(members)) = argument.cut(':')
    else fail Invalid { message: "expected an id, a colon and some models" }
  Group { id: read_id(id.trim()), models: read_models(members.words().list(), known, earlier) }
}

// `condition` is none if the line is for every model.
pub data ValueLine { id: Text, condition: Text?, text: Text }

// Takes apart "wait: an hour" or "torque for large: 40 Nm".
pub fn read_value_line(argument: Str) -> ValueLine {
  (head, text) = argument.cut(':')
  (id, clause) = head.trim().cut(' ')
  condition: Text? = if clause is some(words) {
    words.strip_prefix("for ")
      else fail Invalid { message: "expected only 'for' and a condition before the colon" }
  } else {
    none
  }

  ValueLine { id: read_id(id), condition, text: (text else "").trim() }
}

pub fn check_value_text(text: Str) {
  if looks_blank(text) {
    fail Invalid { message: "expected a colon and the value's text" }
  }

  if ["[[", `{{`].first_where(mark => text.contains(mark)) is some(mark) {
    fail Invalid { message: "a value is plain words, so it can't hold {mark}" }
  }
}

// Returns those of the models that meet the condition.
pub fn Condition.select(self, models: Set<Text>) -> Set<Text> {
  if @is_negated { models.difference(@named) } else { models.intersection(@named) }
}

// Splits a block's text at its links, which are written [[id]] or [[id|label]].
pub fn read_parts(text: Str) -> List<Part> {
  var parts = List<Part>(), rest = text
  loop {
    (words, opened) = read_phrase_before_link(rest)
    if not words.is_empty() { parts.push(:words(words)) }
    inside = opened else return parts
    (link, after) = inside.cut_text("]]")
    rest = after else fail Invalid { message: "a link has no closing ]]" }
    parts.push(read_link(link))
  }
}

// Reads the words, escapes and values up to the first unescaped [[. Also returns what follows that,
// or none if the text has no link.
fn read_phrase_before_link(text: Str) -> (Phrase, Str?) {
  var words = Phrase {}, rest = text
  while rest.find_in(special) is some(special_at) {
    words.add_words(rest[..special_at])
    rest = rest[special_at..]
    if rest.strip_prefix("[[") is some(inside) { return (words, inside) }
    if rest.strip_prefix(`{{`) is some(inside) {
      (id, after) = cut_after_value(inside)
      words.uses.push(Use { id })
      rest = after
      continue
    }

    if rest[0] == '\\' and rest.get(1) is some('\\' | '[' | '{' | '@' | '/') { rest = rest[1..] }
    words.add_words(rest[..1])
    rest = rest[1..]
  }

  words.add_words(rest)
  (words, none)
}

const special = ascii_set(`[{\`)

// Reads a title or an index term, which may use values, but has no links or escapes.
pub fn read_phrase(text: Str) -> Phrase {
  var phrase = Phrase {}, rest = text
  loop {
    (words, opened) = rest.cut_text(`{{`)
    phrase.add_words(words)
    inside = opened else return phrase
    (id, after) = cut_after_value(inside)
    phrase.uses.push(Use { id })
    rest = after
  }
}

// Takes what follows a {{, and returns the value's id and what follows its }}.
fn cut_after_value(inside: Str) -> (Text, Str) {
  (id, some(after)) = inside.cut_text(`}}`)
    else fail Invalid { message: `a value has no closing }}` }
  (read_id(id.trim()), after)
}

fn read_link(link: Str) -> Part {
  (id, rest) = link.cut('|')
  written = rest else return :link(read_id(id.trim()), none)
  (label, opened) = read_phrase_before_link(written.trim())

  // This would be two links, of which the first was never closed.
  if opened is not none { fail Invalid { message: "a link has no closing ]]" } }
  if label.uses.is_empty() and looks_blank(label.start) {
    fail Invalid { message: "a link's label is empty" }
  }

  :link(read_id(id.trim()), label)
}
