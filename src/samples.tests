// Helpers for tests that start from a manual's source.
import unicode
import ./compiler { Refused }
import ./edition { Edition, Stored }
import ./help_file { HelpFile }
import ./manual { Manual }
import ./parser { Source }

// This goes in a file of its own, so that line numbers count from the top of a test's topics.
pub const header =
  "@manual Coffee\n@edition 1\n@model solo: Solo\n@model duo: Duo\n@model pro: Pro\n"

// A manual doesn't build unless a @requires line names each warning. This topic has that line, but
// is for no model, so it puts the warning in no file.
pub fn spare_topic_requiring(warning: Str) -> Text {
  "@topic spare: S\n@for not solo duo pro\n@requires {warning}\n"
}

pub fn manual_of(topics: Str) -> Manual {
  parser.parse([Source { name: "header", text: header }, Source { name: "m", text: topics }])
}

pub fn file_of(topics: Str, model: Str = "solo", shipped: HelpFile? = none) -> HelpFile {
  compiler.compile(manual_of(topics), model, shipped?.buttons else Map())
}

pub fn edition_of(files: [HelpFile]) -> Edition {
  Map.of(files, file => (file.model, Stored { file, contents: help_file.encode(file) }))
}

// Returns the reasons why the model's file can't be compiled.
pub fn refusals(topics: Str, model: Str = "solo", shipped: HelpFile? = none) -> List<Text> {
  _ = file_of(topics, model, shipped) catch Refused(e) {
    return e.mistakes.map(each => each.describe())
  }

  []
}

// By Unicode's tables, these are all the spaces, the characters that aren't drawn, and the marks
// that are only drawn on another character. The last is the empty Braille cell.
pub fn unseen_characters() -> List<Text> {
  ["Zs", "Default_Ignorable_Code_Point", "Cf", "Mn", "Me"].flat_map(name => characters_of(name))
    + ["\u{2800}"]
}

fn characters_of(property: Str) -> List<Text> {
  ranges = unicode.property_ranges(property) else panic("Unicode has this property")
  var characters = List<Text>()
  for range in ranges.chunks(2) {
    for code in range[0]..=range[1] {
      characters.push("{Char.of(u32(code)) else panic("these have no surrogates")}")
    }
  }

  characters
}
