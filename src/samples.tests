// Helpers for tests that start from a manual's source.
import ./compiler { Refused }
import ./help_file { HelpFile }
import ./manual { Manual }
import ./parser { Source }

// This goes in a file of its own, so that line numbers count from the top of a test's topics.
pub const header =
  "@manual Coffee\n@edition 1\n@model solo: Solo\n@model duo: Duo\n@model pro: Pro\n"

pub fn manual_of(topics: Str) -> Manual {
  parser.parse([Source { name: "header", text: header }, Source { name: "m", text: topics }])
}

pub fn file_of(topics: Str, model: Str = "solo", shipped: HelpFile? = none) -> HelpFile {
  compiler.compile(manual_of(topics), model, shipped?.buttons else Map())
}

// Returns the reasons why the model's file can't be compiled.
pub fn refusals(topics: Str, model: Str = "solo", shipped: HelpFile? = none) -> List<Text> {
  _ = file_of(topics, model, shipped) catch Refused(e) {
    return e.mistakes.map(each => each.describe())
  }

  []
}
