import ./parser
import ./samples { edition_of, file_of, manual_of }

test "each model gets a file" {
  expect compile(manual_of("@topic a: A"), Map()).map(file => file.model) == ["solo", "duo", "pro"]
}

test "a mistake for any model rejects the edition, and is reported once, in order" {
  source = manual_of("""
    @topic a: A
    @for duo
    @topic b: B
    @under a
    @for pro
    @topic c: C
    @under a
    @for solo duo pro
    """)
  expect compile(source, Map()) fails Rejected {
    reasons: [
      "m:3: its parent 'a' is excluded (for pro)",
      "m:6: its parent 'a' is excluded (for solo, pro)",
    ],
  }
}

test "each warning that nothing requires is reported once, along with the other mistakes" {
  source = manual_of("""
    @warning live: Live
    @for not solo duo pro
    @procedure p: P
    // @requires hot
    @step Write \\@requires hot.
    @requires hto
    @warning hot: Hot
    It burns.
    """)
  expect compile(source, Map()) fails Rejected {
    reasons: [
      "m:1: no @requires line names the warning 'live'",
      "m:6: the required warning 'hto' doesn't exist (for solo, duo, pro)",
      "m:7: no @requires line names the warning 'hot'",
    ],
  }
}

test "a @requires line counts in any source file, even if no model gets it" {
  warning = "@warning w: W\nHot."
  topic = "@topic t: T\n"
    + each("@for not solo duo pro\n@requires other w", "@if solo duo pro\n@else\n@requires w\n@end")
  (first, second) = each((warning, topic), (topic, warning))
  sources = [samples.header, first, second].map(text => parser.Source { name: "m", text })
  expect compile(parser.parse(sources), Map()).all(file => file.warnings.is_empty())
}

test "each model either has a shipped file or is said to be new" {
  source = manual_of("")
  shipped = edition_of([file_of("", "solo"), file_of("", "duo")])
  check_baseline(source, shipped, ["pro"])
  expect check_baseline(source, shipped, ["duo", "mini"]) fails Rejected {
    reasons: [
      "the new model 'mini' isn't in the manual",
      "the model 'duo' isn't new: it has a shipped file",
      "the model 'pro' has no shipped file: if it's new, pass --new-model pro",
    ],
  }
}
