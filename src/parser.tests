import ./samples { manual_of }

fn mistakes_in(topics: Str) -> List<Text> {
  _ = manual_of(topics) catch Unreadable(e) { return e.mistakes.map(each => each.describe()) }
  []
}

test "the header names the manual, its edition and its models" {
  parsed = manual_of("")
  expect parsed.title == "Coffee" and parsed.edition == "1"
  expect parsed.models.into_list() == [("solo", "Solo"), ("duo", "Duo"), ("pro", "Pro")]
}

test "each missing part of the header is reported" {
  expect parse([Source { name: "m", text: "" }]) fails Unreadable { mistakes: [_, _, _] }
}

test "a block runs until a blank line or a directive" {
  parsed = manual_of("""
    @procedure fill: Filling
    Use fresh
    // Comments don't end a block.
    water.

    Every day:
    @step Lift
      the lid.
    @item Gently.
    """)
  expect parsed.topics["fill"].blocks == [
    Block { kind: :paragraph, text: "Use fresh water." },
    Block { kind: :paragraph, text: "Every day:" },
    Block { kind: :step, text: "Lift the lid." },
    Block { kind: :item, text: "Gently." },
  ]
}

test "every mistake is reported, with its line" {
  expect mistakes_in("""
    Stray text.
    @edition 2
    @model duo: Again
    @topic a: A
    @step One.
    @itme Two.
    @topic a: Again
    This line isn't to blame.
    @model mini: Mini
    """)
    == [
      "m:1: this text isn't in a topic",
      "m:2: there's already an @edition line",
      "m:3: there's already a model 'duo'",
      "m:5: only a @procedure has steps",
      "m:6: there's no directive @itme",
      "m:7: 'a' is already defined at m:4",
      "m:9: @model has to come before the file's first topic",
    ]
}
