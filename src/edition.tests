import ./samples { file_of, manual_of }

test "each model gets a file" {
  expect compile(manual_of("@topic a: A"), Map()).map(file => file.model) == ["solo", "duo", "pro"]
}

test "a mistake for any model rejects the edition, and is reported once, in order" {
  source = manual_of("""
    @topic a: A
    @for duo
    @topic b: B
    @under a
    @for pro
    @topic c: C
    @under a
    @for solo duo pro
    """)
  expect compile(source, Map()) fails Rejected {
    reasons: [
      "m:3: its parent 'a' is excluded (for pro)",
      "m:6: its parent 'a' is excluded (for solo, pro)",
    ],
  }
}

test "each model either has a shipped file or is said to be new" {
  source = manual_of("")
  shipped = Shipped.of_pairs([("solo", file_of("", "solo")), ("duo", file_of("", "duo"))])
  check_baseline(source, shipped, ["pro"])
  expect check_baseline(source, shipped, ["duo", "mini"]) fails Rejected {
    reasons: [
      "the new model 'mini' isn't in the manual",
      "the model 'duo' isn't new: it has a shipped file",
      "the model 'pro' has no shipped file: if it's new, pass --new-model pro",
    ],
  }
}
