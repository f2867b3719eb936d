import ./samples { manual_of }

test "each model gets a file" {
  expect compile(manual_of("@topic a: A")).map(file => file.model) == ["solo", "duo", "pro"]
}

test "a mistake for any model rejects the edition, and is reported once, in order" {
  source = manual_of("""
    @topic a: A
    @for duo
    @topic b: B
    @under a
    @for pro
    @topic c: C
    @under a
    @for solo duo pro
    """)
  expect compile(source) fails Rejected {
    reasons: [
      "m:3: its parent 'a' is excluded (for pro)",
      "m:6: its parent 'a' is excluded (for solo, pro)",
    ],
  }
}
