import ./display
import ./help_file { HelpFile }
import ./samples { file_of, refusals }

fn first() -> HelpFile { file_of("@topic a: A\n@button 1\n@button 2\n@topic b: B") }

fn buttons_after(topics: Str, shipped: HelpFile = first()) -> List<Text> {
  display.buttons(file_of(topics, shipped: shipped))
}

test "buttons follow a topic that's moved and retitled, even without their lines" {
  expect buttons_after("@topic b: B\n@topic a: New\n@under b\n@button 2")
    == ["1  New [a]", "2  New [a]"]
}

test "a topic that's deleted or excluded needs a replacement for its buttons" {
  expect refusals("@topic b: B\n@button 2 replaces a", shipped: first())
    == ["button 1 was shipped for 'a', which is gone: write '@replaces a' in another topic"]
  expect refusals("@topic a: A\n@for duo\n@topic b: B\n@button 2 replaces a", shipped: first()) == [
    "m:1: button 1 was shipped for 'a', which is excluded: write '@replaces a' in another topic",
  ]
  expect buttons_after("@topic b: B\n@replaces a\n@button 2")
    == ["1  B [b], replaces a", "2  B [b], replaces a"]
}

test "a replacement that the model doesn't have is no replacement" {
  expect refusals("@topic b: B\n@for duo\n@replaces a", shipped: first()).size == 2
  expect refusals("@topic b: B\n@if duo\n@replaces a\n@end", shipped: first()).size == 2
}

test "a shipped number can't be given to another topic without saying so" {
  refusal = "m:2: button 1 was shipped for 'a': to move it to 'b', write '@button 1 replaces a'"
  for lines in ["@button 1", "@button 1 replaces c", "@button 1\n@replaces a"] {
    expect refusals("@topic a: A\n@topic b: B\n{lines}", shipped: first()) == [refusal]
  }
}

test "a topic can be split, and one of its buttons moved" {
  expect buttons_after("@topic a: A\n@topic b: B\n@button 1 replaces a")
    == ["1  B [b], replaces a", "2  A [a]"]
  expect buttons_after("@topic b: B\n@replaces a\n@topic c: C\n@button 1 replaces a")
    == ["1  C [c], replaces a", "2  B [b], replaces a"]
}

test "a moved button stays moved, and keeps its history, after the declaration is deleted" {
  second = file_of("@topic b: B\n@replaces a", shipped: first())
  expect buttons_after("@topic a: Reused id\n@topic b: B", second)
    == ["1  B [b], replaces a", "2  B [b], replaces a"]
  expect buttons_after("@topic a: A\n@button 1 replaces b\n@topic c: C\n@replaces b", second)
    == ["1  A [a], replaces b", "2  C [c], replaces a, b"]
  expect refusals("@topic a: A\n@button 1\n@topic b: B", shipped: second).size == 1
}
