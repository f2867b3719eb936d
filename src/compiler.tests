import ./samples { file_of, refusals }

test "a file has just its model's topics and text" {
  topics = """
    @topic water: Water
    @if solo
    One litre.
    @else
    Two litres.
    @end
    @topic steam: Steam
    @for not solo
    @topic wand: Wand
    @under steam
    """
  solo = file_of(topics, "solo")
  expect solo.model_name == "Solo" and solo.topics.keys() == ["water"]
  expect solo.topics["water"].blocks.map(block => block.spans) == [[:words("One litre.")]]

  duo = file_of(topics, "duo")
  expect duo.topics.keys() == ["water", "steam", "wand"]
  expect duo.topics["water"].blocks.map(block => block.spans) == [[:words("Two litres.")]]
}

test "a topic can't be for a model that its parent isn't for" {
  topics = "@topic a: A\n@for duo\n@topic b: B\n@under a\n@for solo duo"
  expect refusals(topics, "solo") == ["m:3: its parent 'a' is excluded"]
  expect refusals(topics, "duo") == []
}

test "a link to an excluded or unknown topic is refused, unless the model leaves the link out" {
  topics = """
    @topic steam: Steam
    @for not solo
    @topic a: A
    @if duo
    Use [[steam]].
    @end
    @item Or [[steam|this]].
    @if pro
    [[stean]]
    @end
    """
  expect refusals(topics, "solo") == ["m:7: the linked topic 'steam' is excluded"]
  expect refusals(topics, "duo") == []
  expect refusals(topics, "pro") == ["m:9: the linked topic 'stean' doesn't exist"]
}
