import ./samples { file_of, refusals }

test "a replacement applies only where the old topic is gone, and there can only be one" {
  topics = """
    @topic old: Old
    @for solo
    @topic new: New
    @replaces old deleted
    @replaces old
    @topic other: Other
    @if pro
    @replaces old
    @end
    """
  expect file_of(topics, "solo").replacements.into_list() == [("deleted", "new")]
  expect file_of(topics, "duo").replacements.into_list() == [("old", "new"), ("deleted", "new")]
  expect refusals(topics, "pro") == ["m:8: 'old' is already replaced by 'new'"]
}
