import ./help_file { HelpFile }
import ./samples { file_of, refusals }

fn listed(file: HelpFile) -> List<Text> {
  file.buttons.map((number, button) => "{number} {button.topic}").sorted()
}

test "a number may open different topics on different models, but only one on each" {
  topics = """
    @topic a: A
    @button 1
    @if not solo
    @button 2
    @end
    @topic b: B
    @for not duo
    @button 2
    """
  expect listed(file_of(topics, "solo")) == ["1 a", "2 b"]
  expect listed(file_of(topics, "duo")) == ["1 a", "2 a"]
  expect refusals(topics, "pro") == ["m:8: button 2 already opens 'a'"]
}
