import ./edition
import ./samples { manual_of, spare_topic_requiring }

fn report_of(topics: Str) -> List<Text> {
  source = manual_of(topics)
  report(source, edition.compile(source, Map()))
}

test "a manual with no values has no report" { expect report_of("@topic a: A") == [] }

test "the values are sorted, and the models are in the header's order" {
  expect report_of("@value m2 for pro duo: Two\n@value m10 for not solo duo pro: Ten") == [
    "m10",
    "  solo: no value",
    "  duo: no value",
    "  pro: no value",
    "m2",
    "  solo: no value",
    "  duo: Two (unused)",
    "  pro: Two (unused)",
  ]
}

test "a use is in the own title, text or index terms of what the model's file has" {
  expect report_of("""
    @value v: V
    @topic title: \{\{v}}
    @for not solo
    @topic term: T
    @if pro
    @index \{\{v}}
    @end
    @topic label: L
    @if duo
    [[title|\{\{v}}]] [[title|\{\{v}}]]
    @end
    @topic no-use: N
    @if not solo
    @requires mind
    [[title]]
    @end
    @warning mind: Mind \{\{v}}
    It's \{\{v}}.
    @warning in-no-file: \{\{v}}
    {spare_topic_requiring("in-no-file")}
    """)
    == [
      "v",
      "  solo: V (unused)",
      "  duo: V (in label, mind, title)",
      "  pro: V (in mind, term, title)",
    ]
}
