// Manuals that the tests of several commands share.
import server/scenarios { write_file }
import ./tool { expect_output }

pub const values_by_model = """
  @manual Presses
  @edition 1
  @model solo: Solo
  @model duo: Duo
  @model pro: Pro
  @group large: duo pro
  @value torque for solo: 25 Nm
  @value torque for large: 40 Nm
  @value wait: an hour
  @value oil for not large: HLP 32
  @value oil for large: Arctic 46
  @value filter for large: F-200
  @value mix for solo: 1:40
  @warning hot: Hot \{\{oil}}
  Wait \{\{wait}}.
  @procedure drain: Changing the \{\{oil}}
  @button 10
  @index \{\{oil}}
  @index drain plug
  @requires hot
  @step Tighten the plug to \{\{ torque }}, and close the lid.
  @if large
  @step Go on to [[filter]].
  @end
  @step Type \\\{\{done}}.
  @topic filter: The \{\{filter}} filter
  @for large
  @index arctic 46
  Fit it after you [[drain|drain the \{\{oil}}]].
  """

// What building it prints.
pub const values_by_model_built =
  "solo.hlp: 1 topic, 1 button\nduo.hlp: 2 topics, 1 button\npro.hlp: 2 topics, 1 button"

pub fn ship_values_by_model() {
  write_file("e1", values_by_model)
  expect_output("build e1 --first-edition --out v1", values_by_model_built)
}

// The warning is for just the models that are named, and the index has both Masse and Maße.
const warns_a_and_b = """
  @manual Presses
  @edition 1
  @model a: Press A
  @model b: Press B
  @warning hot: Hot water
  The water scalds.
  @procedure drain: Draining
  @button 1
  @if a b
  @requires hot
  @end
  @step Open the valve.
  @topic weight: Gewicht
  @index Masse
  @topic size: Abmessungen
  @index Maße
  @topic data: Daten
  @index MAẞE
  @index MASSE
  """

// Adds the model c, a button 2 for b, and a procedure that has the warning only on a.
const c_joins_unwarned = warns_a_and_b
    .replace("@edition 1", "@edition 2")
    .replace("@model b: Press B", "@model b: Press B\n@model c: Press C")
    .replace("@index Maße", "@index Maße\n@if b\n@button 2\n@end")
  + "\n@procedure flush: Flushing\n@if a\n@requires hot\n@end\n@step Run the pump."

const b_leaves = c_joins_unwarned
  .replace("@edition 2", "@edition 3")
  .replace("@model b: Press B\n", "")
  .replace("@if a b", "@if a")
  .replace("@if b\n@button 2\n@end\n", "")

// Ships v1 and v2, and leaves the third edition in the file "e3".
pub fn ship_until_c_joins() {
  write_file("e1", warns_a_and_b)
  write_file("e2", c_joins_unwarned)
  write_file("e3", b_leaves)
  expect_output(
    "build e1 --first-edition --out v1",
    "a.hlp: 4 topics, 1 button\nb.hlp: 4 topics, 1 button",
  )
  expect_output(
    "build e2 --shipped v1 --new-model c --out v2",
    "a.hlp: 5 topics, 1 button\nb.hlp: 5 topics, 2 buttons\nc.hlp: 5 topics, 1 button",
  )
}
