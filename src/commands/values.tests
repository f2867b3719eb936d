// The values command, and how values show in the other commands.
import server/scenarios { CommandResult, read_file_bytes, run_command, write_file }
import ./manuals { ship_values_by_model, values_by_model, values_by_model_built }
import ./tool { expect_output, passed, with_tool }

test "values lists each model's values, and where they're used" with scenarios {
  with_tool(() => {
    write_file("e1", values_by_model)
    expect_output(
      "values e1",
      """
        filter
          solo: no value
          duo: F-200 (in filter)
          pro: F-200 (in filter)
        mix
          solo: 1:40 (unused)
          duo: no value
          pro: no value
        oil
          solo: HLP 32 (in drain, hot)
          duo: Arctic 46 (in drain, filter, hot)
          pro: Arctic 46 (in drain, filter, hot)
        torque
          solo: 25 Nm (in drain)
          duo: 40 Nm (in drain)
          pro: 40 Nm (in drain)
        wait
          solo: an hour (in hot)
          duo: an hour (in hot)
          pro: an hour (in hot)
        """,
    )
    expect run_command("values header topics") == CommandResult {}

    long = "word ".repeat(30) + "end"
    write_file("more", "@value long for duo: {long}")
    expect_output("values header more", "long\n  solo: no value\n  duo: {long} (unused)")
  })
}

test "values refuses what a first build would, in the same way" with scenarios {
  (text, stderr) = each(
    (
      "@value v: 40 Nm\n@value v for duo: 45 Nm",
      "more:2: the value 'v' already has a line for duo",
    ),
    ("@value v for duo: V\n" + `@topic t: {{v}}`, "more:2: the value 'v' has no line (for solo)"),
    ("@topic t: T\n[[u]]", "more:2: the linked topic 'u' doesn't exist (for solo, duo)"),
    ("@topic t: T\n@button 1\n@button 1", "more:3: button 1 already opens 't' (for solo, duo)"),
  )
  with_tool(() => {
    write_file("more", text)
    for command in ["values", "build --first-edition --out v1"] {
      expect run_command("{command} header more")
        == CommandResult { exit_code: 1, stderr: "{stderr}\n" }
      expect run_command("{command} header gone")
        == CommandResult { exit_code: 2, stderr: "helpc: gone: no such file or folder\n" }
      expect run_command(command).exit_code == 2
    }

    expect read_file_bytes("v1/duo.hlp") is none
  })
}

test "a model's text, titles, links and index show its own values" with scenarios {
  with_tool(() => {
    ship_values_by_model()
    expect_output(
      "press v1/duo.hlp 10",
      """
        Changing the Arctic 46
        ======================

        ! WARNING: Hot Arctic 46
        !
        ! Wait an hour.

         1. Tighten the plug to 40 Nm, and close the lid.
         2. Go on to The F-200 filter [filter].
         3. Type \{\{done}}.
        """,
    )
    expect_output(
      "index v1/duo.hlp",
      """
        Arctic 46
          Changing the Arctic 46 [drain]
          The F-200 filter [filter]
        drain plug
          Changing the Arctic 46 [drain]
        """,
    )
    expect_output(
      "contents v1/solo.hlp",
      "Presses, edition 1, for the Solo\n\nChanging the HLP 32 [drain]",
    )
  })
}

test "check lists only the words that changed, and a new model needs its own values"
    with scenarios {
  second = values_by_model
    .replace("@edition 1", "@edition 2")
    .replace("large: 40 Nm\n@value wait: an hour", "duo: 40 Nm\n@value torque for pro: 45 Nm")
    .replace(`{{wait}}`, "an hour")
  third = second
    .replace("@edition 2", "@edition 3")
    .replace("@group large: duo pro", "@model max: Max\n@group large: duo pro max")
  with_tool(() => {
    ship_values_by_model()
    write_file("e2", second)
    expect_output("build e2 --shipped v1 --out v2", values_by_model_built)
    expect_output(
      "check v1 v2",
      """
        pro: the topic 'drain' is reworded
        {passed}
        """,
    )

    write_file("e3", third)
    expect run_command("build e3 --shipped v2 --new-model max --out v3")
      == CommandResult { exit_code: 1, stderr: "e3:22: the value 'torque' has no line (for max)\n" }
    expect read_file_bytes("v3/duo.hlp") is none
  })
}
