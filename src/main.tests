// These tests run the real main on a simulated machine.
import server/scenarios { CommandResult, read_file_bytes, run_command, start_command, write_file }
import ./commands/manuals { ship_values_by_model, values_by_model, values_by_model_built }
import ./commands/tool { expect_output, passed, ship_first_edition, with_tool }
import ./samples

test "a reader that goes away ends the tool with 141" with scenarios {
  with_tool(() => {
    process = start_command("build --first-edition header topics")
    process.close_output()
    expect process.wait_for_exit(1m) == 141
  })
}

test "show and contents display what was built" with scenarios {
  with_tool(() => {
    ship_first_edition()
    expect_output(
      "contents v1/duo.hlp",
      "Coffee, edition 1, for the Duo\n\nCare [care]\n  Steam wand [wand]",
    )
    expect_output("show v1/duo.hlp wand", "Steam wand\n==========\nIn: Care [care]")
    expect run_command("show v1/solo.hlp wand")
      == CommandResult { exit_code: 1, stderr: "helpc: this file has no topic 'wand'\n" }
    expect run_command("contents header")
      == CommandResult { exit_code: 2, stderr: "helpc: header: it isn't a help file\n" }
  })
}

test "a forged file can't control the terminal" with scenarios {
  var file = samples.file_of("@topic a: A")
  file.topics["a"].title = "\u{1b}[2J"
  with_tool(() => {
    write_file("forged", help_file.encode(file))
    expect run_command("show forged a").stdout.starts_with("\u{fffd}[2J\n")
  })
}

test "no command accepts a file whose parents form a cycle" with scenarios {
  var file = samples.file_of("@topic aa: A\n@button 1\n@topic bb: B\n@topic cc: C\n@under bb")
  file.topics["bb"].parent = "cc"
  with_tool(() => {
    write_file("v1/solo.hlp", help_file.encode(file))
    for command in [
      "contents %",
      "show % aa",
      "press % 1",
      "index %",
      "buttons %",
      "check % %",
      "build header --shipped v1",
    ] {
      expect run_command(command.replace("%", "v1/solo.hlp")) == CommandResult {
        exit_code: 2,
        stderr: "helpc: v1/solo.hlp: its contents are malformed\n",
      }
    }
  })
}

test "press displays the topic that a button opens" with scenarios {
  with_tool(() => {
    ship_first_edition()
    expect_output("buttons v1/duo.hlp", "10  Care [care]\n20  Steam wand [wand]")
    expect run_command("press v1/duo.hlp 20") == run_command("show v1/duo.hlp wand")
    expect run_command("press v1/solo.hlp 20")
      == CommandResult { exit_code: 1, stderr: "helpc: this file has no button 20\n" }
    expect run_command("press v1/solo.hlp 4294967296").exit_code == 2
  })
}

test "show and press print every warning before the steps" with scenarios {
  with_tool(() => {
    write_file(
      "more",
      """
        @procedure open: Open
        @step Lift.
        @button 1
        @requires live hot
        @warning hot: Hot
        Let it cool.
        @warning live: Live
        Unplug it.
        """,
    )
    expect run_command("build --first-edition header more --out v1").exit_code == 0
    for command in ["show v1/solo.hlp open", "press v1/solo.hlp 1"] {
      expect run_command(command) == CommandResult {
        stdout: "Open\n====\n\n! WARNING: Live\n!\n! Unplug it.\n\n! WARNING: Hot\n!\n! Let it cool.\n\n 1. Lift.\n",
      }
    }
  })
}

test "show names the replacement of a topic that's gone" with scenarios {
  with_tool(() => {
    write_file("more", "@topic jug: Milk jug\n@replaces wand")
    expect run_command("build --first-edition header topics more --out v1").exit_code == 0
    expect run_command("show v1/solo.hlp wand") == CommandResult {
      exit_code: 1,
      stderr: "helpc: this file has no topic 'wand', which is replaced by 'jug'\n",
    }
  })
}

test "a model's text, titles, links and index show its own values" with scenarios {
  with_tool(() => {
    ship_values_by_model()
    expect_output(
      "press v1/duo.hlp 10",
      """
        Changing the Arctic 46
        ======================

        ! WARNING: Hot Arctic 46
        !
        ! Wait an hour.

         1. Tighten the plug to 40 Nm, and close the lid.
         2. Go on to The F-200 filter [filter].
         3. Type \{\{done}}.
        """,
    )
    expect_output(
      "index v1/duo.hlp",
      """
        Arctic 46
          Changing the Arctic 46 [drain]
          The F-200 filter [filter]
        drain plug
          Changing the Arctic 46 [drain]
        """,
    )
    expect_output(
      "contents v1/solo.hlp",
      "Presses, edition 1, for the Solo\n\nChanging the HLP 32 [drain]",
    )
  })
}

test "values lists each model's values, and where they're used" with scenarios {
  with_tool(() => {
    write_file("e1", values_by_model)
    expect_output(
      "values e1",
      """
        filter
          solo: no value
          duo: F-200 (in filter)
          pro: F-200 (in filter)
        mix
          solo: 1:40 (unused)
          duo: no value
          pro: no value
        oil
          solo: HLP 32 (in drain, hot)
          duo: Arctic 46 (in drain, filter, hot)
          pro: Arctic 46 (in drain, filter, hot)
        torque
          solo: 25 Nm (in drain)
          duo: 40 Nm (in drain)
          pro: 40 Nm (in drain)
        wait
          solo: an hour (in hot)
          duo: an hour (in hot)
          pro: an hour (in hot)
        """,
    )
    expect run_command("values header topics") == CommandResult {}

    long = "word ".repeat(30) + "end"
    write_file("more", "@value long for duo: {long}")
    expect_output("values header more", "long\n  solo: no value\n  duo: {long} (unused)")
  })
}

test "check lists only the words that changed, and a new model needs its own values"
    with scenarios {
  second = values_by_model
    .replace("@edition 1", "@edition 2")
    .replace("large: 40 Nm\n@value wait: an hour", "duo: 40 Nm\n@value torque for pro: 45 Nm")
    .replace(`{{wait}}`, "an hour")
  third = second
    .replace("@edition 2", "@edition 3")
    .replace("@group large: duo pro", "@model max: Max\n@group large: duo pro max")
  with_tool(() => {
    ship_values_by_model()
    write_file("e2", second)
    expect_output("build e2 --shipped v1 --out v2", values_by_model_built)
    expect_output(
      "check v1 v2",
      """
        pro: the topic 'drain' is reworded
        {passed}
        """,
    )

    write_file("e3", third)
    expect run_command("build e3 --shipped v2 --new-model max --out v3")
      == CommandResult { exit_code: 1, stderr: "e3:22: the value 'torque' has no line (for max)\n" }
    expect read_file_bytes("v3/duo.hlp") is none
  })
}

test "values refuses what a first build would, in the same way" with scenarios {
  (text, stderr) = each(
    (
      "@value v: 40 Nm\n@value v for duo: 45 Nm",
      "more:2: the value 'v' already has a line for duo",
    ),
    ("@value v for duo: V\n" + `@topic t: {{v}}`, "more:2: the value 'v' has no line (for solo)"),
    ("@topic t: T\n[[u]]", "more:2: the linked topic 'u' doesn't exist (for solo, duo)"),
    ("@topic t: T\n@button 1\n@button 1", "more:3: button 1 already opens 't' (for solo, duo)"),
  )
  with_tool(() => {
    write_file("more", text)
    for command in ["values", "build --first-edition --out v1"] {
      expect run_command("{command} header more")
        == CommandResult { exit_code: 1, stderr: "{stderr}\n" }
      expect run_command("{command} header gone")
        == CommandResult { exit_code: 2, stderr: "helpc: gone: no such file or folder\n" }
      expect run_command(command).exit_code == 2
    }

    expect read_file_bytes("v1/duo.hlp") is none
  })
}

const filter_change = """
  @manual Presses
  @edition 1
  @model solo: Solo
  @model duo: Duo
  @value torque for solo: 25 Nm
  @value torque for duo: 40 Nm
  @topic care: Care
  Keep the press clean.
  @procedure filter: Changing the filter
  @under care
  @button 10
  You need a new filter.
  @step Open the hatch.
  @if duo
  @step Slide out the second tray.
  @end
  @step Fit the new filter with its arrow pointing towards the pump, and tighten these to \{\{torque}}:
  @item the front screw
  @item the back screw
  @step Close the hatch.

  Then see [[log]].
  @topic log: The service log
  @under filter
  Write down the date.
  """

fn ship_filter_change() {
  write_file("e1", filter_change)
  expect_output(
    "build e1 --first-edition --out v1",
    "solo.hlp: 3 topics, 1 button\nduo.hlp: 3 topics, 1 button",
  )
}

test "--step displays one step, as the model's file numbers it" with scenarios {
  heading = "Changing the filter\n===================\nIn: Care [care]"
  tighten = """
     2. Fit the new filter with its arrow pointing towards the pump, and tighten
        these to 25 Nm:
      - the front screw
      - the back screw

    Step 2 of 3.
    """
  with_tool(() => {
    ship_filter_change()
    expect_output(
      "press v1/duo.hlp 10 --step 1",
      "{heading}\n\nYou need a new filter.\n\n 1. Open the hatch.\n\nStep 1 of 4.",
    )
    expect_output("show v1/solo.hlp filter --step 2", "{heading}\n\n{tighten}")
    expect_output(
      "show v1/duo.hlp filter --step 2",
      "{heading}\n\n 2. Slide out the second tray.\n\nStep 2 of 4.",
    )
    expect_output(
      "press v1/duo.hlp 10 --step 4",
      "{heading}\n\n 4. Close the hatch.\n\nThen see The service log [log].\n\nStep 4 of 4.",
    )
  })
}

test "a missing step, topic or button displays nothing" with scenarios {
  with_tool(() => {
    ship_filter_change()
    write_file("more", "@warning w: W\nWait.\n@procedure p: P\n@requires w\n@replaces q\n@step Go.")
    expect run_command("build header more --first-edition --out v2").exit_code == 0
    for (command, missing) in [
      ("press v1/solo.hlp 10 --step 4", "step 4 in 'filter', which has 3 steps"),
      ("show v1/duo.hlp care --step 1", "step 1 in 'care', which has 0 steps"),
      ("show v2/duo.hlp p --step 4294967295", "step 4294967295 in 'p', which has 1 step"),
      ("show v2/duo.hlp q --step 1", "topic 'q', which is replaced by 'p'"),
      ("show v1/duo.hlp oil --step 1", "topic 'oil'"),
      ("press v1/duo.hlp 11 --step 1", "button 11"),
    ] {
      expect run_command(command)
        == CommandResult { exit_code: 1, stderr: "helpc: this file has no {missing}\n" }
    }
  })
}

test "--step takes one whole number, from 1 to 4294967295" with scenarios {
  with_tool(() => {
    ship_filter_change()
    for command in ["show v1/duo.hlp filter", "press v1/duo.hlp 10"] {
      for value in ["0", "-1", "4294967296", "1.0", "0x1", "one", "", "1 --step 2", "1 --step=1"] {
        result = run_command("{command} --step {value}")
        expect result.exit_code == 2 and result.stdout == "" and result.stderr.contains("--step")
      }
    }

    expect run_command("contents v1/duo.hlp --step 1").exit_code == 2
  })
}

test "show and press print the warnings before a later step too" with scenarios {
  with_tool(() => {
    ship_values_by_model()
    for command in ["show v1/solo.hlp drain", "press v1/solo.hlp 10"] {
      expect_output(
        "{command} --step 2",
        """
          Changing the HLP 32
          ===================

          ! WARNING: Hot HLP 32
          !
          ! Wait an hour.

           2. Type \{\{done}}.

          Step 2 of 2.
          """,
      )
    }
  })
}

const care_and_draining = """
  @manual Presses
  @edition 1
  @model a: Press A
  @model b: Press B
  @warning hot: Hot oil
  Wait an hour.
  @topic care: Care
  @button 9
  Keep it clean.
  @procedure drain: Draining
  @under care
  @button 100
  @requires hot
  @step Open the valve.
  @topic log: The log
  Write down the date.
  """

// Model b leaves, care is rewrapped, flush replaces drain, and log moves in the contents.
const flushing_replaces_draining = """
  @manual Presses
  @edition 2
  @model a: Press A
  @topic care: Care
  Keep it
  clean.
  @procedure flush: Flushing
  @under care
  @replaces drain
  @step Run the pump.
  @topic log: The log
  @under flush
  Write down the date.
  """

test "a second edition is built, checked and read, and check lists no rewrapping or new parent"
    with scenarios {
  with_tool(() => {
    write_file("e1", care_and_draining)
    write_file("e2", flushing_replaces_draining)
    expect_output(
      "build e1 --first-edition --out v1",
      "a.hlp: 3 topics, 2 buttons\nb.hlp: 3 topics, 2 buttons",
    )
    expect_output(
      "build e2 --shipped v1 --out v2",
      "a.hlp: 3 topics, 2 buttons\nb.hlp: not built, since the manual no longer has this model",
    )
    expect_output(
      "check v1 v2 --discontinued b",
      """
        a: the topic 'flush' takes over from 'drain', but lacks its warning 'hot'
        a: the topic 'drain' is removed
        a: the topic 'flush' is new
        a: button 100 moves from 'drain' to 'flush'
        b: the model is discontinued
        {passed}
        """,
    )
    expect run_command("check v2 v2/a.hlp --discontinued b") == CommandResult {
      exit_code: 1,
      stderr: "b: its kept file, discontinued/b.hlp, is missing\n",
    }

    expect_output(
      "contents v2/a.hlp",
      "Presses, edition 2, for the Press A\n\nCare [care]\n  Flushing [flush]\n    The log [log]",
    )
    expect_output("buttons v2/a.hlp", "  9  Care [care]\n100  Flushing [flush], replaces drain")
    expect run_command("show v2/a.hlp drain") == CommandResult {
      exit_code: 1,
      stderr: "helpc: this file has no topic 'drain', which is replaced by 'flush'\n",
    }

    expect_output(
      "build e2 --shipped v2",
      "a.hlp: 3 topics, 2 buttons\nNothing was written, since there's no --out.",
    )
  })
}
