// Displaying a help file with show, press, contents and buttons.
import server/scenarios { CommandResult, run_command, write_file }
import ../help_file
import ../samples
import ./manuals { ship_values_by_model }
import ./tool { expect_output, ship_first_edition, with_tool }

test "show and contents display what was built" with scenarios {
  with_tool(() => {
    ship_first_edition()
    expect_output(
      "contents v1/duo.hlp",
      "Coffee, edition 1, for the Duo\n\nCare [care]\n  Steam wand [wand]",
    )
    expect_output("show v1/duo.hlp wand", "Steam wand\n==========\nIn: Care [care]")
    expect run_command("show v1/solo.hlp wand")
      == CommandResult { exit_code: 1, stderr: "helpc: this file has no topic 'wand'\n" }
    expect run_command("contents header")
      == CommandResult { exit_code: 2, stderr: "helpc: header: it isn't a help file\n" }
  })
}

test "press displays the topic that a button opens" with scenarios {
  with_tool(() => {
    ship_first_edition()
    expect_output("buttons v1/duo.hlp", "10  Care [care]\n20  Steam wand [wand]")
    expect run_command("press v1/duo.hlp 20") == run_command("show v1/duo.hlp wand")
    expect run_command("press v1/solo.hlp 20")
      == CommandResult { exit_code: 1, stderr: "helpc: this file has no button 20\n" }
    expect run_command("press v1/solo.hlp 4294967296").exit_code == 2
  })
}

test "show names the replacement of a topic that's gone" with scenarios {
  with_tool(() => {
    write_file("more", "@topic jug: Milk jug\n@replaces wand")
    expect run_command("build --first-edition header topics more --out v1").exit_code == 0
    expect run_command("show v1/solo.hlp wand") == CommandResult {
      exit_code: 1,
      stderr: "helpc: this file has no topic 'wand', which is replaced by 'jug'\n",
    }
  })
}

test "show and press print every warning before the steps" with scenarios {
  with_tool(() => {
    write_file(
      "more",
      """
        @procedure open: Open
        @step Lift.
        @button 1
        @requires live hot
        @warning hot: Hot
        Let it cool.
        @warning live: Live
        Unplug it.
        """,
    )
    expect run_command("build --first-edition header more --out v1").exit_code == 0
    for command in ["show v1/solo.hlp open", "press v1/solo.hlp 1"] {
      expect run_command(command) == CommandResult {
        stdout: "Open\n====\n\n! WARNING: Live\n!\n! Unplug it.\n\n! WARNING: Hot\n!\n! Let it cool.\n\n 1. Lift.\n",
      }
    }
  })
}

const filter_change = """
  @manual Presses
  @edition 1
  @model solo: Solo
  @model duo: Duo
  @value torque for solo: 25 Nm
  @value torque for duo: 40 Nm
  @topic care: Care
  Keep the press clean.
  @procedure filter: Changing the filter
  @under care
  @button 10
  You need a new filter.
  @step Open the hatch.
  @if duo
  @step Slide out the second tray.
  @end
  @step Fit the new filter with its arrow pointing towards the pump, and tighten these to \{\{torque}}:
  @item the front screw
  @item the back screw
  @step Close the hatch.

  Then see [[log]].
  @topic log: The service log
  @under filter
  Write down the date.
  """

fn ship_filter_change() {
  write_file("e1", filter_change)
  expect_output(
    "build e1 --first-edition --out v1",
    "solo.hlp: 3 topics, 1 button\nduo.hlp: 3 topics, 1 button",
  )
}

test "--step displays one step, as the model's file numbers it" with scenarios {
  heading = "Changing the filter\n===================\nIn: Care [care]"
  tighten = """
     2. Fit the new filter with its arrow pointing towards the pump, and tighten
        these to 25 Nm:
      - the front screw
      - the back screw

    Step 2 of 3.
    """
  with_tool(() => {
    ship_filter_change()
    expect_output(
      "press v1/duo.hlp 10 --step 1",
      "{heading}\n\nYou need a new filter.\n\n 1. Open the hatch.\n\nStep 1 of 4.",
    )
    expect_output("show v1/solo.hlp filter --step 2", "{heading}\n\n{tighten}")
    expect_output(
      "show v1/duo.hlp filter --step 2",
      "{heading}\n\n 2. Slide out the second tray.\n\nStep 2 of 4.",
    )
    expect_output(
      "press v1/duo.hlp 10 --step 4",
      "{heading}\n\n 4. Close the hatch.\n\nThen see The service log [log].\n\nStep 4 of 4.",
    )
  })
}

test "show and press print the warnings before a later step too" with scenarios {
  with_tool(() => {
    ship_values_by_model()
    for command in ["show v1/solo.hlp drain", "press v1/solo.hlp 10"] {
      expect_output(
        "{command} --step 2",
        """
          Changing the HLP 32
          ===================

          ! WARNING: Hot HLP 32
          !
          ! Wait an hour.

           2. Type \{\{done}}.

          Step 2 of 2.
          """,
      )
    }
  })
}

test "a missing step, topic or button displays nothing" with scenarios {
  with_tool(() => {
    ship_filter_change()
    write_file("more", "@warning w: W\nWait.\n@procedure p: P\n@requires w\n@replaces q\n@step Go.")
    expect run_command("build header more --first-edition --out v2").exit_code == 0
    for (command, missing) in [
      ("press v1/solo.hlp 10 --step 4", "step 4 in 'filter', which has 3 steps"),
      ("show v1/duo.hlp care --step 1", "step 1 in 'care', which has 0 steps"),
      ("show v2/duo.hlp p --step 4294967295", "step 4294967295 in 'p', which has 1 step"),
      ("show v2/duo.hlp q --step 1", "topic 'q', which is replaced by 'p'"),
      ("show v1/duo.hlp oil --step 1", "topic 'oil'"),
      ("press v1/duo.hlp 11 --step 1", "button 11"),
    ] {
      expect run_command(command)
        == CommandResult { exit_code: 1, stderr: "helpc: this file has no {missing}\n" }
    }
  })
}

test "--step takes one whole number, from 1 to 4294967295" with scenarios {
  with_tool(() => {
    ship_filter_change()
    for command in ["show v1/duo.hlp filter", "press v1/duo.hlp 10"] {
      for value in ["0", "-1", "4294967296", "1.0", "0x1", "one", "", "1 --step 2", "1 --step=1"] {
        result = run_command("{command} --step {value}")
        expect result.exit_code == 2 and result.stdout == "" and result.stderr.contains("--step")
      }
    }

    expect run_command("contents v1/duo.hlp --step 1").exit_code == 2
  })
}

test "a forged file can't control the terminal" with scenarios {
  var file = samples.file_of("@topic a: A")
  file.topics["a"].title = "\u{1b}[2J"
  with_tool(() => {
    write_file("forged", help_file.encode(file))
    expect run_command("show forged a").stdout.starts_with("\u{fffd}[2J\n")
  })
}
