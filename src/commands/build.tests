// Building a first edition, and writing its folder.
import server/scenarios {
  CommandResult, check_all_or_nothing, check_concurrent, read_file_bytes, run_command, write_file,
}
import ./tool { contents_of, expect_output, ship_first_edition, with_tool }

test "build writes a file for each model" with scenarios {
  with_tool(() => {
    expect_output(
      "build --first-edition header topics --out v1",
      "solo.hlp: 1 topic, 1 button\nduo.hlp: 2 topics, 2 buttons",
    )
    expect contents_of("v1/duo.hlp").starts_with("EQHF")
  })
}

test "without --out, build only checks" with scenarios {
  with_tool(() => {
    expect_output(
      "build --first-edition header topics",
      "solo.hlp: 1 topic, 1 button\nduo.hlp: 2 topics, 2 buttons\nNothing was written, since there's no --out.",
    )
  })
}

test "sources that can't be read or parsed are reported" with scenarios {
  with_tool(() => {
    expect run_command("build --first-edition header gone")
      == CommandResult { exit_code: 2, stderr: "helpc: gone: no such file or folder\n" }
    write_file("more", "Stray.")
    expect run_command("build --first-edition header topics more")
      == CommandResult { exit_code: 1, stderr: "more:1: this text isn't in a topic\n" }
    expect run_command("build").exit_code == 2
  })
}

test "a mistake for one model keeps every file from being written" with scenarios {
  with_tool(() => {
    write_file("more", "@topic tip: Tip\n@under wand\n@for solo duo")
    expect run_command("build --first-edition header topics more --out v1") == CommandResult {
      exit_code: 1,
      stderr: "more:1: its parent 'wand' is excluded (for solo)\n",
    }

    expect read_file_bytes("v1/duo.hlp") is none
  })
}

test "a misplaced @requires stops the build" with scenarios {
  with_tool(() => {
    write_file("more", "@procedure drain: Draining\n@step Open\nthe valve. @requires hot")
    result = run_command("build --first-edition header more --out v1")
    expect result.exit_code == 1 and result.stdout == ""
    expect result.stderr.starts_with("more:3: @requires") and read_file_bytes("v1/duo.hlp") is none
  })
}

test "a warning that no @requires line names stops build and values" with scenarios {
  with_tool(() => {
    write_file(
      "bad.manual",
      """
        @manual Presses
        @edition 1
        @model a: Press A
        @procedure drain: Draining
        @step Open the valve.
        @warning hot: Hot water
        The water scalds.
        """,
    )
    for command in ["build --first-edition --out v1", "build --first-edition", "values"] {
      expect run_command("{command} bad.manual") == CommandResult {
        exit_code: 1,
        stderr: "bad.manual:6: no @requires line names the warning 'hot'\n",
      }
    }

    expect read_file_bytes("v1/a.hlp") is none
  })
}

test "build never touches a folder that's already there" with scenarios {
  with_tool(() => {
    ship_first_edition()
    before = contents_of("v1/duo.hlp")
    expect run_command("build --first-edition header --out v1")
      == CommandResult { exit_code: 2, stderr: "helpc: can't create v1: it already exists\n" }
    expect contents_of("v1/duo.hlp") == before
  })
}

test "whatever fails, an edition is there whole or not at all" with scenarios {
  with_tool(() => check_all_or_nothing("build --first-edition header topics --out v1"))
}

test "two builds into one folder don't mix their files" with scenarios {
  with_tool(() => {
    check_concurrent(
      "build --first-edition header topics --out v1",
      "build --first-edition header --out v1",
      busy: ["in progress"],
    )
  })
}
