// Tests of the tool as a whole. Each command's own tests are in commands/.
import server/scenarios { CommandResult, run_command, start_command, write_file }
import ./commands/tool { expect_output, passed, with_tool }
import ./samples

test "a reader that goes away ends the tool with 141" with scenarios {
  with_tool(() => {
    process = start_command("build --first-edition header topics")
    process.close_output()
    expect process.wait_for_exit(1m) == 141
  })
}

test "no command accepts a file whose parents form a cycle" with scenarios {
  var file = samples.file_of("@topic aa: A\n@button 1\n@topic bb: B\n@topic cc: C\n@under bb")
  file.topics["bb"].parent = "cc"
  with_tool(() => {
    write_file("v1/solo.hlp", help_file.encode(file))
    for command in [
      "contents %",
      "show % aa",
      "press % 1",
      "index %",
      "buttons %",
      "check % %",
      "build header --shipped v1",
    ] {
      expect run_command(command.replace("%", "v1/solo.hlp")) == CommandResult {
        exit_code: 2,
        stderr: "helpc: v1/solo.hlp: its contents are malformed\n",
      }
    }
  })
}

const care_and_draining = """
  @manual Presses
  @edition 1
  @model a: Press A
  @model b: Press B
  @warning hot: Hot oil
  Wait an hour.
  @topic care: Care
  @button 9
  Keep it clean.
  @procedure drain: Draining
  @under care
  @button 100
  @requires hot
  @step Open the valve.
  @topic log: The log
  Write down the date.
  """

// Model b leaves, care is rewrapped, flush replaces drain, and log moves in the contents.
const flushing_replaces_draining = """
  @manual Presses
  @edition 2
  @model a: Press A
  @topic care: Care
  Keep it
  clean.
  @procedure flush: Flushing
  @under care
  @replaces drain
  @step Run the pump.
  @topic log: The log
  @under flush
  Write down the date.
  """

test "a second edition is built, checked and read, and check lists no rewrapping or new parent"
    with scenarios {
  with_tool(() => {
    write_file("e1", care_and_draining)
    write_file("e2", flushing_replaces_draining)
    expect_output(
      "build e1 --first-edition --out v1",
      "a.hlp: 3 topics, 2 buttons\nb.hlp: 3 topics, 2 buttons",
    )
    expect_output(
      "build e2 --shipped v1 --out v2",
      "a.hlp: 3 topics, 2 buttons\nb.hlp: not built, since the manual no longer has this model",
    )
    expect_output(
      "check v1 v2 --discontinued b",
      """
        a: the topic 'flush' takes over from 'drain', but lacks its warning 'hot'
        a: the topic 'drain' is removed
        a: the topic 'flush' is new
        a: button 100 moves from 'drain' to 'flush'
        b: the model is discontinued
        {passed}
        """,
    )
    expect run_command("check v2 v2/a.hlp --discontinued b") == CommandResult {
      exit_code: 1,
      stderr: "b: its kept file, discontinued/b.hlp, is missing\n",
    }

    expect_output(
      "contents v2/a.hlp",
      "Presses, edition 2, for the Press A\n\nCare [care]\n  Flushing [flush]\n    The log [log]",
    )
    expect_output("buttons v2/a.hlp", "  9  Care [care]\n100  Flushing [flush], replaces drain")
    expect run_command("show v2/a.hlp drain") == CommandResult {
      exit_code: 1,
      stderr: "helpc: this file has no topic 'drain', which is replaced by 'flush'\n",
    }

    expect_output(
      "build e2 --shipped v2",
      "a.hlp: 3 topics, 2 buttons\nNothing was written, since there's no --out.",
    )
  })
}
