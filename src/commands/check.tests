// Checking a new edition against a shipped one.
import server/scenarios { CommandResult, run_command, write_file }
import ../help_file
import ../samples
import ./manuals { ship_until_c_joins }
import ./tool { discontinue_solo, expect_output, passed, ship_first_edition, with_tool }

test "check compares two folders or two files" with scenarios {
  with_tool(() => {
    ship_first_edition()
    write_file("topics", "@topic care: Care\n@button 10")
    expect run_command("build --first-edition header topics --out v2").exit_code == 0
    expect run_command("check v1 v2") == CommandResult {
      exit_code: 1,
      stdout: "duo: the topic 'wand' is removed\n",
      stderr: "duo: button 20 opened 'wand', and is missing\n",
    }

    expect_output("check v1/solo.hlp v2/solo.hlp", passed)

    expect run_command("check v1/solo.hlp v2/duo.hlp").exit_code == 1
    expect run_command("check v1 v2/solo.hlp --discontinued duo") == CommandResult {
      exit_code: 1,
      stderr: "duo: its kept file, discontinued/duo.hlp, is missing\n",
    }
  })
}

test "check doesn't pass just because it found nothing to check" with scenarios {
  with_tool(() => {
    ship_first_edition()
    expect run_command("check . v1")
      == CommandResult { exit_code: 2, stderr: "helpc: .: it has no help files\n" }
  })
}

test "check only passes a model that has no shipped file if it's named as new" with scenarios {
  with_tool(() => {
    ship_first_edition()
    expect run_command("build header topics --shipped v1 --out v2").exit_code == 0
    scenarios.remove_file("v1/solo.hlp")
    expect run_command("check v1 v2") == CommandResult {
      exit_code: 1,
      stderr: "solo: there's no shipped file: if the model is new, pass --new-model solo\n",
    }

    expect_output("check v1 v2 --new-model solo", "solo: the model is new\n{passed}")
  })
}

test "check lists the warnings that a new model or topic lacks, and another model has"
    with scenarios {
  with_tool(() => {
    ship_until_c_joins()
    expect_output(
      "check v1 v2 --new-model c",
      """
        a: the topic 'flush' is new
        b: the topic 'flush' is new
        b: the topic 'flush' lacks the warning 'hot', which another model has
        b: button 2 is new, and opens 'size'
        c: the model is new
        c: the topic 'drain' lacks the warning 'hot', which another model has
        c: the topic 'flush' lacks the warning 'hot', which another model has
        {passed}
        """,
    )
  })
}

test "check needs --discontinued when a model leaves, and always needs its kept file"
    with scenarios {
  with_tool(() => {
    discontinue_solo()
    expect run_command("build header topics --shipped v2 --out v3").exit_code == 0
    expect_output("check v2 v3 --discontinued solo", passed)
    expect_output("check v1/duo.hlp v3", passed)
    expect run_command("check v1/duo.hlp v3 --new-model solo").exit_code == 1

    expect run_command("check v1 v2") == CommandResult {
      exit_code: 1,
      stderr: "solo: there's no new file: if that's intended, pass --discontinued solo\n",
    }

    expect_output("check v1 v2 --discontinued solo", "solo: the model is discontinued\n{passed}")

    scenarios.remove_file("v3/discontinued/solo.hlp")
    for arguments in [
      "v2 v3",
      "v2 v3 --discontinued solo",
      "v1 v3 --discontinued solo",
      "v2 v2/duo.hlp",
    ] {
      expect run_command("check {arguments}") == CommandResult {
        exit_code: 1,
        stderr: "solo: its kept file, discontinued/solo.hlp, is missing\n",
      }
    }
  })
}

test "a file without the model's buttons doesn't pass for its kept file" with scenarios {
  with_tool(() => {
    discontinue_solo()
    expect run_command("build header topics --shipped v2 --out v3").exit_code == 0
    write_file("v3/discontinued/solo.hlp", help_file.encode(samples.file_of("@topic care: Care")))
    expect run_command("check v2 v3")
      == CommandResult { exit_code: 1, stderr: "solo: button 10 opened 'care', and is missing\n" }
  })
}

test "--discontinued doesn't excuse a kept file from the wrong edition" with scenarios {
  with_tool(() => {
    ship_until_c_joins()
    expect_output(
      "build e3 --shipped v1 --new-model c --out v3",
      """
        a.hlp: 5 topics, 1 button
        c.hlp: 5 topics, 1 button
        b.hlp: not built, since the manual no longer has this model
        """,
    )
    expect run_command("check v2 v3 --discontinued b")
      == CommandResult { exit_code: 1, stderr: "b: button 2 opened 'size', and is missing\n" }
  })
}
