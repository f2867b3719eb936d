// Building against the edition that was shipped.
import server/scenarios { CommandResult, read_file_bytes, run_command, write_file }
import ../help_file
import ../samples
import ./manuals { ship_until_c_joins }
import ./tool { contents_of, expect_output, ship_first_edition, with_tool }

test "a new edition keeps the shipped buttons, or isn't built" with scenarios {
  with_tool(() => {
    ship_first_edition()
    write_file("topics", "@topic care: Care")
    expect run_command("build header topics --shipped v1 --out v2") == CommandResult {
      exit_code: 1,
      stderr: "button 20 was shipped for 'wand', which is gone: write '@replaces wand' in another topic (for duo)\n",
    }

    write_file("topics", "@topic care: Care\n@replaces wand")
    expect run_command("build header topics --shipped v1 --out v2").exit_code == 0
    expect_output("buttons v2/duo.hlp", "10  Care [care]\n20  Care [care], replaces wand")
    expect_output("buttons v2/solo.hlp", "10  Care [care]")
  })
}

test "build has to be told what was shipped" with scenarios {
  with_tool(() => {
    ship_first_edition()
    for options in ["", "--first-edition --shipped v1"] {
      result = run_command("build header topics {options}")
      expect result.exit_code == 2 and result.stderr.contains("either --shipped or --first-edition")
    }

    expect run_command("build header topics --shipped v0") == CommandResult {
      exit_code: 2,
      stderr: "helpc: v0: no such file or folder: --shipped needs the edition's folder\n",
    }
  })
}

test "a repeated --shipped or --out is refused, and nothing is written" with scenarios {
  with_tool(() => {
    ship_first_edition()
    expect run_command("build --first-edition header --out bare").exit_code == 0
    for (options, repeated) in [
      ("--shipped v1 --shipped bare --out a", "--shipped"),
      ("--shipped=v1 --out a --shipped=v1", "--shipped"),
      ("--shipped v1 --out a --out b", "--out"),
      ("--first-edition --out a -o b", "--out"),
    ] {
      result = run_command("build header topics {options}")
      expect result.exit_code == 2 and result.stdout == ""
      expect result.stderr.contains("{repeated} was given twice")
      expect read_file_bytes("a/duo.hlp") is none and read_file_bytes("b/duo.hlp") is none
    }

    // This one has no value to lose.
    expect run_command("build header topics --first-edition --first-edition").exit_code == 0
  })
}

test "--shipped doesn't take a single file" with scenarios {
  with_tool(() => {
    ship_until_c_joins()
    expect run_command("build e3 --shipped v2/a.hlp --new-model c --out v4") == CommandResult {
      exit_code: 2,
      stderr: "helpc: v2/a.hlp: it isn't a folder: --shipped needs the edition's folder\n",
    }

    expect read_file_bytes("v4/a.hlp") is none
  })
}

test "an option takes a model, and not a group" with scenarios {
  with_tool(() => {
    ship_first_edition()
    write_file("more", "@model pro: Pro\n@group new: pro")
    expect run_command("build header more topics --shipped v1 --new-model pro").exit_code == 0
    refused = run_command("build header more topics --shipped v1 --new-model new")
    expect refused.exit_code == 1
    expect refused.stderr.starts_with("the new model 'new' isn't in the manual\n")
  })
}

test "a shipped file that's missing, damaged or another model's stops the build" with scenarios {
  with_tool(() => {
    ship_first_edition()
    command = "build header topics --shipped v1"
    write_file("v1/duo.hlp", contents_of("v1/solo.hlp"))
    expect run_command(command)
      == CommandResult { exit_code: 2, stderr: "helpc: v1/duo.hlp: it's the help file of 'solo'\n" }
    write_file("v1/duo.hlp", "EQHF")
    expect run_command(command)
      == CommandResult { exit_code: 2, stderr: "helpc: v1/duo.hlp: it's damaged or cut short\n" }
    scenarios.remove_file("v1/duo.hlp")
    expect run_command(command).exit_code == 1
    expect run_command("{command} --new-model duo").exit_code == 0
  })
}

test "a shipped file that isn't named for its model is refused, however odd the model's id"
    with scenarios {
  var file = samples.file_of("")
  file.model = each("../duo", "a/b", ".a", "")
  with_tool(() => {
    write_file("forged/a.hlp", help_file.encode(file))
    expect run_command("build header --shipped forged --new-model solo --new-model duo --out v1")
      == CommandResult {
        exit_code: 2,
        stderr: "helpc: forged/a.hlp: it's the help file of '{file.model}'\n",
      }
  })
}

test "other files in a shipped folder are ignored" with scenarios {
  with_tool(() => {
    ship_first_edition()
    for name in ["._solo.hlp", "solo.hlp.bak", "notes"] { write_file("v1/{name}", "Not help.") }
    expect run_command("build header topics --shipped v1 --out v2").exit_code == 0
    expect contents_of("v2/duo.hlp") == contents_of("v1/duo.hlp")
  })
}
