// Keeping a model's last file while it's out of the manual.
import bytes
import crc
import server/scenarios {
  CommandResult, check_all_or_nothing, read_file_bytes, run_command, write_file,
}
import ../help_file
import ../samples
import ./tool {
  contents_of, discontinue_solo, expect_output, passed, ship_first_edition, with_tool,
}

test "a model that has left the manual is pointed out" with scenarios {
  with_tool(() => {
    ship_first_edition()
    write_file("header", "@manual Coffee\n@edition 2\n@model duo: Duo")
    expect_output(
      "build header topics --shipped v1 --out v2",
      "duo.hlp: 2 topics, 2 buttons\nsolo.hlp: not built, since the manual no longer has this model",
    )
  })
}

test "a kept file has the same bytes, even if this program would encode it another way"
    with scenarios {
  // A record is its number of fields, their names and their values. A button can leave out its
  // second field, the history, if that's empty.
  full = concat([[0x82, 0x50, 0x6b, 0xe8, 0x9a], "Dcare", [0x60]])
  short = concat([[0x81, 0x50, 0x6b], "Dcare"])
  file = samples.file_of("@topic care: Care\n@button 10")
  usual = help_file.encode(file)
  payload = bytes.encode(file).replace(full, short)
  other = concat([usual[..5], crc.crc32(0, payload).le_bytes(), payload])
  expect other != usual and help_file.decode(other) == file

  with_tool(() => {
    discontinue_solo()
    write_file("other/solo.hlp", other)
    expect run_command("build header --shipped other --new-model duo --out v3").exit_code == 0
    expect contents_of("v3/discontinued/solo.hlp") == other
  })
}

test "whatever fails, an edition is never there without its kept files" with scenarios {
  with_tool(() => {
    discontinue_solo()
    write_file("header", "@manual Coffee\n@edition 3\n@model pro: Pro")
    check_all_or_nothing("build header --shipped v2 --new-model pro --out v3")
  })
}

test "a kept file that's damaged, another model's or in both places is refused" with scenarios {
  with_tool(() => {
    discontinue_solo()
    duo = contents_of("v1/duo.hlp")
    for (name, size, message) in [
      ("pro", 20, "v2/discontinued/pro.hlp: it's damaged or cut short"),
      ("pro", duo.size, "v2/discontinued/pro.hlp: it's the help file of 'duo'"),
      ("duo", duo.size, "v2: it has both duo.hlp and discontinued/duo.hlp"),
    ] {
      write_file("v2/discontinued/{name}.hlp", duo[..size])
      for command in ["build header topics --shipped v2 --out v3", "check v2 v1", "check v1 v2"] {
        expect run_command(command) == CommandResult { exit_code: 2, stderr: "helpc: {message}\n" }
      }

      expect read_file_bytes("v3/duo.hlp") is none
      scenarios.remove_file("v2/discontinued/{name}.hlp")
    }
  })
}

test "a plain file called discontinued is ignored, and so are other files among the kept"
    with scenarios {
  with_tool(() => {
    discontinue_solo()
    write_file("v1/discontinued", "Not help.")
    for name in ["._solo.hlp", "notes", "discontinued/pro.hlp"] {
      write_file("v2/discontinued/{name}", "Not help.")
    }

    expect_output("check v2 v1", passed)
  })
}

const solo_with_tray = """
  @manual Presses
  @edition 1
  @model solo: Solo
  @model duo: Duo
  @warning hot: Hot oil
  Wait an hour.
  @procedure drain: Draining
  @button 10
  @requires hot
  @step Open the valve.
  @topic tray: The tray
  @for solo
  @button 20
  Empty it.
  """

const solo_left_out = """
  @manual Presses
  @edition 2
  @model duo: Duo
  @warning hot: Hot oil
  Wait an hour.
  @procedure drain: Draining
  @requires hot
  @step Open the valve.
  """

const solo_back_without_tray = """
  @manual Presses
  @edition 3
  @model solo: Solo
  @model duo: Duo
  @model pro: Pro
  @warning hot: Hot oil
  Wait a minute.
  @procedure drain: Draining
  @replaces tray
  @requires hot
  @step Open
  the valve.
  @if solo
  @step Empty the tray.
  @end
  """

test "a model that misses an edition comes back with its buttons" with scenarios {
  with_tool(() => {
    write_file("e1", solo_with_tray)
    write_file("e2", solo_left_out)
    write_file("e3", solo_back_without_tray)
    expect_output(
      "build e1 --first-edition --out v1",
      "solo.hlp: 2 topics, 2 buttons\nduo.hlp: 1 topic, 1 button",
    )
    expect_output(
      "build e2 --shipped v1 --out v2",
      "duo.hlp: 1 topic, 1 button\nsolo.hlp: not built, since the manual no longer has this model",
    )

    expect run_command("build e3 --shipped v2 --new-model solo --new-model pro") == CommandResult {
      exit_code: 1,
      stderr: "the model 'solo' isn't new: it has a shipped file\n",
    }

    expect_output(
      "build e3 --shipped v2 --new-model pro --out v3",
      "solo.hlp: 1 topic, 2 buttons\nduo.hlp: 1 topic, 1 button\npro.hlp: 1 topic, 0 buttons",
    )

    for button in [10, 20] {
      expect run_command("press v3/solo.hlp {button}").stdout.starts_with("Draining\n")
    }

    changes = """
      duo: the warning 'hot' is reworded
      solo: the topic 'tray' is removed
      solo: button 20 moves from 'tray' to 'drain'
      solo: the warning 'hot' is reworded
      solo: the topic 'drain' is reworded
      """
    expect run_command("check v2 v3") == CommandResult {
      exit_code: 1,
      stdout: "{changes}\n",
      stderr: "pro: there's no shipped file: if the model is new, pass --new-model pro\n",
    }

    expect_output("check v2 v3 --new-model pro", "{changes}\npro: the model is new\n{passed}")
  })
}
