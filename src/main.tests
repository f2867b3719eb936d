// These tests run the real main on a simulated machine.
import server/scenarios {
  CommandResult, check_all_or_nothing, check_concurrent, read_file_bytes, run_command,
  start_command, write_file,
}
import ./samples

const header = "@manual Coffee\n@edition 1\n@model solo: Solo\n@model duo: Duo\n"

const topics = """
  @topic care: Care
  @button 10
  @index cleaning
  @topic wand: Steam wand
  @button 20
  @index milk
  @index cleaning
  @under care
  @for duo
  """

fn with_tool(scene: fn()) {
  scenarios.run(main, autostart: false, files: [("header", header), ("topics", topics)], scene)
}

test "build writes a file for each model" with scenarios {
  with_tool(() => {
    expect run_command("build header topics --out v1")
      == CommandResult { stdout: "solo.hlp: 1 topic, 1 button\nduo.hlp: 2 topics, 2 buttons\n" }
    expect read_file_bytes("v1/duo.hlp") is some(stored) and stored.starts_with("EQHF")
  })
}

test "without --out, build only checks" with scenarios {
  with_tool(() => {
    expect run_command("build header topics").stdout
      == "solo.hlp: 1 topic, 1 button\nduo.hlp: 2 topics, 2 buttons\nNothing was written, since there's no --out.\n"
  })
}

test "a mistake for one model keeps every file from being written" with scenarios {
  with_tool(() => {
    write_file("more", "@topic tip: Tip\n@under wand\n@for solo duo")
    expect run_command("build header topics more --out v1") == CommandResult {
      exit_code: 1,
      stderr: "more:1: its parent 'wand' is excluded (for solo)\n",
    }

    expect read_file_bytes("v1/duo.hlp") is none
  })
}

test "sources that can't be read or parsed are reported" with scenarios {
  with_tool(() => {
    expect run_command("build header gone")
      == CommandResult { exit_code: 2, stderr: "helpc: gone: no such file or folder\n" }
    write_file("more", "Stray.")
    expect run_command("build header topics more")
      == CommandResult { exit_code: 1, stderr: "more:1: this text isn't in a topic\n" }
    expect run_command("build").exit_code == 2
  })
}

test "build never touches a folder that's already there" with scenarios {
  with_tool(() => {
    expect run_command("build header topics --out v1").exit_code == 0
    before = read_file_bytes("v1/duo.hlp")
    expect run_command("build header --out v1")
      == CommandResult { exit_code: 2, stderr: "helpc: can't create v1: it already exists\n" }
    expect read_file_bytes("v1/duo.hlp") == before
  })
}

test "whatever fails, an edition is there whole or not at all" with scenarios {
  with_tool(() => check_all_or_nothing("build header topics --out v1"))
}

test "two builds into one folder don't mix their files" with scenarios {
  with_tool(() => {
    check_concurrent("build header topics --out v1", "build header --out v1", busy: ["in progress"])
  })
}

test "a reader that goes away ends the tool with 141" with scenarios {
  with_tool(() => {
    process = start_command("build header topics")
    process.close_output()
    expect process.wait_for_exit(1m) == 141
  })
}

test "show and contents display what was built" with scenarios {
  with_tool(() => {
    expect run_command("build header topics --out v1").exit_code == 0
    expect run_command("contents v1/duo.hlp").stdout
      == "Coffee, edition 1, for the Duo\n\nCare [care]\n  Steam wand [wand]\n"
    expect run_command("show v1/duo.hlp wand")
      == CommandResult { stdout: "Steam wand\n==========\nIn: Care [care]\n" }
    expect run_command("show v1/solo.hlp wand")
      == CommandResult { exit_code: 1, stderr: "helpc: this file has no topic 'wand'\n" }
    expect run_command("contents header")
      == CommandResult { exit_code: 2, stderr: "helpc: header: it isn't a help file\n" }
  })
}

test "a forged file can't control the terminal" with scenarios {
  var file = samples.file_of("@topic a: A")
  file.topics["a"].title = "\u{1b}[2J"
  with_tool(() => {
    write_file("forged", help_file.encode(file))
    expect run_command("show forged a").stdout.starts_with("\u{fffd}[2J\n")
  })
}

test "index displays every term, or those that match" with scenarios {
  with_tool(() => {
    expect run_command("build header topics --out v1").exit_code == 0
    expect run_command("index v1/duo.hlp").stdout
      == "cleaning\n  Care [care]\n  Steam wand [wand]\nmilk\n  Steam wand [wand]\n"
    expect run_command("index v1/duo.hlp Mil").stdout == "milk\n  Steam wand [wand]\n"
    expect run_command("index v1/solo.hlp milk") == CommandResult {
      exit_code: 1,
      stderr: "helpc: this file has no index term with 'milk' in it\n",
    }
  })
}

test "press displays the topic that a button opens" with scenarios {
  with_tool(() => {
    expect run_command("build header topics --out v1").exit_code == 0
    expect run_command("buttons v1/duo.hlp").stdout == "10  Care [care]\n20  Steam wand [wand]\n"
    expect run_command("press v1/duo.hlp 20") == run_command("show v1/duo.hlp wand")
    expect run_command("press v1/solo.hlp 20")
      == CommandResult { exit_code: 1, stderr: "helpc: this file has no button 20\n" }
    expect run_command("press v1/solo.hlp 4294967296").exit_code == 2
  })
}

test "show names the replacement of a topic that's gone" with scenarios {
  with_tool(() => {
    write_file("more", "@topic jug: Milk jug\n@replaces wand")
    expect run_command("build header topics more --out v1").exit_code == 0
    expect run_command("show v1/solo.hlp wand") == CommandResult {
      exit_code: 1,
      stderr: "helpc: this file has no topic 'wand', which is replaced by 'jug'\n",
    }
  })
}
