// Helpers for tests that run the real main on a simulated machine.
import server/scenarios { CommandResult, read_file_bytes, run_command, write_file }
import ../main

const header = "@manual Coffee\n@edition 1\n@model solo: Solo\n@model duo: Duo\n"

const topics = """
  @topic care: Care
  @button 10
  @index cleaning
  @topic wand: Steam wand
  @button 20
  @index milk
  @index cleaning
  @under care
  @for duo
  """

// The machine starts with a small manual, in the files "header" and "topics".
pub fn with_tool(scene: fn()) {
  scenarios.run(main.main, autostart: false, files: [("header", header), ("topics", topics)], scene)
}

// Builds that manual as v1.
pub fn ship_first_edition() {
  expect run_command("build --first-edition header topics --out v1").exit_code == 0
}

// Ships v1, and then v2, which keeps solo's file.
pub fn discontinue_solo() {
  ship_first_edition()
  write_file("header", "@manual Coffee\n@edition 2\n@model duo: Duo")
  expect run_command("build header topics --shipped v1 --out v2").exit_code == 0
}

// The command succeeds, and prints just these lines. They're given without the last line break.
pub fn expect_output(command: Str, lines: Str) {
  expect run_command(command) == CommandResult { stdout: "{lines}\n" }
}

// The last line of a check that passes.
pub const passed = "Every shipped button reaches its topic or a declared replacement."

pub fn contents_of(path: Str) -> List<u8> { read_file_bytes(path) else panic("it was just built") }
