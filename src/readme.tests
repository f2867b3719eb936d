// Keeps the first example in README.md running as it's shown.
import server/scenarios { write_file }
import ./commands/tool { expect_output, with_tool }

const readme: [u8] = embed "../README.md"
const first_edition: [u8] = embed "../example/short-1.manual"
const second_edition: [u8] = embed "../example/short-2.manual"

// Returns each run of indented lines, without its indentation.
fn code_blocks() -> List<Text> {
  text = readme.utf8_lossy()
  text.lines()
    .split_where(line => not line.is_empty() and not line.starts_with("    "))
    .map(lines => "{lines.map(line => line.trim_prefix("    ")).join("\n").trim()}")
}

test "README.md shows the short manuals as they are" {
  for manual in [first_edition, second_edition] {
    text = manual.utf8_lossy()
    expect code_blocks().has(text.trim())
  }
}

test "each command after a $ in README.md prints what follows it" with scenarios {
  with_tool(() => {
    write_file("short-1.manual", first_edition)
    write_file("short-2.manual", second_edition)
    session = code_blocks().filter(block => block.starts_with("$")).join("\n")
    runs = session.split_text("$ ./helpc ")
    expect runs.size > 1
    for run in runs[1..] {
      (command, output) = run.trim().cut('\n')
      expect_output(command, output else "")
    }
  })
}
