// Garbles the example manual, and takes it through the parser and the compiler.
import ./display
import ./edition { compile }
import ./help_file { HelpFile }
import ./parser

const example: [u8] = embed "../example/edition-2.manual"

fn example_lines() -> List<Text> { example.utf8_lossy().lines().map(line => "{line}") }

fn files_of(text: Str) -> List<HelpFile> {
  compile(parser.parse([parser.Source { name: "m", text }]), Map())
}

// These are all the line breaks that Unicode has.
test "a line break ends its line or is refused, and never joins two lines" {
  lines = example_lines()
  at = each(1..lines.size)
  ending = each("\n", "\r\n", "\r", "\u{b}", "\u{c}", "\u{85}", "\u{2028}", "\u{2029}")

  // The space keeps a CR before a blank line from becoming a CR LF.
  text = lines[..at].join("\n") + "{ending} " + lines[at..].join("\n")
  if ending is "\n" | "\r\n" {
    expect files_of(text) == files_of(lines.join("\n"))
  } else {
    expect files_of(text) fails parser.Unreadable { .. }
  }
}

test "a manual with a byte changed is either refused, or builds files that can be displayed" (
  position: u16,
  new_byte: u8?,
) {
  var damaged = copy example
  at = Int(position) % damaged.size
  if new_byte is some(byte) { damaged[at] = byte } else { damaged.truncate(at) }

  source = parser.parse([parser.Source { name: "m", text: damaged.utf8_lossy() }]) catch _ {
    return
  }

  files = compile(source, Map()) catch _ { return }
  for file in files {
    expect display.contents(file).size == 2 + file.topics.size
    for id, page in file.topics { expect display.topic(file, id)[0] == page.title }
  }
}
