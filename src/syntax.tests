import ./help_file { Span }
import ./passage { Passage }

// Returns the text as it is for a model whose value v is `value`.
fn read_spans(text: Str, value: Str = "V") -> List<Span> {
  given = values.Values.of_pairs([("v", values.Texts.of_pairs([("m", value)]))])
  Passage { kind: :paragraph, parts: read_parts(text) }.fill(given, "m").spans
}

test "a line is blank, a comment, text or a directive, however it's indented" {
  expect read_line(" \t") == :blank
  expect read_line("  // to do") == :comment
  expect read_line("  Write\tto  a@b.example ") == :text("Write to a@b.example")
  expect read_line("\t@step  Open it.") == :directive("step", "Open it.")
  expect read_line("@end") == :directive("end", "")
}

test "characters that can't be seen don't change what kind of line it is" {
  unseen = each("\u{a0}", "\u{a0} \u{a0}", "\u{3000}", "\u{200b}", "\u{200e}", "\u{feff}")
  expect read_line(unseen) == :blank
  expect read_line("{unseen}// to do") == :comment
  expect read_line("{unseen}@requires hot") == :directive("requires", "hot")
  expect read_line("{unseen}10\u{a0}mm") == :text("{unseen}10\u{a0}mm")
}

test "a control character is refused" {
  expect read_line(each("a\u{1b}[2J", "a\rb", "\u{9b}")) fails Invalid { .. }
}

test "an id is safe to use as a file's name" {
  expect read_id("750-x") == "750-x"
  expect read_id(each("", "-x", "Duo", "a/b", "..", "a b", "é")) fails Invalid { .. }
}

test "a heading has an id and a title, which may have colons of its own" {
  expect read_heading("e4 : Error 4: no water") == Heading { id: "e4", title: "Error 4: no water" }
  expect read_heading(each("e4", "e4:", ": Title")) fails Invalid { .. }
}

test "a condition names models, or after 'not' the ones to leave out" {
  known = Set<Text>.of(["a", "b", "c"])
  expect read_condition("a c", known, Map()).select(known) == Set<Text>.of(["a", "c"])
  expect read_condition("not a c", known, Map()).select(known) == Set<Text>.of(["b"])
  expect read_condition(each("", "not", "d", "a not b", "a,b"), known, Map()) fails Invalid { .. }
}

test "text is split at its links" {
  expect read_spans("See [[a]][[ b | the bé ]], [sic]")
    == [:words("See "), :link("a", none), :link("b", "the bé"), :words(", [sic]")]
}

test "a backslash escapes only what would otherwise be special" {
  expect read_spans(`\@home \[[a]] \// C:\temp\\ \`) == [:words(`@home [[a]] // C:\temp\ \`)]
}

test "a malformed link is refused" {
  expect read_spans(each("[[a", "[[]]", "[[a b]]", "[[a| ]]", "[[a|x] [[b]]")) fails Invalid { .. }
}

test "a button number fits in 32 bits" {
  expect read_button("0").number == 0 and read_button("4294967295").number == 4_294_967_295
  expect read_button(
    each("", "-1", "4294967296", "99999999999999999999", "1 2", "0x10")
  ) fails Invalid { .. }
}

test "a button may say which topics it was taken from" {
  expect read_button("7 replaces a b") == ButtonLine { number: 7, replaces: ["a", "b"] }
  expect read_button(each("7 replaces", "7 from a", "7 replaces A")) fails Invalid { .. }
}

test "a backslash works in a link's label too" {
  expect read_spans(`[[a|Mail \@home]]`) == [:link("a", "Mail @home")]
}

table Sign  | written: Str | shown: Str {
  at        | `\@`         | "@"
  bracket   | `\[`         | "["
  brace     | `\{`         | `{`
  closing   | `}}`         | `}}`
  value     | `{{v}}`      | "V"
  slash     | `\/`         | "/"
  backslash | `\\`         | `\`
  no_escape | `\n`         | `\n`
  bar       | "|"          | "|"
  letter    | "é"          | "é"
}

test "text means the same before, inside and after a link" (first: Sign, others: List<Sign>) {
  signs = [first] + others
  written = signs.map(sign => sign.written).join("")
  shown = signs.map(sign => sign.shown).join("")
  expect read_spans("{written}[[a|{written}]]{written}")
    == [:words(shown), :link("a", shown), :words(shown)]
}

test "a value is part of the words around it, and may have spaces around its id" {
  expect read_spans(`a {{v}}{{ v }}, [[t|{{v }}]] {{ v}}`)
    == [:words("a VV, "), :link("t", "V"), :words(" V")]
}

test "single braces are plain, and a backslash makes a double one so" {
  expect read_spans(`{v} { {v} } }} \{{v}} {\{v}} \{{{v}}} \\{{v}} {`)
    == [:words(`{v} { {v} } }} {{v}} {{v}} {V} \V {`)]
}

test "any other double brace is refused" {
  expect read_spans(
    each(
      `{{`,
      `{{v`,
      `{{v}`,
      `{{v} }`,
      `{{}}`,
      `{{v v}}`,
      `{{V}}`,
      `{{{v}}}`,
      `{{v {{v}}`,
      `\\{{`,
      `[[{{v}}]]`,
      `[[{{v}}|a]]`,
      `[[t|{{v]]}}`,
      `{{v [[t]]}}`,
    )
  ) fails Invalid { .. }
}

test "what's filled in isn't notation, even with its neighbors" {
  expect read_spans(`[{{v}}t]] {{v}}[t]]`, "[") == [:words("[[t]] [[t]]")]
  expect read_spans(`\{{{v}}v}} {{v}}{v}}`, `{`) == [:words(`{{v}} {{v}}`)]
  expect read_spans(`{{v}}{{v}}[[t]]`, `\`) == [:words(`\\`), :link("t", none)]
  expect read_spans(`[[t|{{v}} a]]`, "]] |") == [:link("t", "]] | a")]
  expect read_spans(`{{v}}requires w`, "@") == [:words("@requires w")]
}
