# Reviews

## 2027-01-08, at 85c5ba1

### Bugs, worst first
Each manual below begins with `@manual M`, `@edition 1` and `@model a: A`, and ` / ` separates its lines.

**1. `--shipped` accepts a single help file, and the kept files are then lost without a word.**
1.manual is `@model b: B / @topic t: T / @button 1`. 2.manual lacks the `@model b` line, and 3.manual
lacks the `@button` line.

    helpc build 1.manual --first-edition --out v1
    helpc build 2.manual --shipped v1 --out v2          # a.hlp and discontinued/b.hlp
    helpc build 2.manual --shipped v2/a.hlp --out v3    # the one file that edition 2 ships

- Right: exit with 2, since the option is `--shipped FOLDER`, or else keep b's file. By rule 6 in NOTES.md, a
  build writes the whole edition, with its kept files, or nothing.
- Seen: it prints only `a.hlp: 1 topic, 1 button`, and exits with 0. v3 has no `discontinued/`.
  `check v2/a.hlp v3/a.hlp` passes. Only a check of the two folders notices. When b returns in 3.manual, it
  has to be built against v3 with `--new-model b`. That passes, and so does `check`, but `press` on b's file
  says `this file has no button 1`.

**2. The index merges two different words if one has `ß` where the other has `ss`.** Build
`@topic w: Gewicht / @index Masse / @topic d: Abmessungen / @index Maße`, and run `index`.

- Right: two entries, `Masse` (mass) for w and `Maße` (dimensions) for d. NOTES.md merges only terms that
  differ in case, and a topic should be listed under the term that its `@index` line gives.
- Seen: one entry, `Masse`, with both topics. `Maße` isn't in the index, and a search for it prints `Masse`.

**3. `check` doesn't list a topic that has moved.** Build the two example editions as README.md does, and run
`check v1 v2`. In the second, `wand` has moved from the top of the contents to below `care`.

- Right: a line about `wand`, for duo and for pro. README.md says that `check` lists "the models, topics and
  buttons that have come, gone or moved". If that was meant only of buttons, it's the sentence that's wrong.
- Seen: `wand` isn't mentioned.

### Gaps, for the owner to decide
Each was tried. They follow the written rules, but could hurt a user.

- **A caution written just above a step isn't shown with it.** With `@step One.`, the paragraph
  `Let it cool before the next step.` and `@step Two.`, `--step 2` shows only `2. Two.` Likewise an opening
  `Unplug first.` is shown only with step 1. The ticket asks for this.
- **`--step` shows the required warnings above every step,** which the ticket doesn't list. It's the open
  question in NOTES.md. They take room on a small screen, but I'd keep them.
- **A procedure can still lose its warning to a slip.** All of these build, and show no warning:
  `＠requires hot` on its own line, with the full-width `＠` of a Japanese keyboard; `@step Open. @Requires hot`;
  and `@require hot` within a step, or `@requires hot` there with a zero-width space after its `@`.
  A `@requires hot` on the line just above `@procedure` goes to the topic before it.
- **Other directives within a line are plain text.** `@procedure p: P @for b` gives the procedure to every
  model, under the title `P @for b`.
- **`check --discontinued b` passes a folder that has no kept file for b,** such as v3 in bug 1, and says that
  every shipped button reaches its topic. b's buttons are then forgotten.
- **An older edition can pass as the new one.** If button 1 moved from t to u in edition 2, and back in 3,
  `check v3 v2` passes, and lists the move. The owner has already accepted this.
- **`check` says nothing when a topic gains a warning,** so nobody is prompted to read a new warning's text.
- **Some text is hard to read on a small screen.** Titles aren't wrapped, and nor is Chinese or Japanese text
  that has no spaces. A right-to-left mark is displayed as U+FFFD.

### What else was tried, and found right
- 3,500 random builds, in 250 runs of editions, against a model written for this review, with models and topics
  that come and go, replacements and moved buttons. The two agreed on which 1,559 to accept, and on all their
  buttons. Each passed `check` against every earlier edition in its run.
- 1,622 single steps from those files, against the whole topic, with its values and warnings. Also a missing
  step, and the edges of `--step N`.
- A help file cut at every byte, with a bit flipped in every byte, and doubled: all refused. 3,000 altered files
  with a right checksum caused no panic.
- Two builds into one folder at once, builds killed as they ran, and an `--out` that's taken or is a dangling link.
- Sources and help files through pipes, a source given twice, and `--shipped` through a link. A link that leads
  out of the shipped folder is refused, though with advice about package.stet that's no use to a writer.
- Escapes, no-break spaces, and index terms in Greek, Cyrillic and accented Latin letters.
- 100,000 topics, 300 models, a tree 5,000 deep, and 50,000 nested `@if` lines, buttons or warnings in one
  topic. No command took over 6 s.
