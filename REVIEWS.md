# Reviews

## 2027-01-08, at 85c5ba1

### Bugs, worst first
Each manual below begins with `@manual M`, `@edition 1` and `@model a: A`, and ` / ` separates its lines.

**1. `--shipped` accepts a single help file, and the kept files are then lost without a word.**
1.manual is `@model b: B / @topic t: T / @button 1`. 2.manual lacks the `@model b` line, and 3.manual
lacks the `@button` line.

    helpc build 1.manual --first-edition --out v1
    helpc build 2.manual --shipped v1 --out v2          # a.hlp and discontinued/b.hlp
    helpc build 2.manual --shipped v2/a.hlp --out v3    # the one file that edition 2 ships

- Right: exit with 2, since the option is `--shipped FOLDER`, or else keep b's file. By rule 6 in NOTES.md, a
  build writes the whole edition, with its kept files, or nothing.
- Seen: it prints only `a.hlp: 1 topic, 1 button`, and exits with 0. v3 has no `discontinued/`.
  `check v2/a.hlp v3/a.hlp` passes. Only a check of the two folders notices. When b returns in 3.manual, it
  has to be built against v3 with `--new-model b`. That passes, and so does `check`, but `press` on b's file
  says `this file has no button 1`.

**2. The index merges two different words if one has `ß` where the other has `ss`.** Build
`@topic w: Gewicht / @index Masse / @topic d: Abmessungen / @index Maße`, and run `index`.

- Right: two entries, `Masse` (mass) for w and `Maße` (dimensions) for d. NOTES.md merges only terms that
  differ in case, and a topic should be listed under the term that its `@index` line gives.
- Seen: one entry, `Masse`, with both topics. `Maße` isn't in the index, and a search for it prints `Masse`.

**3. `check` doesn't list a topic that has moved.** Build the two example editions as README.md does, and run
`check v1 v2`. In the second, `wand` has moved from the top of the contents to below `care`.

- Right: a line about `wand`, for duo and for pro. README.md says that `check` lists "the models, topics and
  buttons that have come, gone or moved". If that was meant only of buttons, it's the sentence that's wrong.
- Seen: `wand` isn't mentioned.

### Gaps, for the owner to decide
Each was tried. They follow the written rules, but could hurt a user.

- **A caution written just above a step isn't shown with it.** With `@step One.`, the paragraph
  `Let it cool before the next step.` and `@step Two.`, `--step 2` shows only `2. Two.` Likewise an opening
  `Unplug first.` is shown only with step 1. The ticket asks for this.
- **`--step` shows the required warnings above every step,** which the ticket doesn't list. It's the open
  question in NOTES.md. They take room on a small screen, but I'd keep them.
- **A procedure can still lose its warning to a slip.** All of these build, and show no warning:
  `＠requires hot` on its own line, with the full-width `＠` of a Japanese keyboard; `@step Open. @Requires hot`;
  and `@require hot` within a step, or `@requires hot` there with a zero-width space after its `@`.
  A `@requires hot` on the line just above `@procedure` goes to the topic before it.
- **Other directives within a line are plain text.** `@procedure p: P @for b` gives the procedure to every
  model, under the title `P @for b`.
- **`check --discontinued b` passes a folder that has no kept file for b,** such as v3 in bug 1, and says that
  every shipped button reaches its topic. b's buttons are then forgotten.
- **An older edition can pass as the new one.** If button 1 moved from t to u in edition 2, and back in 3,
  `check v3 v2` passes, and lists the move. The owner has already accepted this.
- **`check` says nothing when a topic gains a warning,** so nobody is prompted to read a new warning's text.
- **Some text is hard to read on a small screen.** Titles aren't wrapped, and nor is Chinese or Japanese text
  that has no spaces. A right-to-left mark is displayed as U+FFFD.

### What else was tried, and found right
- 3,500 random builds, in 250 runs of editions, against a model written for this review, with models and topics
  that come and go, replacements and moved buttons. The two agreed on which 1,559 to accept, and on all their
  buttons. Each passed `check` against every earlier edition in its run.
- 1,622 single steps from those files, against the whole topic, with its values and warnings. Also a missing
  step, and the edges of `--step N`.
- A help file cut at every byte, with a bit flipped in every byte, and doubled: all refused. 3,000 altered files
  with a right checksum caused no panic.
- Two builds into one folder at once, builds killed as they ran, and an `--out` that's taken or is a dangling link.
- Sources and help files through pipes, a source given twice, and `--shipped` through a link. A link that leads
  out of the shipped folder is refused, though with advice about package.stet that's no use to a writer.
- Escapes, no-break spaces, and index terms in Greek, Cyrillic and accented Latin letters.
- 100,000 topics, 300 models, a tree 5,000 deep, and 50,000 nested `@if` lines, buttons or warnings in one
  topic. No command took over 6 s.

## 2027-01-08, at 78d008d
A second review of the same code, which looked where the one above didn't. That one's three bugs still stand.

### Bugs, worst first
All three are small, and arise only in some languages. Manuals are written as above.

**4. `index` doesn't find a term that's in the index, if a letter is encoded the other way.** Build
`@topic t: T / @index ガス / @topic u: U / @index ガス`, with the first `ガ` as U+30AB U+3099, as in text pasted
from a Mac's file name, and the second as the usual U+30AC. Run `index v/a.hlp ガス`, with U+30AC.

- Right: the entry, with t and u. The word is, byte for byte, u's own `@index` term, and the build has merged
  the two as one term. An `Öl` in either form is found.
- Seen: `this file has no index term with 'ガス' in it`, and exit code 1, though the whole index shows it.
  The same goes for Korean `필터`, and for Hindi `फ़िल्टर`, whose first letter is U+095E or U+092B U+093C.

**5. Rewrapping Japanese text changes it, and `check` lists that as rewording.** Build
`@topic t: T / 電源を切ってから / カバーを外す。` as v1, and `@topic t: T / 電源を切ってからカバーを / 外す。` as v2.
Run `check v1 v2`.

- Right: no change. README.md says that "rewrapping the source's lines isn't rewording". If that's meant only
  of breaks at spaces, it's the sentence that's wrong.
- Seen: `a: the topic 't' is reworded`. `show` has a space wherever the source's line broke, as in
  `電源を切ってから カバーを外す。`

**6. Turkish terms that differ only in case get two index entries.** Build
`@topic t: T / @index İptal / @topic u: U / @index iptal`, and run `index`.

- Right: one entry, with t and u. By NOTES.md, terms that differ only in case share an entry.
- Seen: `İptal` with t, and `iptal` with u. Likewise `Isı` and `ısı`. A search for `iptal` does find both.

### Gaps, for the owner to decide
Each was tried. They follow the written rules, but could hurt a user. The first three matter most.

- **A warning that no topic requires is left out without a word.** A writer may well put one where it applies:
  `@procedure t: Drain / @step Open the valve. / @warning hot: Hot water / The water scalds.` That builds, and
  the warning is in no file. Any paragraphs that were meant for the topic after it vanish with it. Only a later
  `@step` or the like gives it away.
- **`check --discontinued b` passes a kept file that's out of date, and a button can then open the wrong topic.**
  v2 gives b a button 2, for u. v3 drops b, and is built against v1 by mistake. `check v2 v3 --discontinued b`
  says that every shipped button reaches its topic. b returns in v4, with `@button 2` in t. That builds against
  v3, `check v3 v4` passes, and b's button 2 now opens t. Only `check v2 v4` notices.
- **A new model can get a procedure without its warning.** Suppose that `@requires hot` is within `@if a` and
  again within `@if b`, and the steps are for all. Add a model c, and it has the steps and no warning. `check`
  says only `c: the model is new`.
- **A machine can show a placeholder for a value.** `Open C:\{{dir}}\today.txt` is shown as
  `Open C:{{dir}}\today.txt`, since the backslash is an escape. `{torque}` and `{torque}}` are shown as typed.
  The only hint is that `values` doesn't count the use.
- **A line of text that begins with `//` is dropped, even within a step.**
  `@step Copy the file to / //server/logs before you switch off, or / the settings are lost.` is shown as
  `Copy the file to the settings are lost.` But a comment at the end of a line is shipped, as in
  `@value torque: 40 Nm // ask Bob`.
- **A button can open a page with nothing but its heading,** if all of a procedure's steps are within an `@if`
  that the model doesn't meet. And a topic that's for no model, such as `@for not a` under a parent for a,
  isn't pointed out.
- **`check` doesn't compare a replacement's text.** If `Tighten to 25 Nm` becomes `52 Nm` as the topic's id
  changes, it lists only the removed topic, the new one and the moved button. If the topic has no button and
  no `@replaces`, a warning that's lost in the renaming isn't listed either.
- **Kept files are lost if a copy changes the case of their names,** to `DISCONTINUED` or `B.HLP`. The next
  build leaves them out, and `check` passes.
- **Another manual's folder passes as `--shipped`,** if its model ids are the same and its buttons don't clash.
  Neither `build` nor `check` mentions that the manual's title or the model's name differs.
- **`--discontinued` accepts any word,** such as a misspelled model, or one that's still built.

### What else was tried, and found right
- 1,000 random manuals against a model of the notation and the layout, written for this review. They had groups,
  nested `@if` and `@else`, escapes, labels, and values that look like notation. All 3,000 pages matched exactly.
  Each manual gave the same bytes when split over three files and rewrapped, with tabs, comments, CR LF and
  byte-order marks.
- 8,000 garbled copies of the example manual: no panic, and nothing written for one that was refused.
- Searches for 2,933 letters in their other cases and forms. Besides bug 4, case isn't ignored in some rare
  letters and scripts, such as Coptic and Cherokee.
- Folders named with `.`, `..`, a final slash or bytes that aren't UTF-8; one edition inside another; a named pipe
  among the help files; a write that fails, which leaves nothing behind; and output to a full disk.
- A 300 MB manual, 3 million items in a topic, a paragraph with 200,000 links or values, 200,000 index terms,
  replacements or mistakes, and 1,000 models with 5,000 groups or 100,000 topics. The slowest took 15 s, to
  report 2,000 broken links for each of 1,000 models.
