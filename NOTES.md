# Notes

## Rules that must always hold
1. If each edition is built against the one before, a help button that has ever shipped still opens its
   topic, or a replacement that we declared, even after its model has missed editions. So a shipped
   number can be moved, but never retired.
2. No link, index entry or button leads to a topic that the machine's file doesn't have.
3. Nobody is shown a procedure without first being shown the warnings that it requires. That goes
   for any one step of it too.
4. A machine's file has all the topics that apply to its model, and no others.
5. A help file reads back as it was compiled, and a damaged one is refused and not shown. So is one
   that refers to what it doesn't have, or whose parents form a cycle.
6. A build writes the whole edition, with its kept files, or nothing. It never changes a help file
   that's already there.
7. When `check` passes, every button in the shipped edition's files, built or kept, reaches its topic or
   a declared replacement in the new edition's file for that model, built or kept. No newly built file
   has gone unchecked, unless its model was named as new.
8. Each model's file is, byte for byte, what it would be with its values typed in and each group's
   models listed by hand. So a machine never shows another model's value, or a gap or placeholder where
   its own should be.
9. Going through a topic with `--step`, from 1 to the last, shows each of its own paragraphs, steps and
   items exactly once, in order, with the same numbers and words as in the whole topic.
10. A manual never builds if it has a warning that no `@requires` line names.

## Other rules

### The manual's notation
- Topics and warnings share one set of ids. No id begins with a hyphen, and no model is called `not`.
- A topic or warning ends with its source file.
- A line ends with LF or CR LF. Any other line break, such as U+2028, is a mistake, and so is any
  control character but a tab.
- Characters that can't be seen by themselves, such as no-break spaces, variation selectors and stray
  accents, don't stop a line from being blank, a comment or a directive. In a line of text they're kept.
  A title, name, index term, step, item or label that has nothing else is a mistake.
- A link ends at its first `]]`, so a label that ends in `]` needs a space after it. Titles and index
  terms have no links or backslash escapes, so every `{{` in one begins a value. Nor has the header
  any escapes, so it can't hold `{{` at all.
- A title, name, edition or index term can't have `@requires` in it, even after a backslash. In text,
  `\\@requires` is a mistake too, since the first backslash escapes the second.
- A mistake in a link, or in a use of a value, is reported at the first line of its paragraph, step or
  item. Either may run over lines.
- A use of a value begins at the first `{{`, so `{{{id}}}` is a mistake. In text, write `\{{{id}}}`.
- A `@value` line may name a group that comes later in the header. Its condition may cover no model.
- A `@model` after a `@group` or a `@value` is reported at the `@model` line.

### Topics, warnings and buttons
- A topic whose `@for` names a model that its parent lacks is a mistake.
- A topic doesn't inherit its parent's warnings.
- A warning is checked for a model only if one of that model's topics requires it.
- Button numbers belong to each model, so one number may open different topics on different models.
  A model can't have two `@button` lines for one number.
- A button that has moved stays moved, even if its old topic comes back, until a
  `@button N replaces ID` line moves it again.
- `@replaces` isn't followed in chains. If a replacement is itself replaced before it ships, the new
  line has to name both. Two topics can't replace the same one for the same model.

### Editions and their folders
- `--out` is refused if anything has that name, even an empty folder, or if its parent doesn't exist.
  Neither it nor `--shipped` can be given twice, even with the same value.
- In an edition's folder and its `discontinued/`, only names that end in `.hlp` and don't begin with a dot
  are read. Each has to be named for its model, and at least one has to be outside that subfolder.
  A plain file called `discontinued` is ignored.
- A model's file is either built or kept, and a folder that has both is refused. `build` points out a model
  only as it leaves, and doesn't fail. A kept file may differ from the shipped one: `check` looks only for
  lost buttons in it, lists none of its changes, and says nothing of it if the shipped edition lacks its
  model. When a model returns, its new topics are those that its kept file doesn't have.

### What `check` lists
- `check` doesn't put editions in order, so an older one can pass as the new one.
- A lost warning is only a change, and doesn't fail the check. It's also listed when the topic that a button
  moves to lacks one of the old topic's warnings.
- The warnings that a new model lacks are listed only once it's named with `--new-model`.
- A link with a new target or label is rewording, and so is a paragraph that becomes a step or an item.
  Changing only `@topic` to `@procedure`, or an index term, isn't.
- `values` and `check` sort ids by their characters' codes, so `m10` comes before `m2`.

### The index and the display
- Index terms that differ only in case share an entry, by Unicode's default rules. Those pair `i` with `I`,
  so Turkish `İptal` and `iptal` are two entries, as are `Isı` and `ısı`. `ß` and `ẞ` go together, but never
  with `ss` or `SS`.
- Sorting and searching the index ignore case and accents, and treat `ß` as `ss`. But a search misses a kana,
  Hangul or Devanagari letter that's encoded the other way, as one character or as its parts, and case counts
  in a few scripts, such as Coptic and Cherokee. Entries that sort alike keep the order in which the manual
  first gives them for that model.
- Text is wrapped at spaces to 80 columns. Control characters and marks of text direction are
  displayed as U+FFFD.
- A topic with no steps has no step 1, even if it has text.
