# Notes

## Open questions
- **What if a new edition has a different kept file for a model that's still out?** That takes a build
  against the wrong folder, or a copy by hand. If the file still has the model's buttons, `check` says
  nothing. If not, it counts the kept file as lacking, because of rule 1, and asks for `--discontinued`.

## Rules that must always hold
1. If each edition is built against the one before, a help button that has ever shipped still opens its
   topic, or a replacement that we declared, even after its model has missed editions.
2. No link, index entry or button leads to a topic that the machine's file doesn't have.
3. Nobody is shown a procedure without first being shown the warnings that it requires.
4. A machine's file has all the topics that apply to its model, and no others.
5. A help file reads back as it was compiled, and a damaged one is refused and not shown. So is one
   that refers to what it doesn't have, or whose parents form a cycle.
6. A build writes the whole edition, with its kept files, or nothing. It never changes a help file
   that's already there.
7. `check` never passes a model's new file unchecked, unless the model was named as new.

## Other rules
- Button numbers belong to each model, so one number may open different topics on different models.
  A model can't have two `@button` lines for one number.
- A shipped number can never be retired. It can only be moved.
- A button that has moved stays moved, even if its old topic comes back, until a
  `@button N replaces ID` line moves it again.
- `@replaces` isn't followed in chains. If a replacement is itself replaced before it ships, the new
  line has to name both. Two topics can't replace the same one for the same model.
- A new edition may stop requiring a warning. `check` lists that as a change, and doesn't fail. It does
  the same when a replacement, or the topic that a button moves to, lacks one of the old topic's warnings.
- `check` doesn't put editions in order, so an older one can pass as the new one.
- A shipped model that leaves the manual doesn't stop a build, which only points it out, that one time.
- `check` says nothing of a kept file whose model the shipped edition doesn't have at all. With
  `--discontinued`, it doesn't ask for a kept file.
- `--shipped` and `--out` can each be given only once, even with the same value.
- `--out` is refused if anything has that name, even an empty folder. Its parent has to exist.
- A topic whose `@for` names a model that its parent lacks is a mistake.
- A topic doesn't inherit its parent's warnings.
- A file has only the warnings that its topics require, and only those are checked for its model.
- Topics and warnings share one set of ids. No id begins with a hyphen, and no model is called `not`.
- A topic or warning ends with its source file.
- A line ends with LF or CR LF. Any other line break, such as U+2028, is a mistake, and so is any
  control character but a tab.
- Characters that can't be seen by themselves, such as no-break spaces, variation selectors and stray
  accents, don't stop a line from being blank, a comment or a directive. In a line of text they're kept.
  A title, name, index term, step, item or label that has nothing else is a mistake.
- A link ends at its first `]]`, so a label that ends in `]` needs a space after it. Titles and index
  terms are taken as written, with no links or backslash escapes.
- A title, name, edition or index term can't have `@requires` in it, even after a backslash. In text,
  `\\@requires` is a mistake too, since the first backslash escapes the second.
- A mistake in a link is reported at the first line of its paragraph, step or item.
- A link with a new target or label is rewording, and so is a paragraph that becomes a step or an item.
  Changing only `@topic` to `@procedure`, or an index term, isn't.
- Index terms that differ only in case share an entry. Sorting and searching ignore case and accents.
- Text is wrapped at spaces to 80 columns. Control characters and marks of text direction are
  displayed as U+FFFD.
- In an edition's folder, only names that end in `.hlp` and don't begin with a dot are read. Each has
  to be named for its model. The same goes for `discontinued/`, and a model can't be in both places.
  There has to be at least one file outside that subfolder. A plain file called `discontinued` is ignored.
