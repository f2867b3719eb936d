# helpc

helpc is for technical writers who keep one manual for a range of machines. Each machine has help buttons,
which ask for a topic by number. helpc compiles the manual into a binary help file for each model, with a
contents tree, a keyword index and a table of those numbers. Once a number has shipped, helpc keeps it
working as topics move or disappear. It also displays help files, and checks a new edition against a
shipped one.

## A first manual

Build the program in the project's top folder, and put the example manuals beside it:

    stet build -o tmp/helpc
    cp example/*.manual tmp
    cd tmp

The file short-1.manual is a manual for two models. It has one procedure, which help button 10 opens.
The procedure requires a warning, and its second step is only for the Duo.

    @manual Oil presses
    @edition 1
    @model solo: Solo
    @model duo: Duo

    @warning hot: Hot oil
    Wait an hour for the oil to cool.

    @procedure drain: Draining the oil
    @button 10
    @requires hot
    @step Open the valve.
    @if duo
      @step Empty the second tank.
    @end

Build it into a new folder, v1, which gets a help file for each model:

    $ ./helpc build short-1.manual --first-edition --out v1
    solo.hlp: 1 topic, 1 button
    duo.hlp: 1 topic, 1 button

See what the Duo shows when someone presses button 10:

    $ ./helpc press v1/duo.hlp 10
    Draining the oil
    ================

    ! WARNING: Hot oil
    !
    ! Wait an hour for the oil to cool.

     1. Open the valve.
     2. Empty the second tank.

Suppose that v1 has shipped. In the second edition, short-2.manual, draining has given way to flushing.
The machines still ask for button 10, so the new procedure says that it replaces the old one. Without
that `@replaces` line, the edition wouldn't build.

    @manual Oil presses
    @edition 2
    @model solo: Solo
    @model duo: Duo

    @warning hot: Hot oil
    Wait an hour for the oil to cool.

    @procedure flush: Flushing the oil
    @replaces drain
    @requires hot
    @step Run the pump.
    @if duo
      @step Empty the second tank.
    @end

Build it against the folder that shipped, and then check it, which lists what has changed:

    $ ./helpc build short-2.manual --shipped v1 --out v2
    solo.hlp: 1 topic, 1 button
    duo.hlp: 1 topic, 1 button

    $ ./helpc check v1 v2
    duo: the topic 'drain' is removed
    duo: the topic 'flush' is new
    duo: button 10 moves from 'drain' to 'flush'
    solo: the topic 'drain' is removed
    solo: the topic 'flush' is new
    solo: button 10 moves from 'drain' to 'flush'
    Every shipped button reaches its topic or a declared replacement.

Once a manual has been parsed, three things are proved of every file that's built from it. Each shipped
button opens its topic or a declared replacement, no link or index entry leads to a topic that the model
lacks, and each procedure has the warnings that it requires. Parsing the manual, finding and saving the
files, and the list of changes are only tested. [The last section](#whats-proved-and-whats-tested) has
the details, and the rest of this page is for reference.

## Writing a manual

A manual is UTF-8 text, like those in [example/](example). Ids are made of `a-z`, `0-9` and `-`.

| Line | Meaning |
|-|-|
| `@manual Title`, `@edition 2`, `@model duo: Aster Duo` | The header, which comes first. It has a `@model` for each model. |
| `@group large: duo pro` | Names some models or earlier groups. In any condition, it means what listing its models would. |
| `@value hold: five seconds`, `@value dose for large: 250 ml` | A value's text for every model, or for those that meet a condition, written as in `@if`. |
| `@topic ID: Title`, `@procedure ID: Title` | Begins a topic. A procedure is a topic that can have steps. |
| `@warning ID: Title` | Begins a shared warning, which can have text, items, `@for` and `@if`. |
| `@under ID` | Puts the topic below an earlier one in the contents. |
| `@for duo pro`, `@for not solo` | The models that the topic or warning is for. By default a topic has its parent's, or else all. |
| `@if duo pro` or `@if not solo`, `@else`, `@end` | Limits the lines between to some models. These can nest. |
| `@requires ID…` | Warnings to display before the topic's text. |
| `@step Text`, `@item Text` | A numbered step, or a bullet. |
| `@index term` | Lists the topic in the index. |
| `@button 120` | A help button that opens the topic, from 0 to 4294967295. |
| `@replaces ID…` | On any model that lacks those topics, this one takes over their shipped buttons. |
| `@button 120 replaces ID…` | Takes over just that button, even if the other topic is still there. |
| `// Comment` | Is ignored. |

Groups and values belong in the header, after the last `@model`. A group's id can't be `not`, a model's
or another group's. Command-line options take only models.

Any other line is text. A paragraph, step or item runs until a blank line or the next `@` line, and
indentation means nothing. `[[ID]]` and `[[ID|label]]` are links. A backslash before `@`, `[`, `{`, `/`
or `\` makes that character plain.

Outside a comment, `@requires` is a mistake anywhere but as the line's own directive. To mention it in a
paragraph, step, item or label, write `\@requires`. Any other `@` within a line is plain.

A link to a topic that a model lacks is a mistake, so put it inside an `@if`. It's also a mistake to
require a warning that the model lacks, or that has no text for it. So is a warning that no `@requires`
line names. A line in any source file counts, even in a topic or branch that no model gets.

Once a number has shipped, it stays with its topic's id even if its `@button` line is deleted. So a
topic can be moved or retitled freely. To delete it, exclude it or change its id, write `@replaces`
in the topic that takes its place.

### Figures that differ by model

    @group large: duo pro
    @value torque for solo: 25 Nm
    @value torque for large: 40 Nm
    @value oil: HLP 32

    @procedure drain: Changing the {{oil}}
    @index {{oil}}
    @step Tighten the plug to {{ torque }}.

`{{ID}}` stands for the model's text. It works in paragraphs, steps, items, link labels, index terms, and
the titles of topics and warnings. Each model's file is just what it would be if you had typed its values:
links and the contents show the filled-in titles, and index terms are merged and sorted once filled in.

- Values have their own set of ids. A value may have several lines, but no two can cover the same model,
  even if they agree. No line is a fallback for another.
- The text is all that follows the first colon. It can't look blank, or hold `[[`, `{{` or `@requires`.
  It's plain words, and is never read as notation, even together with its neighbors.
- It's a mistake if a model's file would use a value that has no line for that model. A use in a topic,
  warning or branch that its file leaves out needs no value.
- Outside a comment, any other `{{` is a mistake: unclosed, in the header, in a link's target, or with an
  id that has no `@value` line, even in text that no model gets. To show one in a paragraph, step, item
  or label, write `\{{`. Single braces and a lone `}}` are plain.
- **Take care with a backslash before a value.** In a paragraph, step, item or label, `C:\{{dir}}` is an
  escape, and shows the braces, as `C:{{dir}}`. Write `C:\\{{dir}}` to get a backslash and then the value.

## The commands

These lines run every command on the longer example, which also has groups, values, links and an index:

    ./helpc build edition-1.manual --first-edition --out aster1
    ./helpc build edition-2.manual --shipped aster1 --out aster2
    ./helpc check aster1 aster2                   # two folders, or two files
    ./helpc values edition-2.manual               # each model's figures
    ./helpc press aster2/duo.hlp 110              # what a help button opens
    ./helpc show aster2/duo.hlp care              # a topic, by its id
    ./helpc show aster2/duo.hlp clean --step 2    # just one step; press takes it too
    ./helpc contents aster2/duo.hlp               # the contents tree
    ./helpc index aster2/duo.hlp milk             # or the whole index, without a word
    ./helpc buttons aster2/duo.hlp                # the table of button numbers

The exit code is 1 for a mistake in the manual, a failed check or a lookup that finds nothing, and 2
for arguments or files that can't be used.

### Building an edition

`build` reads its source files in order, as one manual, and creates a new folder with a `MODEL.hlp`
for each model. If any model has a mistake, it lists the mistakes and writes nothing. Without `--out`
it only checks. **Keep the folder that you ship,** and give it to the next build as `--shipped`, which
takes only a folder or a link to one. If that folder has no file for a model, name the model with
`--new-model ID`.

While a model is out of the manual, each new folder keeps its last shipped file, unchanged, as
`discontinued/MODEL.hlp`. If the model returns, it's built and checked against that file, and isn't new.
**Only what the shipped folder holds is remembered.** If an older folder has no file for a model that had
already left, copy that model's last file into its `discontinued/` before you build against it.

### Checking an edition

`check` fails if a shipped button is lost, or if a model leaves and isn't named with `--discontinued ID`.
A model that leaves or stays out has to have a kept file, even with that option, and its buttons are
checked as a new file's are. A single file given as the new edition has no kept files. `check` also fails
unless `--new-model ID` names exactly the models that have a new file and no shipped or kept one. It says
nothing more of a model that stays out, so long as its kept file has its buttons.

`check` lists the models and topics that have come or gone, the buttons that are new or have moved to
another topic, and the warnings that a topic or its replacement has lost. It doesn't list a topic's new
place in the contents.

After a model's other changes come the warnings, and then the topics, whose own title or text is reworded.
A changed value is rewording only where it changes a model's words. A line break in the source becomes a
space, so rewrapping isn't rewording so long as the lines break at spaces. Moving a break within a word, or
within Japanese text that has no spaces, does change the text.

Straight after the line for a new model, or for a topic that's new to a model, `check` lists each warning
that those topics lack there, but have in another model's built file in the new edition:

    c: the topic 'drain' lacks the warning 'hot', which another model has

They're sorted by topic id and then warning id. The difference may be meant, so `check` doesn't fail.
**Other topics aren't compared across models, and nor is a first edition.** Kept files don't count.

### Signing off the values

`values` lists the figures, so that they can be signed off. It refuses whatever `build --first-edition`
would, and writes no file. The values are sorted, and each has a line for every model:

    wand
      solo: no value
      duo: steam wand (in hot, wand)
      pro: milk frother (in hot, wand)

The ids are the topics and warnings in that model's file whose own title, text or index terms use the
value. If there are none, it says `(unused)`. Linking to such a topic, or requiring such a warning,
isn't a use.

### Showing one step

`show` and `press` take `--step N`, from 1 to 4294967295, to display one step of a procedure:

    Running the cleaning cycle
    ==========================
    In: Looking after the machine [care]

    ! WARNING: Hot water
    !
    ! The boiler stays hot for an hour after the machine is switched off.
    !
    ! So does the steam wand [wand].

     2. Open the steam valve.

    Step 2 of 3.

Steps are counted as that model's file numbers them. A step has the paragraphs and items that follow it,
and step 1 also has any before it. **The procedure's warnings come before every step,** since a technician
may begin at any of them. If there's no such step, nothing is displayed, and the message says how many
the topic has.

## The help file

It has the four bytes `EQHF`, a version byte (1), the CRC-32 of the rest (as in gzip, least
significant byte first), and then the `HelpFile` record of [src/help_file.stet](src/help_file.stet).
That's in Stet's binary format, which Stet's BYTES guide specifies for readers in other languages.

## What's proved, and what's tested

The proofs begin once the manual has been parsed. Parsing is only tested, and that includes working out
which models each topic, warning, `@if`, group and `@value` line is for. The proofs say what's true when a
command succeeds. That it does succeed on correct input is only tested.

**What's built.** Nothing is written unless a `@requires` line names each warning and every model
compiled, and then each model has one file. It's compiled against that model's file in the edition that
was read from `--shipped`, which was seen to be a folder. Only `--first-edition` or `--new-model` lets a
model go without a shipped file. The files to keep are exactly those that were read for models which the
manual lacks, unchanged. In each new file, before it's saved:

- Every shipped button opens the same topic, or a replacement that the manual declares for that model.
  Each `@button` line for the model opens the topic that it's in. There are no other buttons.
- Each button has a history, which `check` relies on. It names every other topic that the shipped file
  gave for that button, and adds only those that the button's own line says it replaces.
- A topic is recorded as replacing another only if it has a `@replaces` line that says so.
- There are exactly the topics that are for the model. Each has its own title and parent, and just the
  text and steps that were written for that model, in order.
- Each topic lists exactly the warnings that it requires. The file has those and no others, each with
  just that model's text, and with at least one paragraph or item.
- The index lists a topic under a term exactly when an `@index` line for the model says so. Which
  spellings count as one term is only tested: `Masse` and `MASSE` do, and `Maße` is another.
- Each value in a title, text, label or index term is replaced by that model's text, and none is missing.
- No link, index entry, button or parent refers to a topic that the file doesn't have, and the parents
  form no cycle.

**What's signed off.** `values` finds exactly the topics and warnings in a model's file that use each value.
The lines that it prints from them, with each model's text, are only tested.

**What's read.** Encoding a compiled file and decoding it again loses nothing. That the topics keep their
order is only tested. Every file that's read is checked at run time for its checksum, for references to
what it doesn't have, and for a cycle of parents. If it passes, it's proved that its contents tree has a
line for every topic.

**What's shown.** `show` prints the topic that it's given, and `press` the one that the button opens.

- After the heading come the title and all the text of every warning that the topic requires, in lines
  marked with `!`. Only then comes all of the topic's own text, or with `--step` all of that step's.
- In a topic that has steps, each paragraph, step and item belongs to exactly one step, and going from the
  first step to the last keeps them in order.
- A step has the same number and words by itself as it has in the whole topic.

It's only tested that the file, topic, button and step are the ones on the command line; that the lines of
text are printed in order and just once; that wrapping loses no word; and that `--step` leaves the other
steps out, and refuses a missing one. So is the wording of links and headings.

**What's checked.** `check` compares the two editions that it was given, and exits with 0 only if it finds
no fault. It finds one exactly when a shipped model has neither a built nor a kept file in the new edition,
that file has lost a shipped button, a model leaves without `--discontinued`, or `--new-model` doesn't
name exactly the new models. If each of a model's files is built against the one before, the newest passes
the button check against all the earlier ones. That a kept file gets from one folder to the next, through
editions that its model misses, is only tested.

`check` believes the histories and replacements in the new file, however old they are. They're proved
right only for files that `build` made, and the checksum doesn't stop a forgery.

**What's only tested.** Tests cover the following, and no proof does.

- Generated runs of editions are compared with a plain model of the rules. That covers the whole way from
  a manual's text to its files, and the order and indentation of the contents. The runs have nested topics,
  nested `@if` and `@else`, and two warnings with links and conditional text.
- Generated manuals are compared with the same ones typed out for each model, to see that a file is, byte
  for byte, what typing its values and listing its groups would give.
- Generated pairs of editions are compared with a plain model of which warnings `check` says that a new
  model or topic lacks.
- Tests check that no unusual line break or unseen character hides a directive, or passes for a warning's
  text, and that a misplaced `@requires` is refused.
- They check the order of warnings and of the index, how step numbers and `Step 2 of 3.` are written, the
  changes that `check` lists, and what the other commands print.
- They check that the program finds the help files in a folder and its `discontinued/`, notices a damaged
  one, and reads one that an earlier release wrote.
- They check that it saves each new or kept file under its model's name, writes the folder whole despite a
  crash, and leaves alone whatever already has the folder's name.
- Scripts build 20,000 procedures for 10 models, with and without 5,000 values, and show single steps of a
  procedure that has 200,000. It isn't proved that the program never panics.
