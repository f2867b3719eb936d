// The command line. It exits with 1 if the manual has a mistake, a check fails or a lookup finds
// nothing, and with 2 if the arguments or files can't be used.
import cli
import io
import printf
import ./comparison
import ./display
import ./edition { Rejected }
import ./help_file { ButtonNumber, HelpFile }
import ./keywords
import ./manual { Manual }
import ./parser { Source, Unreadable }
import ./sign_off
import ./steps { StepNumber }
import ./storage { Unusable }
import ./tree

// All that's ever written is an edition that compiled for every model, and the shipped files of
// the models that it lacks.
claim before storage.save_edition(_, files, kept) {
  last edition.compile(source, shipped) returned built
    and identical(built, files)
    and edition.is_edition_of(files, source, shipped)
    and edition.keeps_absent_models(kept, source, shipped)
}

// No warning is left out of an edition just because nothing names it.
claim before storage.save_edition(_, _, _) {
  last edition.compile(source, _) returned _ and manual.requires_every_warning(source)
}

// No shipped model is forgotten, or saved in both places.
claim before storage.save_edition(_, files, kept) {
  last edition.compile(_, shipped) returned _
    and every model, _ in shipped { files.map(file => file.model).has(model) != kept.has(model) }
}

// No file is built that a reader would refuse.
claim before storage.save_edition(_, files, _) {
  every file in files { file.is_complete() and tree.is_acyclic(file.topics) }
}

// The edition that's compiled against is the one that was read from --shipped, and it has a file
// for every model that wasn't named as new. Only --first-edition goes without one, and so does the
// values command, which saves nothing.
claim before storage.save_edition(_, _, _) { last cli.read<Command> returned :build(_, _) }

claim before edition.compile(source, shipped) {
  (last cli.read<Command> returned :values(_) and shipped.is_empty())
    or (last cli.read<Command> returned :build(_, options)
      and if options.shipped is some(folder) {
        last storage.read_edition(path) returned found
          and path == folder.path()
          and identical(found, shipped)
          and every model, _ in source.models {
            shipped.has(model) != options.new_models.has(model)
          }
      } else {
        options.first_edition and shipped.is_empty()
      })
}

// Only a folder has an edition's other models and its kept files, so nothing else is built against.
claim before edition.compile(_, _) {
  if last cli.read<Command> returned :build(_, options) and options.shipped is some(folder) {
    any io.stat(path) returned some(found) { path == folder.path() and found.kind is :folder }
  }
}

// The editions that are compared are the ones on the command line, in that order.
claim before comparison.compare(shipped, new, discontinued, new_models) {
  last cli.read<Command> returned :check(shipped_file, new_file, options)
    and (any storage.read_edition(path) returned found {
      path == shipped_file.path() and identical(found, shipped)
    })
    and (any storage.read_edition(path) returned found {
      path == new_file.path() and identical(found, new)
    })
    and discontinued == options.discontinued
    and new_models == options.new_models
}

claim never uses files except [files.read, storage.save_edition]

// A topic's text is only laid out along with its warnings.
claim never uses display.span_text except [display.topic]

// Compiles a manual into a help file for each machine model.
type Command =
  | build(sources: Sources, Build)  // compile the manual's source files, in the order given
  | check(shipped: cli.File, new: cli.File, Check)  // check an edition against a shipped one
  | values(sources: Sources)  // list each model's values, and where they're used
  | show(file: cli.File, topic: Text, View)  // display a topic
  | press(file: cli.File, button: ButtonNumber, View)  // display what a help button opens
  | contents(file: cli.File)  // display the contents tree
  | index(file: cli.File, word: Text?)  // display the keyword index, or the terms with WORD in them
  | buttons(file: cli.File)  // display the table of button numbers

type Sources = List<cli.File> where it.size > 0

data Build {
  out: cli.File?,          // the new folder to create; without it, the manual is only checked
  shipped: cli.File?,      // the last edition that was shipped, whose button numbers are kept
  new_models: List<Text>,  // a model that the shipped edition doesn't have
  first_edition: Bool,     // nothing has been shipped yet
}
  where first_edition == (shipped is none), "pass either --shipped or --first-edition",
    not first_edition or new_models.is_empty(), "--new-model goes with --shipped"

data Check {
  discontinued: List<Text>,  // a shipped model that needs no new file
  new_models: List<Text>,    // a model that the shipped edition doesn't have
}

data View {
  step: StepNumber?,  // display just this step, with the topic's warnings
}

Command is cli.Cli
View is cli.Cli { step as "--step N" }

Check is cli.Cli {
  discontinued as "--discontinued ID", new_models as "--new-model ID"
}

Build is cli.Cli {
  out as "-o --out FOLDER", shipped as "--shipped FOLDER", new_models as "--new-model ID"
}

type NotFound { what: Text }

fn main() -> u8 {
  // A check only exits with 0 if it found no fault.
  claim cli.read<Command> called
  claim if result == 0 {
    after cli.read<Command> returned :check(_, _, _) {
      last comparison.compare returned findings and findings.faults.is_empty()
    }
  }

  command = cli.read<Command>("helpc", reject_repeats: true) catch e { return cli.report(e) }
  run(command) catch e {
    return match e {
      Unreadable(unreadable) => report(1, unreadable.mistakes.map(mistake => mistake.describe()))
      Rejected(rejected) => report(1, rejected.reasons)
      NotFound(missing) => report(1, ["helpc: this file has no {missing.what}"])
      Unusable(unusable) => report(2, ["helpc: {unusable.message}"])
      io.Error(failure) => report(2, ["helpc: {failure.unquoted()}"])
    }
  }

  0
}

fn run(command: Command) {
  match command {
    :build(sources, options) => build(sources, options)
    :check(shipped, new, options) => check(shipped.path(), new.path(), options)
    :values(sources) => list_values(sources)
    :show(file, topic, view) => show(file.path(), topic, view.step)
    :press(file, number, view) => press(file.path(), number, view.step)
    :contents(file) => print(display.contents(storage.read_help_file(file.path())))
    :index(file, word) => index(file.path(), word)
    :buttons(file) => print(display.buttons(storage.read_help_file(file.path())))
  }
}

fn read_manual(sources: Sources) -> Manual {
  parser.parse(sources.map(file => Source {
    name: file.text(),
    text: storage.read_source(file.path()),
  }))
}

fn build(sources: Sources, options: Build) {
  source = read_manual(sources)
  var shipped = edition.Edition()
  if options.shipped is some(folder) {
    storage.check_shipped_folder(folder.path())
    shipped = storage.read_edition(folder.path())
    edition.check_baseline(source, shipped, options.new_models)
  }

  files = edition.compile(source, shipped)
  if options.out is some(out) {
    storage.save_edition(out.path(), files, edition.files_to_keep(source, shipped))
  }

  for file in files {
    topics = file.topics.size.with_noun("topic", "topics")
    buttons = file.buttons.size.with_noun("button", "buttons")
    Console.print("{storage.file_name(file.model)}: {topics}, {buttons}")
  }

  for model, stored in shipped {
    if not stored.is_kept and not source.models.has(model) {
      print(["{storage.file_name(model)}: not built, since the manual no longer has this model"])
    }
  }

  if options.out is none {
    Console.print("Nothing was written, since there's no --out.")
  }
}

fn check(shipped_path: Path, new_path: Path, options: Check) {
  shipped = storage.read_edition(shipped_path)
  new = storage.read_edition(new_path)
  findings = comparison.compare(shipped, new, options.discontinued, options.new_models)
  print(findings.changes)
  if not findings.faults.is_empty() { fail Rejected { reasons: findings.faults } }
  Console.print("Every shipped button reaches its topic or a declared replacement.")
}

fn list_values(sources: Sources) {
  source = read_manual(sources)
  print(sign_off.report(source, edition.compile(source, edition.Edition())))
}

fn show(path: Path, topic: Str, step: StepNumber?) {
  claim if succeeds {
    last storage.read_help_file(from) returned file
      and from == path
      and io.printed() == output_of(display.topic(file, topic, step))
  }

  file = storage.read_help_file(path)
  if file.replacements.get(topic) is some(replacement) {
    fail NotFound { what: "topic '{topic}', which is replaced by '{replacement}'" }
  }

  if not file.topics.has(topic) { fail NotFound { what: "topic '{topic}'" } }
  print_topic(file, topic, step)
}

fn press(path: Path, number: ButtonNumber, step: StepNumber?) {
  claim if succeeds {
    last storage.read_help_file(from) returned file
      and from == path
      and file.buttons.get(number) is some(pressed)
      and io.printed() == output_of(display.topic(file, pressed.topic, step))
  }

  file = storage.read_help_file(path)
  button = file.buttons.get(number) else fail NotFound { what: "button {number}" }
  print_topic(file, button.topic, step)
}

fn print_topic(file: HelpFile, topic: Str, step: StepNumber?) {
  if step is some(number) {
    count = steps.count(file.topics[topic].blocks)
    if number > count {
      total = count.with_noun("step", "steps")
      fail NotFound { what: "step {number} in '{topic}', which has {total}" }
    }
  }

  print(display.topic(file, topic, step))
}

fn index(path: Path, word: Text?) {
  file = storage.read_help_file(path)
  wanted = word else return print(display.index(file, file.index))
  entries = keywords.search(file.index, wanted)
  if entries.is_empty() { fail NotFound { what: "index term with '{wanted}' in it" } }
  print(display.index(file, entries))
}

// A help file may come from anywhere, so its text mustn't be able to control the terminal.
fn print(lines: [Text]) {
  claim io.printed() == output_of(lines)

  for line in lines { Console.print(printf.replace_control_chars(line)) }
}

spec fn output_of(lines: [Text]) -> [u8] {
  lines.flat_map(line => printf.replace_control_chars(line).bytes + ['\n'])
}

fn report(exit_code: u8, lines: [Text]) -> u8 {
  for line in lines { io.print_error(printf.replace_control_chars(line)) }
  exit_code
}
