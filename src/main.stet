// The command line. It exits with 1 if the manual has a mistake, and with 2 if the arguments or
// files can't be used.
import cli
import io
import printf
import ./edition { Rejected }
import ./parser { Source, Unreadable }
import ./storage { Unusable }

// Compiles a manual into a help file for each machine model.
type Command =
  | build(sources: Sources, Build)  // compile the manual's source files, in the order given

type Sources = List<cli.File> where it.size > 0

data Build {
  out: cli.File?,  // the new folder to create; without it, the manual is only checked
}

Command is cli.Cli
Build is cli.Cli { out as "-o --out FOLDER" }

fn main() -> u8 {
  command = cli.read<Command>("helpc") catch e { return cli.report(e) }
  run(command) catch e {
    return match e {
      Unreadable(unreadable) => report(1, unreadable.mistakes.map(mistake => mistake.describe()))
      Rejected(rejected) => report(1, rejected.reasons)
      Unusable(unusable) => report(2, ["helpc: {unusable.message}"])
    }
  }

  0
}

fn run(command: Command) {
  match command {
    :build(sources, options) => build(sources, options)
  }
}

fn build(sources: Sources, options: Build) {
  source = parser.parse(sources.map(file => Source {
    name: "{file}",
    text: storage.read_source(file.path()),
  }))

  files = edition.compile(source)
  if options.out is some(out) { storage.save_edition(out.path(), files) }

  for file in files {
    Console.print(
      "{storage.file_name(file.model)}: {file.topics.size.with_noun("topic", "topics")}"
    )
  }

  if options.out is none {
    Console.print("Nothing was written, since there's no --out.")
  }
}

fn report(exit_code: u8, lines: [Text]) -> u8 {
  for line in lines { io.print_error(printf.replace_control_chars(line)) }
  exit_code
}
