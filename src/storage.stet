// All the reading and writing of files.
import file_trees
import io
import system
import ./help_file { HelpFile }
import ./tree

pub data Unusable { message: Text }

pub fn read_source(path: Path) -> Text {
  io.read_text(path) catch e { fail Unusable { message: "{e.unquoted()}" } }
}

pub fn read_help_file(path: Path) -> HelpFile {
  claim if succeeds { result.is_complete() and tree.is_acyclic(result.topics) }
  claim if succeeds {
    last io.read(from, _) returned contents
      and from == path
      and last help_file.decode(contents) returned file
      and identical(file, result)
  }

  stored = io.read(path) catch e { fail Unusable { message: "{e.unquoted()}" } }
  help_file.decode(stored) catch damage { fail Unusable { message: "{path}: {damage.message}" } }
}

// Returns help files by model, from a folder of them or from a single file.
pub fn read_edition(path: Path) -> Map<Text, HelpFile> {
  claim if succeeds {
    not result.is_empty() and every model, file in result { file.model == model }
  }

  // A damaged file is never skipped.
  claim if succeeds { read_help_file never failed }

  names = io.list_names(path) catch e {
    if e.reason is not :not_folder { fail Unusable { message: "{e.unquoted()}" } }
    file = read_help_file(path)
    return Map.of_pairs([(file.model, file)])
  }

  var files = Map<Text, HelpFile>()
  for name in names {
    // A dot marks a copy's metadata, such as the ._solo.hlp that macOS leaves.
    if name.starts_with(".") or not name.ends_with(extension) { continue }
    file = read_help_file("{path}/{name}")
    if name != file_name(file.model) {
      fail Unusable { message: "{path}/{name}: it's the help file of '{file.model}'" }
    }

    files[file.model] = file
  }

  if files.is_empty() { fail Unusable { message: "{path}: it has no help files" } }
  files
}

const extension = ".hlp"

pub fn file_name(model: Str) -> Text { "{model}{extension}" }

// The folder appears whole or not at all. It has to be new, since one that's already there may be
// the only record of what was shipped.
pub fn save_edition(folder: Path, files: [HelpFile]) {
  options = system.TreeOptions { max_total_bytes: Size.largest(), mode: 0o666 }
  file_trees.save_tree_with(folder, options, (edit writer) => {
    for file in files {
      writer.add_file(file_name(file.model), fill: add => add(help_file.encode(file)))
    }
  }) catch e {
    fail Unusable { message: "can't create {folder}: {e.text()}" }
  }
}
