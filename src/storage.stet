// All the reading and writing of files.
import file_trees
import io
import system
import ./edition { Edition, KeptFiles, Stored }
import ./help_file { HelpFile }
import ./tree

pub data Unusable { message: Text }

pub fn read_source(path: Path) -> Text {
  io.read_text(path) catch e { fail Unusable { message: "{e.unquoted()}" } }
}

pub fn read_help_file(path: Path) -> HelpFile {
  claim if succeeds { result.is_complete() and tree.is_acyclic(result.topics) }
  claim if succeeds {
    last read_stored(from) returned stored and from == path and identical(stored.file, result)
  }

  read_stored(path).file
}

fn read_stored(path: Path) -> Stored {
  claim if succeeds {
    result.file.is_complete() and tree.is_acyclic(result.file.topics)
  }

  claim if succeeds {
    last io.read(from, _) returned contents
      and from == path
      and contents == result.contents
      and last help_file.decode(contents) returned file
      and identical(file, result.file)
  }

  contents = io.read(path) catch e { fail Unusable { message: "{e.unquoted()}" } }
  file = help_file.decode(contents) catch damage {
    fail Unusable { message: "{path}: {damage.message}" }
  }

  Stored { file, contents }
}

// Reads a folder of help files, with those that it keeps for discontinued models, or a single file.
pub fn read_edition(path: Path) -> Edition {
  claim if succeeds {
    not result.is_empty() and every model, stored in result { stored.file.model == model }
  }

  // A damaged file is never skipped.
  claim if succeeds { read_stored never failed }

  names = list_help_files(path) else {
    stored = read_stored(path)
    return Map.of_pairs([(stored.file.model, stored)])
  }

  if names.is_empty() { fail Unusable { message: "{path}: it has no help files" } }
  var files = Edition()
  for name in names {
    stored = read_member(path, name)
    files[stored.file.model] = stored
  }

  subfolder: Path = "{path}/{kept_folder}"
  has_subfolder = io.exists(subfolder) catch e { fail Unusable { message: "{e.unquoted()}" } }
  if not has_subfolder { return files }
  for name in list_help_files(subfolder) else [] {
    stored = read_member(subfolder, name)
    if files.has(stored.file.model) {
      fail Unusable { message: "{path}: it has both {name} and {kept_folder}/{name}" }
    }

    files[stored.file.model] = Stored { ..stored, is_kept: true }
  }

  files
}

// A build against a single file would lose the rest of its edition, including the kept files.
pub fn check_shipped_folder(path: Path) {
  advice = "--shipped needs the edition's folder"
  found = io.stat(path) catch e { fail Unusable { message: "{e.unquoted()}: {advice}" } }
  if found?.kind is some(:folder) { return }
  reason = if found is none { "no such file or folder" } else { "it isn't a folder" }
  fail Unusable { message: "{path}: {reason}: {advice}" }
}

// Returns none if the path isn't a folder.
fn list_help_files(path: Path) -> List<Text>? {
  names = io.list_names(path) catch e {
    if e.reason is :not_folder { return none }
    fail Unusable { message: "{e.unquoted()}" }
  }

  names.filter(name => is_help_file_name(name))
}

fn read_member(folder: Path, name: Str) -> Stored {
  stored = read_stored("{folder}/{name}")
  if name != file_name(stored.file.model) {
    fail Unusable { message: "{folder}/{name}: it's the help file of '{stored.file.model}'" }
  }

  stored
}

const extension = ".hlp"
const kept_folder = "discontinued"

pub fn file_name(model: Str) -> Text { "{model}{extension}" }
pub fn kept_file_name(model: Str) -> Text { "{kept_folder}/{file_name(model)}" }

// A dot marks a copy's metadata, such as the ._solo.hlp that macOS leaves.
fn is_help_file_name(name: Str) -> Bool {
  name.ends_with(extension) and not name.starts_with(".") and not name.contains("/")
}

// The folder appears whole or not at all. It has to be new, since one that's already there may be
// the only record of what was shipped.
pub fn save_edition(folder: Path, files: [HelpFile], kept: KeptFiles) {
  options = system.TreeOptions { max_total_bytes: Size.largest(), mode: 0o666 }
  file_trees.save_tree_with(folder, options, (edit writer) => {
    for file in files {
      writer.add_file(file_name(file.model), fill: add => add(help_file.encode(file)))
    }

    for model, contents in kept {
      writer.add_file(kept_file_name(model), fill: add => add(contents))
    }
  }) catch e {
    fail Unusable { message: "can't create {folder}: {e.text()}" }
  }
}
