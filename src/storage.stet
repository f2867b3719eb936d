// All the reading and writing of files. An io.Error that needs no more words is left for main to
// report, and any other failure is an Unusable.
import file_trees
import io
import system
import ./edition { Edition, KeptFiles, Stored }
import ./help_file { HelpFile }
import ./tree

pub data Unusable { message: Text }

pub fn read_source(path: Path) -> Text { io.read_text(path) }

pub fn read_help_file(path: Path) -> HelpFile {
  claim if succeeds { result.is_complete() and tree.is_acyclic(result.topics) }
  claim if succeeds {
    last read_stored(from) returned stored and from == path and identical(stored.file, result)
  }

  read_stored(path).file
}

fn read_stored(path: Path) -> Stored {
  claim if succeeds {
    result.file.is_complete() and tree.is_acyclic(result.file.topics)
  }

  claim if succeeds {
    last io.read(from, _) returned contents
      and from == path
      and contents == result.contents
      and last help_file.decode(contents) returned file
      and identical(file, result.file)
  }

  contents = io.read(path)
  file = help_file.decode(contents) catch damage {
    fail Unusable { message: "{path}: {damage.message}" }
  }

  Stored { file, contents }
}

// Reads a folder of help files, with those that it keeps for discontinued models, or a single file.
pub fn read_edition(path: Path) -> Edition {
  claim if succeeds {
    not result.is_empty() and every model, stored in result { stored.file.model == model }
  }

  // A damaged file is never skipped.
  claim if succeeds { read_stored never failed }

  if kind_of(path) is :folder { return read_folder(path) }
  stored = read_stored(path)
  Map.of_pairs([(stored.file.model, stored)])
}

// A build against a single file would lose the rest of its edition, including the kept files.
pub fn check_shipped_folder(path: Path) {
  advice = "--shipped needs the edition's folder"
  kind = kind_of(path) catch e { fail Unusable { message: "{e.unquoted()}: {advice}" } }
  match kind {
    :folder => {}
    :other => fail Unusable { message: "{path}: it isn't a folder: {advice}" }
    :missing => fail Unusable { message: "{path}: no such file or folder: {advice}" }
  }
}

type PathKind = folder | other | missing

// A link counts as what it leads to.
fn kind_of(path: Path) -> PathKind {
  found = io.stat(path) else return :missing
  if found.kind is :folder { :folder } else { :other }
}

fn read_folder(folder: Path) -> Edition {
  var files = read_built_files(folder)
  add_kept_files(edit files, folder)
  files
}

fn read_built_files(folder: Path) -> Edition {
  var files = Edition()
  for name in list_help_files(folder) {
    stored = read_member(folder, name)
    files[stored.file.model] = stored
  }

  if files.is_empty() { fail Unusable { message: "{folder}: it has no help files" } }
  files
}

fn add_kept_files(edit files: Edition, folder: Path) {
  subfolder: Path = "{folder}/{kept_folder}"
  if not io.exists(subfolder) { return }

  // A plain file of that name is ignored. A broken link isn't, since it may have led to kept files.
  names = list_help_files(subfolder) catch io.Error { reason: :not_folder, .. } { return }
  for name in names {
    stored = read_member(subfolder, name)
    if files.has(stored.file.model) {
      fail Unusable { message: "{folder}: it has both {name} and {kept_folder}/{name}" }
    }

    files[stored.file.model] = Stored { ..stored, is_kept: true }
  }
}

fn list_help_files(folder: Path) -> List<Text> {
  io.list_names(folder).filter(name => is_help_file_name(name))
}

fn read_member(folder: Path, name: Str) -> Stored {
  stored = read_stored("{folder}/{name}")
  if name != file_name(stored.file.model) {
    fail Unusable { message: "{folder}/{name}: it's the help file of '{stored.file.model}'" }
  }

  stored
}

const extension = ".hlp"
const kept_folder = "discontinued"

pub fn file_name(model: Str) -> Text { "{model}{extension}" }
pub fn kept_file_name(model: Str) -> Text { "{kept_folder}/{file_name(model)}" }

// A dot marks a copy's metadata, such as the ._solo.hlp that macOS leaves.
fn is_help_file_name(name: Str) -> Bool { name.ends_with(extension) and not name.starts_with(".") }

// The folder appears whole or not at all. It has to be new, since one that's already there may be
// the only record of what was shipped.
pub fn save_edition(folder: Path, files: [HelpFile], kept: KeptFiles) {
  options = system.TreeOptions { max_total_bytes: Size.largest(), mode: 0o666 }
  file_trees.save_tree_with(folder, options, (edit writer) => {
    for file in files {
      writer.add_file(file_name(file.model), fill: add => add(help_file.encode(file)))
    }

    for model, contents in kept {
      writer.add_file(kept_file_name(model), fill: add => add(contents))
    }
  }) catch e {
    fail Unusable { message: "can't create {folder}: {e.text()}" }
  }
}
