// All the reading and writing of files.
import file_trees
import io
import system
import ./help_file { HelpFile }

pub data Unusable { message: Text }

pub fn read_source(path: Path) -> Text {
  io.read_text(path) catch e { fail Unusable { message: "{e.unquoted()}" } }
}

pub fn read_help_file(path: Path) -> HelpFile {
  stored = io.read(path) catch e { fail Unusable { message: "{e.unquoted()}" } }
  help_file.decode(stored) catch damage { fail Unusable { message: "{path}: {damage.message}" } }
}

pub fn file_name(model: Str) -> Text { "{model}.hlp" }

// The folder appears whole or not at all. It has to be new, since one that's already there may be
// the only record of what was shipped.
pub fn save_edition(folder: Path, files: [HelpFile]) {
  options = system.TreeOptions { max_total_bytes: Size.largest(), mode: 0o666 }
  file_trees.save_tree_with(folder, options, (edit tree) => {
    for file in files {
      tree.add_file(file_name(file.model), fill: add => add(help_file.encode(file)))
    }
  }) catch e {
    fail Unusable { message: "can't create {folder}: {e.text()}" }
  }
}
