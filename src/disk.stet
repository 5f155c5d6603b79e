// All of the program's access to files. This file reads the tree, and each part has one other job.
part disk/above, disk/access, disk/delete, disk/save

import file_changes
import file_details
import io
import system { FsError, OpenFile, Overwrite }
import unix { Metadata }
import ./audit { Audited }
import ./plan { Write }
import ./tree { Files, extension }

// Reads every settings file. Hidden names and files of other kinds are no part of the tree.
pub fn load(folder: io.Folder) -> Files {
  var files: Files = Map()
  for entry in folder.walk(enter: name => not is_hidden(name)) {
    if is_hidden(entry.name) or entry.stat.kind == :folder { continue }

    // A link may lead to zones, whose settings could change if they were passed over.
    if entry.stat.kind == :link { fail folder.error(entry.name, :link) }
    if not entry.name.ends_with(extension) { continue }
    if entry.stat.kind != :file { fail folder.error(entry.name, :not_file) }
    files[entry.name] = folder.read_text(entry.name)
  }

  files
}

fn is_hidden(name: Str) -> Bool { name.starts_with(".") or name.contains("/.") }

// Editors don't take the folder's lock.
fn check_unedited(folder: io.Folder, file: Str, expected: Str) {
  if folder.read(file) != expected.bytes { fail folder.error(file, :changed) }
}
