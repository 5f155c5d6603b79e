// All of the program's access to files.
import file_changes
import io
import ./audit { Audited }
import ./plan { Write }
import ./tree { Files, extension }

// Reads every settings file. Hidden names and files of other kinds are no part of the tree.
pub fn load(folder: io.Folder) -> Files {
  var files: Files = Map()
  for entry in folder.walk(enter: name => not is_hidden(name)) {
    if is_hidden(entry.name) or entry.stat.kind == :folder { continue }

    // A link may lead to zones, whose settings could change if they were passed over.
    if entry.stat.kind == :link { fail folder.error(entry.name, :link) }
    if not entry.name.ends_with(extension) { continue }
    if entry.stat.kind != :file { fail folder.error(entry.name, :not_file) }
    files[entry.name] = folder.read_text(entry.name)
  }

  files
}

fn is_hidden(name: Str) -> Bool { name.starts_with(".") or name.contains("/.") }

// Each wave is durable before the next one starts.
pub fn save(folder: io.Folder, audited: Audited) {
  // No wave starts after one has failed, and no failure is passed over.
  claim before file_changes.save_many(_) {
    io.Folder.sync_tree returned _ and file_changes.save_many never failed
  }

  claim if succeeds {
    file_changes.save_many.calls.size == audited.waves.size and file_changes.save_many never failed
  }

  // The plan relies on what was read, which a failed run or an editor may not have synced.
  // That's so even if there's nothing left to write.
  folder.sync_tree()
  for wave in audited.waves {
    file_changes.save_many((edit batch) => {
      for write in wave { stage(folder, write, edit batch) }
    })
  }
}

fn stage(folder: io.Folder, write: Write, edit batch: file_changes.SaveBatch) {
  // Editors don't take the folder's lock.
  if write.replaces is some(expected) and folder.read(write.file) != expected.bytes {
    fail folder.error(write.file, :changed)
  }

  options = file_changes.SaveOptions {
    mode: 0o666,
    overwrite: if write.replaces is none { :nothing } else { :writable },
  }

  folder.with_parent(write.file, (parent, name) => {
    batch.stage(parent, name, options, add => add(write.text))
  })
}
