// Writes the audited text, a wave at a time.
part of disk

// Each wave is durable before the next one starts. `files` are those that were read.
pub fn save(folder: io.Folder, audited: Audited, files: Files) {
  // No wave starts after one has failed, and no failure is passed over.
  claim before file_changes.save_many(_) {
    io.Folder.sync_tree returned _ and file_changes.save_many never failed and create never failed
  }

  claim if succeeds {
    file_changes.save_many.calls.size == audited.waves.size
      and file_changes.save_many never failed
      and create never failed
  }

  // Saving only creates and replaces files.
  claim never uses files except [
    files.read,
    io.Folder.sync_tree,
    file_changes.save_many,
    file_changes.SaveBatch.stage,
    file_changes.with_uncommitted_file_in,
    file_changes.PendingFile.commit,
    Disk.write_at,
    copy_access,
  ]

  // The plan relies on what was read, which a failed run or an editor may not have synced.
  // That's so even if there's nothing left to write.
  folder.sync_tree()
  patterns = tree.first_files_below(files)
  for wave in audited.waves {
    file_changes.save_many((edit batch) => {
      for write in wave {
        match write.replaces {
          some(expected) => queue_replacement(folder, write, expected, edit batch)
          none => create(folder, write, patterns[write.file])
        }
      }
    })
  }
}

// The file is only replaced when the batch ends, along with the rest of its wave.
fn queue_replacement(
  folder: io.Folder,
  write: Write,
  expected: Str,
  edit batch: file_changes.SaveBatch,
) {
  check_unedited(folder, write.file, expected)
  folder.with_parent(write.file, (parent, name) => {
    original = file_details.metadata_in(parent, name) else fail parent.error(name, :changed)

    // Stet warns that the other file ports go around this provider. They make no drafts.
    with Disk = CheckedDrafts { original } {
      batch.stage(parent, name, file_changes.SaveOptions {}, add => add(write.text))
    }
  })
}

// A new file is saved by itself, since a batch can't set its owner before it has its name.
fn create(folder: io.Folder, write: Write, pattern: Str) {
  claim before file_changes.PendingFile.commit(_) { copy_access returned true }
  claim if succeeds { file_changes.PendingFile.commit returned _ }
  claim never uses file_changes.PendingFile.commit_unsynced

  source = folder.open(pattern)
  options = file_changes.SaveOptions { overwrite: :nothing }
  file_changes.with_uncommitted_file_in(folder, write.file, options, draft => {
    has_same_readers = copy_access(source, draft.file) catch e {
      fail folder.error(write.file, e.reason)
    }

    if not has_same_readers {
      fail GroupRefused { file: folder.name_of(write.file), pattern: source.name }
    }

    draft.file.write_at(0, write.text) catch reason { fail folder.error(write.file, reason) }
    draft.commit()
  })
}
