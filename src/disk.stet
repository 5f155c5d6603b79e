// All of the program's access to files.
import file_changes
import file_details
import io
import system { FsError, OpenFile, Overwrite }
import unix { Metadata }
import ./audit { Audited }
import ./plan { Write }
import ./tree { Files, extension }

// Reads every settings file. Hidden names and files of other kinds are no part of the tree.
pub fn load(folder: io.Folder) -> Files {
  var files: Files = Map()
  for entry in folder.walk(enter: name => not is_hidden(name)) {
    if is_hidden(entry.name) or entry.stat.kind == :folder { continue }

    // A link may lead to zones, whose settings could change if they were passed over.
    if entry.stat.kind == :link { fail folder.error(entry.name, :link) }
    if not entry.name.ends_with(extension) { continue }
    if entry.stat.kind != :file { fail folder.error(entry.name, :not_file) }
    files[entry.name] = folder.read_text(entry.name)
  }

  files
}

fn is_hidden(name: Str) -> Bool { name.starts_with(".") or name.contains("/.") }

// The nearest file outside a folder that its `files` seem to inherit from. A country's folder has
// one level above its files, and a city's has two, so deeper files leave fewer levels to look at.
pub fn inherited_file(folder: Path, files: Files) -> Text? {
  depth = files.map((name, _) => name.count("/")).max() else return none
  levels_above = tree.Level.all.size - 1 - depth
  if levels_above <= 0 { return none }

  real_path = io.real_path(folder)
  var place: Str = real_path
  for _ in 0..levels_above {
    (parent, some(name)) = place.cut_last('/') else break
    if not name.is_empty() and is_file_or_link(place + extension) { return place + extension }
    place = parent
  }

  none
}

// A name that's too long for any file to have is :invalid.
fn is_file_or_link(path: Str) -> Bool {
  found = file_details.metadata(
    system.any_path(path),
    follow: false,
  ) catch io.Error { reason: :invalid, .. } {
    return false
  }

  found?.kind is some(:file | :link)
}

// A new file wasn't created, since the wrong people could have read it.
pub data GroupRefused { file: Text, pattern: Text }

pub fn GroupRefused.message(self) -> Text {
  "{@file}: it can't be given the group of {@pattern}, and that would change who may read it"
}

// Each wave is durable before the next one starts. `files` are those that were read.
pub fn save(folder: io.Folder, audited: Audited, files: Files) {
  // No wave starts after one has failed, and no failure is passed over.
  claim before file_changes.save_many(_) {
    io.Folder.sync_tree returned _ and file_changes.save_many never failed and create never failed
  }

  claim if succeeds {
    file_changes.save_many.calls.size == audited.waves.size
      and file_changes.save_many never failed
      and create never failed
  }

  // Saving only creates and replaces files.
  claim never uses files except [
    files.read,
    io.Folder.sync_tree,
    file_changes.save_many,
    file_changes.SaveBatch.stage,
    file_changes.with_uncommitted_file_in,
    file_changes.PendingFile.commit,
    Disk.write_at,
    copy_access,
  ]

  // The plan relies on what was read, which a failed run or an editor may not have synced.
  // That's so even if there's nothing left to write.
  folder.sync_tree()
  patterns = tree.first_files_below(files)
  for wave in audited.waves {
    file_changes.save_many((edit batch) => {
      for write in wave {
        match write.replaces {
          some(expected) => stage(folder, write, expected, edit batch)
          none => create(folder, write, patterns[write.file])
        }
      }
    })
  }
}

fn stage(folder: io.Folder, write: Write, expected: Str, edit batch: file_changes.SaveBatch) {
  check_unedited(folder, write.file, expected)
  folder.with_parent(write.file, (parent, name) => {
    original = file_details.metadata_in(parent, name) else fail parent.error(name, :changed)

    // Stet warns that the other file ports go around this provider. They make no drafts.
    with Disk = CheckedDrafts { original } {
      batch.stage(parent, name, file_changes.SaveOptions {}, add => add(write.text))
    }
  })
}

// Disk.draft gives a draft the original's owner, group and mode, but passes over any error in that.
// A batch doesn't show its drafts, so this checks each one on its way there. Saving files one by
// one would show them, but costs two syncs for each.
type CheckedDrafts { original: Metadata }

CheckedDrafts is Disk {
  forward open, open_like, open_to_change, open_above, save_target, draft_in_turn, draft_like
  forward create_to_replace, publish, copy_range, read_at, read_at_yielding, write_at, sync
  forward sync_yielding, resize, reserve, truncate_and_reopen, size, stat_file, lock, is_locked
  forward sync_parent, unlink, keep_open, free_space, close, real_path

  fn draft(self, folder: OpenFile, name: [u8], overwrite: Overwrite, mode: Int?) -> Disk.draft {
    // No draft is handed on unless it passed the check.
    claim if result is :ok(_) { has_all_allowed_access returned true }

    answer = Disk.draft(folder, name, overwrite, mode)
    :ok(draft) = answer else return answer
    reason = {
      if has_all_allowed_access(draft, @original) { return answer }
      FsError.other
    } catch e {
      e.reason
    }

    _ = Disk.unlink(draft)  // If this fails too, the next save removes the draft.
    :failed(reason)
  }
}

// A draft may only lack what this user isn't allowed to give it. So if another try changes it, the
// first one met a disk error or a full quota.
fn has_all_allowed_access(draft: OpenFile, original: Metadata) -> Bool {
  given = owners_and_mode(file_details.metadata_of(draft))
  if given == owners_and_mode(original) { return true }

  give_if_allowed(draft, group: original.group)
  give_if_allowed(draft, user: original.user)
  give_if_allowed(draft, mode: original.mode & 0o777)
  owners_and_mode(file_details.metadata_of(draft)) == given
}

fn owners_and_mode(file: Metadata) -> (Int, Int, Int) { (file.user, file.group, file.mode & 0o777) }

// Editors don't take the folder's lock.
fn check_unedited(folder: io.Folder, file: Str, expected: Str) {
  if folder.read(file) != expected.bytes { fail folder.error(file, :changed) }
}

// A new file is saved by itself, since a batch can't set its owner before it has its name.
fn create(folder: io.Folder, write: Write, pattern: Str) {
  claim before file_changes.PendingFile.commit(_) { copy_access returned true }
  claim if succeeds { file_changes.PendingFile.commit returned _ }
  claim never uses file_changes.PendingFile.commit_unsynced

  source = folder.open(pattern)
  options = file_changes.SaveOptions { overwrite: :nothing }
  file_changes.with_uncommitted_file_in(folder, write.file, options, draft => {
    has_same_readers = copy_access(source, draft.file) catch e {
      fail folder.error(write.file, e.reason)
    }

    if not has_same_readers {
      fail GroupRefused { file: folder.name_of(write.file), pattern: source.name }
    }

    draft.file.write_at(0, write.text) catch reason { fail folder.error(write.file, reason) }
    draft.commit()
  })
}

const owner_may_write = 0o200

// Returns false if the draft can't have the pattern's group, and that changes who may read it.
fn copy_access(pattern: io.File, draft: OpenFile) -> Bool {
  wanted = file_details.metadata_of(pattern)

  // copy_permissions tries these too, but would take a failing disk for a refusal.
  give_if_allowed(draft, group: wanted.group)
  give_if_allowed(draft, user: wanted.user)

  // With this mask, a group that only makes a difference to writing or running isn't insisted on.
  if not file_details.copy_permissions(pattern, draft, mask: 0o444) { return false }

  file_details.set_metadata(draft, mode: (wanted.mode & 0o777) | owner_may_write)
  true
}

// In a container, an id from outside it is :invalid.
fn give_if_allowed(draft: OpenFile, user: Int? = none, group: Int? = none, mode: Int? = none) {
  file_details.set_metadata(draft, mode: mode, user: user, group: group) catch io.Error {
    reason: :denied | :invalid | :unsupported,
    ..,
  } {}
}

// `needless` has what each file should hold by now. They're all blank, so the deletions may reach
// the disk in any order, and share one sync.
pub fn delete(folder: io.Folder, needless: Files) {
  // Just these files are deleted, and each only if it was found to hold what it should.
  claim never uses files except [files.read, io.Folder.remove, io.Folder.sync_tree]
  claim before io.Folder.remove(_, file, _) {
    last check_unedited(_, checked, text) returned _
      and checked == file
      and needless.get(file) == text
  }

  claim if succeeds {
    every file, _ in needless { io.Folder.remove(path: file) returned _ }
  }

  for file, expected in needless {
    check_unedited(folder, file, expected)
    folder.remove(file, durable: false)
  }

  folder.sync_tree()
}
