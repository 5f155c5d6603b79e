// Deletes the files that --prune finds needless.
part of disk

// `needless` has what each file should hold by now. They're all blank, so the deletions may reach
// the disk in any order, and share one sync.
pub fn delete(folder: io.Folder, needless: Files) {
  // Just these files are deleted, and each only if it was found to hold what it should.
  claim never uses files except [files.read, io.Folder.remove, io.Folder.sync_tree]
  claim before io.Folder.remove(_, file, _) {
    last check_unedited(_, checked, text) returned _
      and checked == file
      and needless.get(file) == text
  }

  claim if succeeds {
    every file, _ in needless { io.Folder.remove(path: file) returned _ }
  }

  for file, expected in needless {
    check_unedited(folder, file, expected)
    folder.remove(file, durable: false)
  }

  folder.sync_tree()
}
