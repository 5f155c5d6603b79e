// Finds the files that --prune deletes.
import ./tree { Files }

// The countries' and cities' files that are blank once `changed` is saved, with what they then
// hold.
//
// Having no setting lines isn't enough. A comment would be lost with its file, and so would a place
// with nothing below it, which is a zone.
pub fn needless_files(files: Files, changed: Files) -> Files {
  // No line or comment goes with one of these files, and none is a zone's.
  claim every file, text in result {
    text.is_blank() and (changed.get(file) else files.get(file)) == text
  }

  claim every file, _ in result {
    any other, _ in files { tree.is_below(other, file) }
  }

  var needless: Files = Map()
  for parent, _ in tree.first_files_below(files) {
    text = changed.get(parent) else files.get(parent) else continue
    if text.is_blank() { needless[parent] = text }
  }

  needless
}
