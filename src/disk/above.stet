// Looks above FOLDER, for a file that its zones would inherit settings from.
part of disk

// The nearest file outside a folder that its `files` seem to inherit from. A country's folder has
// one level above its files, and a city's has two, so deeper files leave fewer levels to look at.
pub fn inherited_file(folder: Path, files: Files) -> Text? {
  depth = files.map((name, _) => name.count("/")).max() else return none
  levels_above = tree.Level.all.size - 1 - depth
  if levels_above <= 0 { return none }

  real_path = io.real_path(folder)
  var place: Str = real_path
  for _ in 0..levels_above {
    (parent, some(name)) = place.cut_last('/') else break
    if not name.is_empty() and is_file_or_link(place + extension) { return place + extension }
    place = parent
  }

  none
}

// A name that's too long for any file to have is :invalid.
fn is_file_or_link(path: Str) -> Bool {
  found = file_details.metadata(
    system.any_path(path),
    follow: false,
  ) catch io.Error { reason: :invalid, .. } {
    return false
  }

  found?.kind is some(:file | :link)
}
