import file_details
import io
import ./tree { Files }

pub fn files_of(pairs: [(Str, Str)]) -> Files {
  var files: Files = Map()
  for (name, text) in pairs { files[name] = text }
  files
}

pub data Access { user: Int, group: Int, mode: Int }

// These take a name below the folder `rides`.
pub fn access_of(name: Str) -> Access? {
  found = try file_details.metadata_in(io.Folder.open_to_read("rides"), name)
  Access { user: found.user, group: found.group, mode: found.mode }
}

pub fn set_access(name: Str, access: Access) {
  rides = io.Folder.open_to_edit("rides")
  file_details.set_metadata(rides, name, mode: access.mode, user: access.user, group: access.group)
  rides.sync(name)  // Otherwise a simulated fault could undo the setup.
}

// The rest is a plain model of the files, which shares no code with the program. It needn't know
// about quotes, since the tests start a comment beside a value with `# <`, or use one of these.
pub const pin_comments: List<Text> = ["# @pin", "#@pin", "# <audit> (@PINNED)"]

// An unset line has no value.
pub data ModelLine { text: Text, value: Text?, above: List<Text>, beside: Text }

// `loose` has the comments that belong to no setting.
pub data ModelFile { settings: Map<Text, ModelLine> = Map(), loose: List<Text> = [] }

pub fn ModelLine.comments(self) -> List<Text> {
  var found = List<Text>()
  for comment in @above { found.push(comment.trim()) }
  if @beside != "" { found.push(@beside) }
  found
}

pub fn ModelLine.is_pinned(self) -> Bool { @comments().any(comment => pin_comments.has(comment)) }

pub fn model_file(text: Str) -> ModelFile {
  var file = ModelFile {}, above = List<Text>()
  for line in text.lines() {
    if line.trim().starts_with("#") {
      above.push(line)
      continue
    }

    hash = line.find_or_end('#')
    if line[..hash].words().list() is ["unset", key] {
      file.settings[key] = ModelLine { text: line, value: none, above, beside: line[hash..].trim() }
    } else if line.cut('=') is (key, some(rest)) {
      end = rest.find_bytes("# <")
        else rest.find_bytes("# @")
        else rest.find_bytes("#@")
        else rest.size
      file.settings[key.trim()] = ModelLine {
        text: line,
        value: rest[..end].trim(),
        above,
        beside: rest[end..].trim(),
      }
    } else {
      file.loose += above
    }

    above = []
  }

  file.loose += above
  file
}

// For each key, the lines in and above a zone, nearest first. `zone` is a name such as us/nyc/jfk.
fn model_lines(files: Files, zone: Str) -> Map<Text, List<ModelLine>> {
  var lines = Map<Text, List<ModelLine>>(), folder = ""
  for name in zone.split('/') {
    for key, line in model_file(files.get("{folder}{name}.conf") else "").settings {
      lines.get_or_insert(key, []).insert(0, line)
    }

    folder += "{name}/"
  }

  lines
}

pub fn model_settings(files: Files, zone: Str) -> Map<Text, Text> {
  var settings = Map<Text, Text>()
  for key, lines in model_lines(files, zone) {
    if lines[0].value is some(value) { settings[key] = value }
  }

  settings
}

fn ModelLine.says_all_of(self, other: ModelLine) -> Bool {
  @value == other.value and Set.of(@comments()).has_all(Set.of(other.comments()))
}

fn any_file_of(files: Files, zone: Str, is_wanted: fn(Str) -> Bool) -> Bool {
  files.any((name, text) => "{zone}/".starts_with(name.replace(".conf", "/")) and is_wanted(text))
}

fn ModelLine.is_quoted_in(self, text: Str) -> Bool {
  text.contains(@text.trim()) and @above.all(comment => text.contains(comment))
}

// After a whole run, an unset line's comments have followed the zone, or are in a note of their
// own.
pub fn expect_unsets_explained(before: Files, after: Files, zone: Str) {
  now = model_lines(after, zone)
  for key, lines in model_lines(before, zone) {
    for line in lines {
      if line.is_pinned() or line.value is not none { break }
      if now.get(key) is some(heirs) {
        expect heirs.any(heir => heir.says_all_of(line))
      } else if not line.comments().is_empty() {
        note = line.above + ["# Removed, as no zone needed it: {line.text.trim_start()}"]
        expect any_file_of(after, zone, text => {
          model_file(text).loose.join("\n").contains(note.join("\n"))
        })
      }
    }
  }
}

// Rules 1 and 4 of NOTES.md, as one zone sees them. These hold at every moment of a run.
pub fn expect_zone_kept(before: Files, after: Files, zone: Str) {
  (was, now) = (model_lines(before, zone), model_lines(after, zone))
  for key, lines in now { expect was.has(key) or lines[0].value is none }

  for key, lines in was {
    heirs = now.get(key) else []
    expect heirs.first()?.value == lines[0].value

    // A pin's comments stay with it.
    expect lines[0].is_pinned() or heirs.is_empty() or heirs[0].says_all_of(lines[0])

    // What was said about a value still applies to a zone that had copied it.
    for line in lines {
      if line.is_pinned() or line.value != lines[0].value { break }
      if heirs.any(heir => heir.says_all_of(line)) { continue }

      // Only an unset line may go with nothing to take over from it.
      expect line.value is none
      expect line.comments().is_empty() or any_file_of(after, zone, text => line.is_quoted_in(text))
    }
  }
}

// The pinned lines as they're written, by file and key.
pub fn pinned_lines(files: Files) -> Map<(Text, Text), Text> {
  var found = Map<(Text, Text), Text>()
  for name, text in files {
    for key, line in model_file(text).settings {
      if line.is_pinned() { found[(name, key)] = line.text }
    }
  }

  found
}

// The lines that state `key`, by file, in the files whose names start with `prefix`.
pub fn lines_of(files: Files, key: Str, prefix: Str = "") -> Map<Text, ModelLine> {
  var found = Map<Text, ModelLine>()
  for name, text in files {
    if name.starts_with(prefix) and model_file(text).settings.get(key) is some(line) {
      found[name] = line
    }
  }

  found
}

pub fn unset_keys(text: Str) -> List<Text> {
  settings = model_file(text).settings
  settings.keys().filter(key => settings[key].value is none)
}
