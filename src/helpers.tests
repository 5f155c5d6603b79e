import ./tree { Files }

pub fn files_of(pairs: [(Str, Str)]) -> Files {
  var files: Files = Map()
  for (name, text) in pairs { files[name] = text }
  files
}

// The rest is a plain model of the files, which shares no code with the program. It needn't know
// about quotes, since the tests start a comment beside a value with `# <`, or use one of these.
pub const pin_comments: List<Text> = ["# @pin", "#@pin", "# <audit> (@PINNED)"]

pub data ModelLine { text: Text, value: Text, above: List<Text>, beside: Text }

// `loose` has the comments that belong to no setting.
pub data ModelFile { settings: Map<Text, ModelLine> = Map(), loose: List<Text> = [] }

pub fn ModelLine.comments(self) -> List<Text> {
  var found = List<Text>()
  for comment in @above { found.push(comment.trim()) }
  if @beside != "" { found.push(@beside) }
  found
}

pub fn ModelLine.is_pinned(self) -> Bool { @comments().any(comment => pin_comments.has(comment)) }

pub fn model_file(text: Str) -> ModelFile {
  var file = ModelFile {}, above = List<Text>()
  for line in text.lines() {
    if line.trim().starts_with("#") {
      above.push(line)
      continue
    }

    if line.cut('=') is (key, some(rest)) {
      end = rest.find_bytes("# <")
        else rest.find_bytes("# @")
        else rest.find_bytes("#@")
        else rest.size
      file.settings[key.trim()] = ModelLine {
        text: line,
        value: rest[..end].trim(),
        above,
        beside: rest[end..].trim(),
      }
    } else {
      file.loose += above
    }

    above = []
  }

  file.loose += above
  file
}

// The lines that give a zone its values, by key. `zone` is a name such as us/nyc/jfk.
pub fn model_lines(files: Files, zone: Str) -> Map<Text, ModelLine> {
  var lines = Map<Text, ModelLine>(), folder = ""
  for name in zone.split('/') {
    for key, line in model_file(files.get("{folder}{name}.conf") else "").settings {
      lines[key] = line
    }

    folder += "{name}/"
  }

  lines
}

pub fn model_settings(files: Files, zone: Str) -> Map<Text, Text> {
  var settings = Map<Text, Text>()
  for key, line in model_lines(files, zone) { settings[key] = line.value }
  settings
}

// Rules 1 and 4, as one zone sees them. These hold at every moment of a run.
pub fn expect_zone_kept(before: Files, after: Files, zone: Str) {
  (was, now) = (model_lines(before, zone), model_lines(after, zone))
  expect now.keys().sorted() == was.keys().sorted()
  for key, line in was {
    expect now[key].value == line.value

    // A pin's comments stay with it.
    expect line.is_pinned() or Set.of(now[key].comments()).has_all(Set.of(line.comments()))
  }
}

// The pinned lines as they're written, by file and key.
pub fn pinned_lines(files: Files) -> Map<(Text, Text), Text> {
  var found = Map<(Text, Text), Text>()
  for name, text in files {
    for key, line in model_file(text).settings {
      if line.is_pinned() { found[(name, key)] = line.text }
    }
  }

  found
}

// The lines that state `key`, by file, in the files whose names start with `prefix`.
pub fn lines_of(files: Files, key: Str, prefix: Str = "") -> Map<Text, ModelLine> {
  var found = Map<Text, ModelLine>()
  for name, text in files {
    if name.starts_with(prefix) and model_file(text).settings.get(key) is some(line) {
      found[name] = line
    }
  }

  found
}
