import ./tree { Files }

pub fn files_of(pairs: [(Str, Str)]) -> Files {
  var files: Files = Map()
  for (name, text) in pairs { files[name] = text }
  files
}

// A plain model of inheritance, which shares no code with the program. It's for files whose
// values have no `#`. `zone` is a name such as us/nyc/jfk.
pub fn model_settings(files: Files, zone: Str) -> Map<Text, Text> {
  var settings = Map<Text, Text>(), folder = ""
  for name in zone.split('/') {
    for line in (files.get("{folder}{name}.conf") else "").lines() {
      if line.cut('#').0.cut('=') is (key, some(value)) { settings[key.trim()] = value.trim() }
    }

    folder += "{name}/"
  }

  settings
}
