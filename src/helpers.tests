import ./tree { Files }

pub fn files_of(pairs: [(Str, Str)]) -> Files {
  var files: Files = Map()
  for (name, text) in pairs { files[name] = text }
  files
}
