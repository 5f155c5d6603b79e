// The last check before anything is saved. It reads back the very text that would be written,
// and so covers the code between the proved rearrangement and the disk.
import ./document
import ./plan { Wave }
import ./skim { skim }
import ./tree { Files, extension }

// Only `audit` can make one of these.
pub type Audited { pub readonly waves: List<Wave> }

// Each of these means that this program has a bug.
pub type Harm = zone_changed(Text) | pin_changed(Text) | unreadable(Text) | mixed_levels(Text)

// What each place states, by a name such as us/nyc, and then by key.
type Stated = Map<Str, Map<Str, Str>>

pub fn audit(files: Files, take waves: List<Wave>) -> Audited {
  var before: Stated = Map()
  for file, text in files { before[file.trim_suffix(extension)] = values(file, text) }

  zones = zones_of(before.keys())
  var now = copy before
  for wave in waves {
    for write in wave {
      // At one level, a zone depends on just one file. So partway through a wave, it has its
      // settings from before the wave or from after it, and both are checked.
      if write.file.count("/") != wave[0].file.count("/") { fail Harm.mixed_levels(write.file) }

      original: Str = files.get(write.file) else ""
      if pinned_lines(write.text) != pinned_lines(original) { fail Harm.pin_changed(write.file) }

      now[write.file.trim_suffix(extension)] = values(write.file, write.text)
    }

    for zone in zones {
      if effective(now, zone) != effective(before, zone) { fail Harm.zone_changed(zone) }
    }
  }

  Audited { waves }
}

// For us/nyc/jfk, this is us, us/nyc and us/nyc/jfk.
fn lineage(name: Str) -> List<Str> {
  var names: List<Str> = if name.find_last('/') is some(slash) {
    lineage(name[..slash])
  } else {
    []
  }

  names.push(name)
  names
}

fn zones_of(names: [Str]) -> List<Text> {
  var parents = Set<Str>()
  for name in names { parents.extend(lineage(name).filter(above => above != name)) }

  var zones = List<Text>()
  for name in names {
    if not parents.has(name) { zones.push(name) }
  }

  zones
}

fn effective(stated: Stated, zone: Str) -> Map<Str, Str> {
  var settings = Map<Str, Str>()
  for name in lineage(zone) {
    own = stated.get(name) else continue
    for key, value in own { settings[key] = value }
  }

  settings
}

fn values(file: Str, text: Str) -> Map<Str, Str> {
  parsed = document.parse(text) catch _ { fail Harm.unreadable(file) }
  var found = Map<Str, Str>()
  for item in parsed.items {
    if item is :setting(setting) { found[setting.key] = setting.value }
  }

  found
}

fn pinned_lines(text: Str) -> List<Str> {
  skim(text).entries.filter(entry => entry.looks_pinned()).map(entry => entry.line)
}
