// The last check before anything is saved. It reads back the very text that would be written,
// and so covers the code between the proved rearrangement and the disk.
import ./document
import ./hoist { Tally }
import ./plan { Wave }
import ./skim { Entry, skim }
import ./tree { Files, extension }

// Only `audit` can make one of these.
pub type Audited {
  pub readonly waves: List<Wave>,
  pub readonly changed: Files,  // what the written files hold after the last wave
  pub readonly tallies: Map<Text, Tally>,
}

// Each of these means that this program has a bug.
pub type Harm =
  | zone_changed(Text)
  | pin_changed(Text)
  | unreadable(Text)
  | mixed_levels(Text)
  | no_saving(country: Text, key: Text)
  | miscounted

// What each place states, by a name such as us/nyc, and then by key.
type Stated = Map<Str, Map<Str, Str>>

// `tallies` is what the rearrangement says that it saved.
pub fn audit(files: Files, take waves: List<Wave>, take tallies: Map<Text, Tally>) -> Audited {
  check_waves(files, waves)

  var changed: Files = Map()
  for wave in waves { plan.apply(wave, edit changed) }

  check_savings(files, changed)
  if count_lines(files, changed) != tallies { fail Harm.miscounted }

  Audited { waves, changed, tallies }
}

// If any of a setting's lines or comments differ, its country has to be left with fewer lines.
fn check_savings(files: Files, changed: Files) {
  var saved = Map<(Str, Str), Int>()
  for file, text in changed {
    country = file.trim_suffix(extension).cut('/').0
    var was = Map.of(skim(files.get(file) else "").entries, entry => (entry.key, copy entry))
    for entry in skim(text).entries {
      match was.swap_remove(entry.key) {
        none => saved.get_or_insert((country, entry.key), 0) -= 1
        some(original) => if original != entry { _ = saved.get_or_insert((country, entry.key), 0) }
      }
    }

    for key, _ in was { saved.increment((country, key)) }
  }

  for (country, key), lines in saved {
    if lines <= 0 { fail Harm.no_saving(country, key) }
  }
}

fn count_lines(files: Files, changed: Files) -> Map<Text, Tally> {
  var tallies = Map<Text, Tally>()
  for file, text in files {
    is_kept = not changed.has(file)
    for entry in skim(text).entries {
      edit tally = tallies.get_or_insert(entry.key, Tally {})
      tally.before += 1
      if is_kept { tally.after += 1 }
    }
  }

  for _, text in changed {
    for entry in skim(text).entries { tallies.get_or_insert(entry.key, Tally {}).after += 1 }
  }

  tallies
}

// These rules have to hold wherever saving stops.
fn check_waves(files: Files, waves: [Wave]) {
  var before: Stated = Map()
  for file, text in files { before[file.trim_suffix(extension)] = values(file, text) }

  zones = zones_of(before.keys())
  var now = copy before
  for wave in waves {
    for write in wave {
      // At one level, a zone depends on just one file. So partway through a wave, it has its
      // settings from before the wave or from after it, and both are checked.
      if write.file.count("/") != wave[0].file.count("/") { fail Harm.mixed_levels(write.file) }

      original: Str = files.get(write.file) else ""
      if pinned_lines(write.text) != pinned_lines(original) { fail Harm.pin_changed(write.file) }

      now[write.file.trim_suffix(extension)] = values(write.file, write.text)
    }

    for zone in zones {
      if effective(now, zone) != effective(before, zone) { fail Harm.zone_changed(zone) }
    }
  }
}

// For us/nyc/jfk, this is us, us/nyc and us/nyc/jfk.
fn lineage(name: Str) -> List<Str> {
  var names: List<Str> = if name.find_last('/') is some(slash) {
    lineage(name[..slash])
  } else {
    []
  }

  names.push(name)
  names
}

fn zones_of(names: [Str]) -> List<Text> {
  var parents = Set<Str>()
  for name in names { parents.extend(lineage(name).filter(above => above != name)) }

  var zones = List<Text>()
  for name in names {
    if not parents.has(name) { zones.push(name) }
  }

  zones
}

fn effective(stated: Stated, zone: Str) -> Map<Str, Str> {
  var settings = Map<Str, Str>()
  for name in lineage(zone) {
    own = stated.get(name) else continue
    for key, value in own { settings[key] = value }
  }

  settings
}

fn values(file: Str, text: Str) -> Map<Str, Str> {
  parsed = document.parse(text) catch _ { fail Harm.unreadable(file) }
  var found = Map<Str, Str>()
  for item in parsed.items {
    if item is :setting(setting) { found[setting.key] = setting.value }
  }

  found
}

fn pinned_lines(text: Str) -> List<Str> {
  skim(text).entries.filter(entry => entry.looks_pinned()).map(entry => entry.line)
}
