// The last check before anything is saved. It reads back the very text that would be written,
// and so covers the code between the proved rearrangement and the disk.
import ./hoist { Tally }
import ./plan { Wave, Write }
import ./skim { Entry, is_comment, skim, unset_keys }
import ./snapshot { Lineage, Snapshot, Stated }
import ./tree { Files, extension }

// Only `audit` can make one of these.
pub type Audited {
  pub readonly waves: List<Wave>,
  pub readonly changed: Files,  // what the written files hold after the last wave
  pub readonly tallies: Map<Text, Tally>,
  pub readonly new_unsets: List<NewUnset>,
}

// An unset line in a file that had none for that key.
pub data NewUnset { file: Text, key: Text }

// Each of these means that this program has a bug.
pub type Harm =
  | zone_changed(Text)
  | pin_changed(Text)
  | comment_lost(Text)
  | unset_added(Text)
  | unreadable(Text)
  | mixed_levels(Text)
  | no_saving(country: Text, key: Text)
  | miscounted

// `tallies` is what the rearrangement says that it saved. `may_unset` allows new unset lines.
pub fn audit(
  files: Files,
  take waves: List<Wave>,
  take tallies: Map<Text, Tally>,
  may_unset: Bool = false,
) -> Audited {
  // What's handed on to be saved is what passed the checks.
  claim if succeeds {
    result.waves == old waves
      and check_waves(files, result.waves) returned _
      and check_savings(files, result.changed) returned _
  }

  claim if succeeds {
    last count_lines returned counted and counted == result.tallies
  }

  claim if succeeds and not may_unset { check_no_new_unsets(files, result.waves) returned _ }

  check_waves(files, waves)
  if not may_unset { check_no_new_unsets(files, waves) }

  var changed: Files = Map()
  for wave in waves { plan.apply(wave, edit changed) }

  check_savings(files, changed)
  if count_lines(files, changed) != tallies { fail Harm.miscounted }

  new_unsets = list_new_unsets(files, changed)
  Audited { waves, changed, tallies, new_unsets }
}

fn check_no_new_unsets(files: Files, waves: [Wave]) {
  for wave in waves {
    for write in wave {
      if not newly_unset_keys(files, write.file, write.text).is_empty() {
        fail Harm.unset_added(write.file)
      }
    }
  }
}

fn list_new_unsets(files: Files, changed: Files) -> List<NewUnset> {
  var found = List<NewUnset>()
  for file, text in changed {
    for key in newly_unset_keys(files, file, text) { found.push(NewUnset { file, key }) }
  }

  found
}

fn newly_unset_keys(files: Files, file: Str, text: Str) -> Set<Str> {
  unset_keys(text).difference(unset_keys(files.get(file) else ""))
}

// If any of a setting's lines or comments differ, its country has to be left with fewer lines.
fn check_savings(files: Files, changed: Files) {
  // By country and key, this counts the lines that differ. One that was edited counts on both
  // sides.
  var differing = Map<(Str, Str), Tally>()
  for file, text in changed {
    country = file.trim_suffix(extension).cut('/').0
    var was = Map.of(skim(files.get(file) else "").entries, entry => (entry.key, copy entry))
    for entry in skim(text).entries {
      original = was.swap_remove(entry.key)
      if original == entry { continue }

      edit lines = differing.get_or_insert((country, entry.key), Tally {})
      if original is not none { lines.before += 1 }
      lines.after += 1
    }

    for deleted_key, _ in was {
      differing.get_or_insert((country, deleted_key), Tally {}).before += 1
    }
  }

  for (country, key), lines in differing {
    if lines.after >= lines.before { fail Harm.no_saving(country, key) }
  }
}

fn count_lines(files: Files, changed: Files) -> Map<Text, Tally> {
  var tallies = Map<Text, Tally>()
  for file, text in files {
    is_kept = not changed.has(file)
    for entry in skim(text).entries {
      edit tally = tallies.get_or_insert(entry.key, Tally {})
      tally.before += 1
      if is_kept { tally.after += 1 }
    }
  }

  for _, text in changed {
    for entry in skim(text).entries { tallies.get_or_insert(entry.key, Tally {}).after += 1 }
  }

  tallies
}

// The zones at or below each place.
type ZonesByPlace = Map<Str, List<Str>>

// By the place and key of an old unset line, the zones that its comments didn't follow. Those have
// to end up with no line for the key, and the comments have to stay in their file.
type Stranded = Map<(Text, Text), List<Text>>

// An old line whose comments were found on a new one. A parent's line may have a comment from each
// of its zones, so the two are compared only once in a wave.
data HandedOn { key: Text, old_place: Text, new_place: Text }

fn HandedOn.new(key: Str, source: Stated, heir: Stated) -> HandedOn {
  HandedOn { key, old_place: source.place, new_place: heir.place }
}

// Checks that the waves lose no setting, pin or comment.
fn check_waves(files: Files, waves: [Wave]) {
  var before = Snapshot.new()
  for file, text in files { _ = read_into(edit before, file, text) }

  zones_by_place = before.zones_by_place()
  var now = copy before, stranded: Stranded = Map()

  // This has to hold wherever saving stops, so it's checked after each write.
  for wave in waves {
    check_zones_through(wave, zones_by_place, before, edit now, edit stranded)
  }

  // This only has to hold in the end, since a zone's last line may go in the last wave.
  check_stranded_zones(stranded, now)

  // This has to hold wherever saving stops too, but needs all of `stranded` first.
  for wave in waves {
    for write in wave {
      check_what_stays(write, files, before, zones_by_place, stranded)
    }
  }
}

// Makes each of a wave's writes in `now`, and checks the zones that it may have harmed.
fn check_zones_through(
  wave: [Write],
  zones_by_place: ZonesByPlace,
  before: Snapshot,
  edit now: Snapshot,
  edit stranded: Stranded,
) {
  from wave

  var handed_on = Set<HandedOn>()
  for write in wave {
    // At one level, a zone depends on just one file, so the order within a wave can't matter.
    if write.file.count("/") != wave[0].file.count("/") { fail Harm.mixed_levels(write.file) }

    place = write.file.trim_suffix(extension)
    zones = zones_by_place.get(place) else fail Harm.zone_changed(place)
    changed_keys = read_into(edit now, write.file, write.text)

    // For any other zone or key, all is as it was when it was last checked.
    for_each_zone(zones, changed_keys, before, now, (zone, keys) => {
      (old_files, new_files) = (before.lineage(zone), now.lineage(zone))
      for key in keys {
        check_value_kept(zone, key, old_files, new_files)
        check_comments_followed(zone, key, old_files, new_files, edit handed_on, edit stranded)
      }
    })
  }
}

// The audit's main check.
fn check_value_kept(zone: Str, key: Str, before: Lineage, now: Lineage) {
  if now.value(key) != before.value(key) { fail Harm.zone_changed(zone) }
}

// The line that now gives the zone its value has the comments of the line that used to. Those of a
// line that the zone had a copy of are on some line with that value, in the zone or above it.
fn check_comments_followed(
  zone: Str,
  key: Str,
  before: Lineage,
  now: Lineage,
  edit handed_on: Set<HandedOn>,
  edit stranded: Stranded,
) {
  if not before.has_comments_on(key) { return }

  for distance, source in before.sources(key) {
    wanted = source.comments.get(key) else continue
    var heirs = now.stating(key)
    if distance == 0 { heirs.truncate(1) }
    is_shared = source.place != zone
    if is_shared and heirs.any(heir => handed_on.has(HandedOn(key, source, heir))) { continue }

    value = source.values[key]
    heir = heirs.first_where(file => {
      file.values[key] == value and file.comments.get(key)?.has_all(wanted) == true
    }) else {
      may_stay = value is none and (distance > 0 or heirs.is_empty())
      if not may_stay { fail Harm.comment_lost(source.place + extension) }
      stranded.get_or_insert((source.place, key), []).push(zone)
      continue
    }

    if is_shared { handed_on.add(HandedOn(key, source, heir)) }
  }
}

// A zone may only do without an unset line's comments if it ends up with no line for the key.
fn check_stranded_zones(stranded: Stranded, after: Snapshot) {
  for (place, key), zones in stranded {
    if zones.any(zone => not after.lineage(zone).stating(key).is_empty()) {
      fail Harm.comment_lost(place + extension)
    }
  }
}

// Visits each zone with `keys`, but may leave out a key for which it has the very same lines as the
// zone before it. Otherwise a parent with many rare keys would cost a check of each in every zone.
fn for_each_zone<E>(
  zones: [Str],
  keys: [Text],
  before: Snapshot,
  now: Snapshot,
  visit: fn(Str, [Text]) fails E,
) {
  if keys.is_empty() { return }
  visit(zones[0], keys)
  if zones.size == 1 { return }

  wanted = Set.of(keys)
  for at in 1..zones.size {
    (previous, zone) = (zones[at - 1], zones[at])
    unshared = before.unshared(zone, previous) + now.unshared(zone, previous)
    if keys.size <= unshared.sum(file => file.values.size) {
      visit(zone, keys)
    } else {
      stated = unshared.flat_map(file => file.values.keys())
      visit(zone, stated.filter(key => wanted.has(key)).map(key => "{key}"))
    }
  }
}

// The keys of a place's commented lines that any of its zones uses.
fn used_comments(before: Snapshot, place: Str, zones: [Str]) -> Set<Text> {
  var used = Set<Text>()
  for_each_zone(zones, before.commented_keys(place), before, before, (zone, keys) => {
    files = before.lineage(zone)
    for key in keys {
      if not used.has(key) and files.sources(key).any(source => source.place == place) {
        used.add(key)
      }
    }
  })

  used
}

fn read_into(edit places: Snapshot, file: Str, text: Str) -> List<Text> {
  from file, text

  places.put(file.trim_suffix(extension), text) catch _ { fail Harm.unreadable(file) }
}

// A file keeps its pinned lines, and all of its comments but those that travel with a key.
fn check_what_stays(
  write: Write,
  files: Files,
  before: Snapshot,
  zones_by_place: ZonesByPlace,
  stranded: Stranded,
) {
  (was, now) = (skim(files.get(write.file) else ""), skim(write.text))
  if pinned_lines(now.entries) != pinned_lines(was.entries) { fail Harm.pin_changed(write.file) }

  place = write.file.trim_suffix(extension)
  used = used_comments(before, place, zones_by_place[place])
  var staying = List<Str>()
  for entry in was.entries {
    if not entry.looks_commented() { continue }

    is_traveling = used.has(entry.key) and not stranded.has((place, entry.key))
    if is_traveling { continue }
    staying.extend(entry.above)
    staying.push(entry.line)
  }

  if not has_in_order(now.loose, was.loose) or not has_in_order(write.text.lines(), staying) {
    fail Harm.comment_lost(write.file)
  }
}

fn pinned_lines(entries: [Entry]) -> List<Str> {
  entries.filter(entry => entry.looks_pinned()).map(entry => entry.line)
}

// A wanted setting may be just part of a line, since it can gain a comment or be quoted in a note.
fn has_in_order(lines: [Str], wanted: [Str]) -> Bool {
  var found = 0
  for line in lines {
    next = wanted.get(found) else break
    if line == next or (not is_comment(next) and line.contains(next.trim())) { found += 1 }
  }

  found == wanted.size
}
