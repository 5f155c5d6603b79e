// What the text of a tree's files says at one moment, as the audit reads it.
import ./document
import ./skim { skim }

// What one file states. Each part is by key, and `comments` has the lines that look commented.
pub data Stated {
  place: Str,
  values: Map<Str, Str?> = Map(),  // none for an unset line
  comments: Map<Str, Set<Str>> = Map(),
  pinned: Set<Str> = Set(),
}

// A place has a name such as us/nyc.
pub type Snapshot { places: Map<Str, Stated> }

pub fn Snapshot.new() -> Snapshot { Snapshot { places: Map() } }

// Returns the keys whose value or comments this changes.
pub fn Snapshot.put(edit self, place: Str, text: Str) -> List<Text> {
  from place, text

  var stated = Stated { place }
  for item in document.parse(text).items {
    if item is :setting(setting) { stated.values[setting.key] = setting.value }
  }

  // The parser only says where a value ends. All that follows it is a comment.
  for entry in skim(text).entries {
    if not entry.looks_commented() { continue }

    var comments = Set<Str>()
    for comment in entry.above { comments.add(comment.trim()) }

    beside = entry.after_key().trim_prefix(stated.values[entry.key] else "").trim()
    if not beside.is_empty() { comments.add(beside) }
    stated.comments[entry.key] = comments
    if entry.looks_pinned() { stated.pinned.add(entry.key) }
  }

  changed = differing_keys(@places.get_or_insert(place, Stated { place }), stated)
  @places[place] = stated
  changed
}

fn differing_keys(was: Stated, now: Stated) -> List<Text> {
  var keys = List<Text>()
  for key, value in was.values {
    is_kept = now.values.get(key) is some(kept) and kept == value
    if not is_kept or now.comments.get(key) != was.comments.get(key) { keys.push(key) }
  }

  for key, _ in now.values {
    if not was.values.has(key) { keys.push(key) }
  }

  keys
}

pub fn Snapshot.commented_keys(self, place: Str) -> List<Text> {
  stated = @places.get(place) else return []
  stated.comments.map((key, _) => "{key}")
}

// For each place, the zones at or below it, in order. A zone is a place with nothing below it.
pub fn Snapshot.zones_by_place(self) -> Map<Str, List<Str>> {
  var parents = Set<Str>(), zones = Map<Str, List<Str>>()
  for name, _ in @places { parents.extend(names_upward(name)[1..]) }

  for name in @places.keys().sorted() {
    if parents.has(name) { continue }
    for place in names_upward(name) { zones.get_or_insert(place, []).push(name) }
  }

  zones
}

// For us/nyc/jfk, this is us/nyc/jfk, us/nyc and us.
fn names_upward(name: Str) -> List<Str> {
  var names: List<Str> = [name], place = name
  while place.find_last('/') is some(slash) {
    place = place[..slash]
    names.push(place)
  }

  names
}

// The files of a zone and of the places above it, nearest first.
pub type Lineage { files: List<read Stated> }

pub fn Snapshot.lineage(self, zone: Str) -> Lineage {
  var files = List<read Stated>()
  for place in names_upward(zone) {
    if @places.get(place) is some(stated) { files.push(stated) }
  }

  Lineage { files }
}

// The files that are in or above just one of two zones.
pub fn Snapshot.unshared(self, zone: Str, other: Str) -> List<read Stated> {
  (ours, theirs) = (names_upward(zone), names_upward(other))
  var files = List<read Stated>()
  for place in ours + theirs {
    if ours.has(place) and theirs.has(place) { continue }
    if @places.get(place) is some(stated) { files.push(stated) }
  }

  files
}

pub fn Lineage.value(self, key: Str) -> Str? {
  for file in @files {
    if file.values.get(key) is some(value) { return value }
  }

  none
}

pub fn Lineage.has_comments_on(self, key: Str) -> Bool {
  @files.any(file => file.comments.has(key))
}

// The files that state the key. The first gives the zone its value.
pub fn Lineage.stating(self, key: Str) -> List<read Stated> {
  @files.filter(file => file.values.has(key))
}

// The files whose comments on the key have to follow the zone: the one that gives it its value, and
// those that that line is a copy of, up to the first pin.
pub fn Lineage.sources(self, key: Str) -> List<read Stated> {
  var sources = @stating(key)
  end = sources.find_where(
    file => file.pinned.has(key) or file.values[key] != sources[0].values[key]
  )
  sources.truncate(end else sources.size)
  sources
}
