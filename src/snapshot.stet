// What the text of a tree's files says at one moment, as the audit reads it.
import ./document
import ./skim { skim }

// What one file states. Each part is by key, and `comments` has the lines that look commented.
data Stated {
  values: Map<Str, Str> = Map(),
  comments: Map<Str, Set<Str>> = Map(),
  pinned: Set<Str> = Set(),
}

// A place has a name such as us/nyc.
pub type Snapshot { places: Map<Str, Stated> }

pub fn Snapshot.new() -> Snapshot { Snapshot { places: Map() } }

pub fn Snapshot.put(edit self, place: Str, text: Str) {
  from place, text

  var stated = Stated {}
  for item in document.parse(text).items {
    if item is :setting(setting) { stated.values[setting.key] = setting.value }
  }

  // The parser only says where a value ends. All that follows it is a comment.
  for entry in skim(text).entries {
    if not entry.looks_commented() { continue }

    var comments = Set<Str>()
    for comment in entry.above { comments.add(comment.trim()) }

    beside = entry.after_equals().trim_prefix(stated.values[entry.key]).trim()
    if not beside.is_empty() { comments.add(beside) }
    stated.comments[entry.key] = comments
    if entry.looks_pinned() { stated.pinned.add(entry.key) }
  }

  @places[place] = stated
}

// A place with nothing below it.
pub data Zone { name: Str, commented_lines: List<(Str, Str)> }

pub fn Snapshot.zones(self) -> List<Zone> {
  var parents = Set<Str>()
  for name, _ in @places { parents.extend(lineage(name).filter(above => above != name)) }
  @places.keys()
    .filter(name => not parents.has(name))
    .map(name => Zone { name, commented_lines: @commented_lines(name) })
}

pub fn Snapshot.settings(self, zone: Str) -> Map<Str, Str> {
  var settings = Map<Str, Str>()
  for name in lineage(zone) {
    own = @places.get(name) else continue
    settings.reserve(own.values.size)
    for key, value in own.values { settings[key] = value }
  }

  settings
}

// The place whose line gives a zone its value.
pub fn Snapshot.supplier(self, zone: Str, key: Str) -> Str? {
  from zone

  var place = zone
  while @places.get(place)?.values.has(key) != true { place = place[..try place.find_last('/')] }
  place
}

// The place and the key of each line whose comments have to follow this zone. The zone has its
// value from that line or from a copy of it further down, and neither is pinned.
fn Snapshot.commented_lines(self, zone: Str) -> List<(Str, Str)> {
  var lines = List<(Str, Str)>()
  for place in lineage(zone) {
    own = @places.get(place) else continue
    lines.retain(((source, key)) => {
      value = own.values.get(key) else return true
      @value(source, key) == value and not own.pinned.has(key)
    })

    for key, _ in own.comments {
      if not own.pinned.has(key) { lines.push((place, key)) }
    }
  }

  lines
}

pub fn Snapshot.value(self, place: Str, key: Str) -> Str? {
  (try @places.get(place)).values.get(key)
}

pub fn Snapshot.comments(self, place: Str, key: Str) -> read Set<Str>? {
  (try @places.get(place)).comments.get(key)
}

// For us/nyc/jfk, this is us, us/nyc and us/nyc/jfk.
pub fn lineage(name: Str) -> List<Str> {
  var names: List<Str> = if name.find_last('/') is some(slash) {
    lineage(name[..slash])
  } else {
    []
  }

  names.push(name)
  names
}
