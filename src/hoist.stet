// Rearranges every setting in a tree, and works out the edits that each file needs.
import system
import ./document { Setting }
import ./edits { Edits, with_comments_of }
import ./layout { Layout, Line, Value }
import ./outline { Outline, outline }
import ./rearrange { rearranged, shorter_with_unsets }
import ./tree { BadFile, PlaceId, Tree, max_comment_copies, max_comment_lines }

// How many lines state a setting, in the whole tree.
pub data Tally { before: Int = 0, after: Int = 0 }

// `edits` has an item for each place, and `tallies` has one for each key.
pub data Hoisting {
  edits: List<Edits>,
  tallies: Map<Text, Tally> = Map(),
  missed_lines: Int = 0,                        // how many more lines new unset lines would save
  overcopied: Map<PlaceId, Set<Text>> = Map(),  // the keys whose comments would multiply
}

// The lines that state one setting in one country.
type Lines = Map<PlaceId, Setting>

// `may_unset` allows new unset lines.
pub fn hoist(tree: Tree, may_unset: Bool = false) -> Hoisting {
  var hoisting = Hoisting { edits: List.filled(tree.places.size, Edits {}) }
  for country in tree.countries {
    var by_key = Map<Str, Lines>()
    collect_lines(tree, country, edit by_key)
    for key, lines in by_key {
      hoisting.add_setting(key, outline(tree, country, lines), lines, may_unset)
    }
  }

  first = hoisting.overcopied.keys().min_by(id => system.raw_name_bytes(tree.places[id].file))
  if first is some(id) {
    place = tree.places[id]
    line_number = place.document.first_line_of(hoisting.overcopied[id])
      else panic("these keys came from this file")
    fail BadFile.too_many_comments(place.file, line_number)
  }

  hoisting
}

fn collect_lines(tree: Tree, id: PlaceId, edit by_key: Map<Str, Lines>) {
  from tree

  for item in tree.places[id].document.items {
    if item is :setting(setting) { by_key.get_or_insert(setting.key, Map())[id] = copy setting }
  }

  for child in tree.places[id].children { collect_lines(tree, child, edit by_key) }
}

fn Hoisting.add_setting(edit self, key: Str, country: Outline, lines: Lines, may_unset: Bool) {
  from key, lines

  var values = Map<Str, Value>()
  was = layout_of(country, lines, edit values)
  now = rearranged(was, may_unset)
  if now != was {
    var handover = Handover {}
    handover.follow(country, was, now, Suppliers {})

    // This comes before any comment is copied, since the copies may not fit in memory.
    for id in handover.overcopied(lines) { @overcopied.get_or_insert(id, Set()).add(key) }
    if @overcopied.is_empty() { handover.add_edits(key, lines, edit @edits) }
  }

  line_count = now.line_count()
  if not may_unset and shorter_with_unsets(was, now) is some(shorter) {
    @missed_lines += line_count - shorter.line_count()
  }

  edit tally = @tallies.get_or_insert(key, Tally {})
  tally.before += lines.size
  tally.after += line_count
}

fn layout_of(part: Outline, lines: Lines, edit values: Map<Str, Value>) -> Layout {
  from lines

  var place = Layout { line: none }
  if lines.get(part.id) is some(setting) {
    var value: Value? = none
    if setting.value is some(text) { value = values.get_or_insert(text, values.size) }
    place.line = Line { value, is_pinned: setting.is_pinned }
  }

  for child in part.children { place.children.push(layout_of(child, lines, edit values)) }

  place
}

// The places whose lines give a zone its value, before and after.
data Suppliers {
  was: List<PlaceId> = [],  // the nearest line, after any deleted ones that it's a copy of
  old_line: Line? = none,
  now: PlaceId? = none,
}

// Which lines take over from which. Comments follow the zones: an old line's are given to each
// line that now supplies one of its zones.
type Handover {
  kept: Set<PlaceId> = Set(),
  used: Set<PlaceId> = Set(),  // the old lines that supplied a zone
  stranded: Set<PlaceId> = Set(),  // the old unset lines of a zone that now has no line
  sources: Map<PlaceId, Set<PlaceId>> = Map(),  // for each line, its zones' old suppliers
}

fn Handover.follow(edit self, part: Outline, was: Layout, now: Layout, above: Suppliers) {
  id = part.id
  var suppliers = copy above
  if was.line is not none {
    suppliers.was.retain(source => was.line == above.old_line and not @kept.has(source))
    suppliers.was.push(id)
    suppliers.old_line = was.line
  }

  if now.line is not none { suppliers.now = id }
  if was.line is not none and now.line == was.line { @kept.add(id) }

  for i, child in part.children { @follow(child, was.children[i], now.children[i], suppliers) }

  if part.children.is_empty() {
    @used.extend(suppliers.was)
    match suppliers.now {
      some(heir) => @sources.get_or_insert(heir, Set()).extend(suppliers.was)
      none => @stranded.extend(suppliers.was)
    }
  }
}

// The old lines that have too many comments for the number of lines that would gain them.
fn Handover.overcopied(self, lines: Lines) -> List<PlaceId> {
  var heirs = Map<PlaceId, List<PlaceId>>()
  for id, setting in lines {
    if setting.comments.size > max_comment_lines and not setting.is_pinned { heirs[id] = [] }
  }

  for heir, sources in @sources {
    for source in sources {
      if source != heir and edit heirs.get(source) is some(found) { found.push(heir) }
    }
  }

  heirs.keys().filter(source => @too_many_gain(lines[source], heirs[source], lines))
}

// A line that stays gains nothing if it has the comments already.
fn Handover.too_many_gain(self, source: Setting, heirs: [PlaceId], lines: Lines) -> Bool {
  if heirs.size <= max_comment_copies { return false }

  donors = [source]
  var copies = 0
  for id in heirs {
    if not @kept.has(id) or with_comments_of(lines[id], donors) != lines[id] { copies += 1 }
    if copies > max_comment_copies { return true }
  }

  false
}

fn Handover.add_edits(self, key: Str, lines: Lines, edit edits: List<Edits>) {
  from key, lines

  for id, sources in @sources {
    if sources.is_empty() {
      edits[id].bare_unsets.add(key)
      continue
    }

    heir = if @kept.has(id) { lines[id] } else { without_comments(lines[sources.keys()[0]]) }

    // A pinned line's comments aren't copied, since they'd pin the copy.
    donors = sources.filter(source => source != id and not lines[source].is_pinned)
    setting = with_comments_of(heir, donors.map(source => copy lines[source]))
    if not @kept.has(id) or setting != heir { edits[id].stated[setting.key] = setting }
  }

  for id, setting in lines {
    if @kept.has(id) { continue }
    if not @sources.has(id) { edits[id].removed.add(setting.key) }
    if not @used.has(id) or @stranded.has(id) { edits[id].unused.add(setting.key) }
  }
}

fn without_comments(setting: Setting) -> Setting {
  Setting { key: setting.key, value: setting.value, statement: setting.statement.trim_start() }
}
