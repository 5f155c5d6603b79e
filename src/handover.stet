// Turns a setting's new layout into edits, in which each line has the comments that it inherits.
import ./document { Setting }
import ./edits { Edits, bare_unset, line_for, with_comments_of }
import ./layout { Layout, Line }
import ./outline { Outline }
import ./tree { PlaceId }

// The lines that state one setting in one country.
pub type Lines = Map<PlaceId, Setting>

// The places whose lines give a zone its value, before and after.
data Suppliers {
  was: List<PlaceId> = [],  // the nearest line, after any deleted ones that it's a copy of
  old_line: Line? = none,
  now: PlaceId? = none,
}

// Which lines take over from which. Comments follow the zones: an old line's are given to each
// line that now supplies one of its zones.
pub type Handover {
  pub readonly kept: Set<PlaceId> = Set(),  // the old lines that stay
  used: Set<PlaceId> = Set(),  // the old lines that supplied a zone
  stranded: Set<PlaceId> = Set(),  // the old unset lines of a zone that now has no line
  pub readonly sources: Map<PlaceId, Set<PlaceId>> = Map(),  // each line's zones' old suppliers
}

pub fn Handover.new(country: Outline, was: Layout, now: Layout) -> Handover {
  var handover = Handover {}
  handover.follow(country, was, now, Suppliers {})
  handover
}

fn Handover.follow(edit self, part: Outline, was: Layout, now: Layout, above: Suppliers) {
  id = part.id
  var suppliers = copy above
  if was.line is not none {
    suppliers.was.retain(source => was.line == above.old_line and not @kept.has(source))
    suppliers.was.push(id)
    suppliers.old_line = was.line
  }

  if now.line is not none { suppliers.now = id }
  if was.line is not none and now.line == was.line { @kept.add(id) }

  for i, child in part.children { @follow(child, was.children[i], now.children[i], suppliers) }

  if part.children.is_empty() {
    @used.extend(suppliers.was)
    match suppliers.now {
      some(heir) => @sources.get_or_insert(heir, Set()).extend(suppliers.was)
      none => @stranded.extend(suppliers.was)
    }
  }
}

pub fn Handover.add_edits(self, key: Str, lines: Lines, edit edits: List<Edits>) {
  from key, lines

  for id, sources in @sources {
    if sources.is_empty() {
      edits[id].stated[key] = bare_unset(key)
      continue
    }

    heir = if @kept.has(id) { lines[id] } else { without_comments(lines[sources.keys()[0]]) }

    // A pinned line's comments aren't copied, since they'd pin the copy.
    donors = sources.filter(source => source != id and not lines[source].is_pinned)
    setting = with_comments_of(heir, donors.map(source => copy lines[source]))
    if not @kept.has(id) or setting != heir { edits[id].stated[key] = line_for(setting) }
  }

  for id, setting in lines {
    if @kept.has(id) { continue }
    if not @sources.has(id) { edits[id].removed.add(setting.key) }
    if not @used.has(id) or @stranded.has(id) { edits[id].unused.add(setting.key) }
  }
}

fn without_comments(setting: Setting) -> Setting {
  Setting { key: setting.key, value: setting.value, statement: setting.statement.trim_start() }
}
