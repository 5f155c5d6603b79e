// Rearranges every setting in a tree, and works out the edits that each file needs.
import ./comment_limit { Overruns }
import ./edits { Edits }
import ./handover { Handover, Lines }
import ./layout { Layout, Line, Value }
import ./outline { Outline, outline }
import ./rearrange { rearranged, shorter_with_unsets }
import ./tree { PlaceId, Tree }

// How many lines state a setting, in the whole tree.
pub data Tally { before: Int = 0, after: Int = 0 }

// `edits` has an item for each place, and `tallies` has one for each key.
pub data Hoisting {
  edits: List<Edits>,
  tallies: Map<Text, Tally> = Map(),
  missed_lines: Int = 0,  // how many more lines new unset lines would save
}

// What becomes of one setting in one country.
data Outcome {
  tally: Tally,
  missed_lines: Int,
  handover: Handover?,  // none if the setting is left alone
}

// `may_unset` allows new unset lines.
pub fn hoist(tree: Tree, may_unset: Bool = false) -> Hoisting {
  var hoisting = Hoisting { edits: List.filled(tree.places.size, Edits {}) }
  var overruns = Overruns()
  for country in tree.countries {
    var by_key = Map<Str, Lines>()
    collect_lines(tree, country, edit by_key)
    for key, lines in by_key {
      outcome = lay_out(outline(tree, country, lines), lines, may_unset)
      hoisting.count(key, outcome)
      handover = outcome.handover else continue

      // This comes before any comment is copied, since the copies may not fit in memory.
      overruns.gather(key, lines, handover)
      if overruns.is_empty() { handover.add_edits(key, lines, edit hoisting.edits) }
    }
  }

  overruns.refuse_any(tree)
  hoisting
}

fn collect_lines(tree: Tree, id: PlaceId, edit by_key: Map<Str, Lines>) {
  from tree

  for item in tree.places[id].document.items {
    if item is :setting(setting) { by_key.get_or_insert(setting.key, Map())[id] = copy setting }
  }

  for child in tree.places[id].children { collect_lines(tree, child, edit by_key) }
}

fn lay_out(country: Outline, lines: Lines, may_unset: Bool) -> Outcome {
  var values = Map<Str, Value>()
  was = layout_of(country, lines, edit values)
  now = rearranged(was, may_unset)
  Outcome {
    tally: Tally { before: lines.size, after: now.line_count() },
    missed_lines: if may_unset { 0 } else { lines_that_unsets_save(was, now) },
    handover: if now == was { none } else { Handover(country, was, now) },
  }
}

// `now` is the best layout that has no new unset lines.
fn lines_that_unsets_save(was: Layout, now: Layout) -> Int {
  shorter = shorter_with_unsets(was, now) else return 0
  now.line_count() - shorter.line_count()
}

fn Hoisting.count(edit self, key: Str, outcome: Outcome) {
  edit tally = @tallies.get_or_insert(key, Tally {})
  tally.before += outcome.tally.before
  tally.after += outcome.tally.after
  @missed_lines += outcome.missed_lines
}

fn layout_of(part: Outline, lines: Lines, edit values: Map<Str, Value>) -> Layout {
  from lines

  var place = Layout { line: none }
  if lines.get(part.id) is some(setting) {
    var value: Value? = none
    if setting.value is some(text) { value = values.get_or_insert(text, values.size) }
    place.line = Line { value, is_pinned: setting.is_pinned }
  }

  for child in part.children { place.children.push(layout_of(child, lines, edit values)) }

  place
}
