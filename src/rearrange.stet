// Lays one setting out again in fewer lines. The rules are proved for whatever values
// choice.stet picks, so a mistake there could only cost lines.
import ./choice
import ./layout { Layout, Line, Value, effective, lines_in, covers_every_zone }

// Both layouts have the same places, and each zone gets the same value from both, or none.
spec fn same_zones(was: Layout, was_inherited: Value?, now: Layout, inherited: Value?) -> Bool {
  was_here: Value? = if was.line is some(line) { line.value } else { was_inherited }
  here: Value? = if now.line is some(line) { line.value } else { inherited }
  if was.children.size != now.children.size { return false }
  if was.children.is_empty() { return was_here == here }
  every i in 0..was.children.size { same_zones(was.children[i], was_here, now.children[i], here) }
}

// Every pinned line is in the same place, with the same value, and is still pinned. No other is.
spec fn keeps_pins(was: Layout, now: Layout) -> Bool {
  if was.line is some(line) and line.is_pinned and now.line != was.line { return false }
  if now.line is some(line) and line.is_pinned and now.line != was.line { return false }
  was.children.size == now.children.size
    and every i in 0..was.children.size { keeps_pins(was.children[i], now.children[i]) }
}

spec fn has_unset_line(place: Layout) -> Bool { place.line is some(line) and line.value is none }

// Each unset line is in a place that already had one.
spec fn adds_no_unset(was: Layout, now: Layout) -> Bool {
  if has_unset_line(now) and not has_unset_line(was) { return false }
  was.children.size == now.children.size
    and every i in 0..was.children.size { adds_no_unset(was.children[i], now.children[i]) }
}

// `may_unset` allows new unset lines.
pub fn rearranged(country: Layout, may_unset: Bool = false) -> Layout {
  // Every zone keeps its value, and one that had none still has none.
  claim same_zones(country, none, result, none)

  // Pinned lines stay where they are.
  claim keeps_pins(country, result)

  // Nothing changes unless that saves a line.
  claim result == country or lines_in(result) < lines_in(country)

  // New unset lines have to be asked for, and to save a line that can't be saved without asking.
  claim may_unset or (adds_no_unset(country, result) and result == without_new_unsets(country))
  claim adds_no_unset(country, result) or lines_in(result) < lines_in(without_new_unsets(country))

  // The country itself never gains one.
  claim has_unset_line(country) or not has_unset_line(result)

  usual = without_new_unsets(country)
  if not may_unset { return usual }
  shorter_with_unsets(country, usual) else usual
}

// The best layout of all, if it has fewer lines than `usual`, the best with no new unset line.
pub fn shorter_with_unsets(country: Layout, usual: Layout) -> Layout? {
  // A new unset line needs a value above it, which makes two lines. So most rare keys stop here.
  line_count = usual.line_count()
  if line_count <= 2 { return none }

  proposed = laid_out(country, none, none, true)
  if proposed.line_count() < line_count { proposed } else { none }
}

fn without_new_unsets(country: Layout) -> Layout {
  claim same_zones(country, none, result, none) and keeps_pins(country, result)
  claim result == country or lines_in(result) < lines_in(country)
  claim adds_no_unset(country, result)

  proposed = laid_out(country, none, none, false)
  if proposed.line_count() < country.line_count() { return proposed }

  proof unchanged_keeps_rules(country, none)
  country
}

// Lays out a place that used to inherit `was_inherited`, and will now inherit `inherited`.
fn laid_out(place: Layout, was_inherited: Value?, inherited: Value?, may_unset: Bool) -> Layout {
  // A value may only come down toward an unset zone if an unset line can stop it.
  proved require may_unset
    or inherited is none
    or was_inherited is not none
    or covers_every_zone(place)
  claim same_zones(place, was_inherited, result, inherited)
  claim keeps_pins(place, result)
  claim may_unset or adds_no_unset(place, result)
  claim inherited is not none or has_unset_line(place) or not has_unset_line(result)

  line = new_line(place, was_inherited, inherited, may_unset)
  was_here = effective(place.line, was_inherited)
  here = effective(line, inherited)
  var children = List<Layout>()
  for child in place.children { children.push(laid_out(child, was_here, here, may_unset)) }

  Layout { line, children }
}

fn new_line(place: Layout, was_inherited: Value?, inherited: Value?, may_unset: Bool) -> Line? {
  if place.is_pinned() { return place.line }

  // A zone has no choice of value. Nor has a place that a zone relies on to stay unset, unless a
  // new unset line can take over.
  var value = effective(place.line, was_inherited)
  is_forced =
    place.children.is_empty() or (not may_unset and value is none and place.reaches_zone())
  if not is_forced {
    value = (try choice.best_line(place, was_inherited, inherited, may_unset)).value
    if not may_unset and value is none and not place.states(none) { return none }
  }

  if inherited == value { none } else { Line { value } }
}

proof fn unchanged_keeps_rules(place: Layout, inherited: Value?) {
  claim same_zones(place, inherited, place, inherited) and keeps_pins(place, place)
  claim adds_no_unset(place, place)

  here = effective(place.line, inherited)
  prove every child in place.children {
    same_zones(child, here, child, here)
      and keeps_pins(child, child)
      and adds_no_unset(child, child)
  } by {
    unchanged_keeps_rules(child, here)
  }
}
