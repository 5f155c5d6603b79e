// Lays one setting out again in fewer lines. The rules are proved for whatever values
// choice.stet picks, so a mistake there could only cost lines.
import ./choice
import ./layout { Layout, Line, Value, effective, lines_in, sets_every_zone }

// Both layouts have the same places, and each zone gets the same value from both, or none.
spec fn same_zones(was: Layout, was_inherited: Value?, now: Layout, inherited: Value?) -> Bool {
  was_here: Value? = was.line?.value else was_inherited
  here: Value? = now.line?.value else inherited
  if was.children.size != now.children.size { return false }
  if was.children.is_empty() { return was_here == here }
  every i in 0..was.children.size { same_zones(was.children[i], was_here, now.children[i], here) }
}

// Every pinned line is in the same place, with the same value, and is still pinned. No other is.
spec fn keeps_pins(was: Layout, now: Layout) -> Bool {
  if was.line is some(line) and line.is_pinned and now.line != was.line { return false }
  if now.line is some(line) and line.is_pinned and now.line != was.line { return false }
  was.children.size == now.children.size
    and every i in 0..was.children.size { keeps_pins(was.children[i], now.children[i]) }
}

pub fn rearranged(country: Layout) -> Layout {
  // Every zone keeps its value, and one that had none still has none.
  claim same_zones(country, none, result, none)

  // Pinned lines stay where they are.
  claim keeps_pins(country, result)

  // Nothing changes unless that saves a line.
  claim result == country or lines_in(result) < lines_in(country)

  proposed = laid_out(country, none, none)
  if proposed.line_count() < country.line_count() { return proposed }

  proof unchanged_keeps_rules(country, none)
  country
}

// Lays out a place that used to inherit `was_inherited`, and will now inherit `inherited`.
fn laid_out(place: Layout, was_inherited: Value?, inherited: Value?) -> Layout {
  // No line can unset a value, so none may reach a zone that has to stay unset.
  proved require inherited is none or was_inherited is not none or sets_every_zone(place)
  claim same_zones(place, was_inherited, result, inherited)
  claim keeps_pins(place, result)

  line = new_line(place, was_inherited, inherited)
  was_here = effective(place.line, was_inherited)
  here = effective(line, inherited)
  var children = List<Layout>()
  for child in place.children { children.push(laid_out(child, was_here, here)) }

  Layout { line, children }
}

fn new_line(place: Layout, was_inherited: Value?, inherited: Value?) -> Line? {
  if place.is_pinned() { return place.line }
  if place.has_unset_zone(was_inherited) { return none }

  value = try if place.children.is_empty() {
    effective(place.line, was_inherited)
  } else {
    choice.best_value(place, was_inherited, inherited)
  }

  if inherited == value { none } else { Line { value } }
}

proof fn unchanged_keeps_rules(place: Layout, inherited: Value?) {
  claim same_zones(place, inherited, place, inherited) and keeps_pins(place, place)

  here = effective(place.line, inherited)
  prove every child in place.children {
    same_zones(child, here, child, here) and keeps_pins(child, child)
  } by {
    unchanged_keeps_rules(child, here)
  }
}
