// Chooses the value that a country or a city should state, so that it and the places below it
// need the fewest lines.
//
// This is dynamic programming over the tree. It tracks only what each value would save, and only
// for the values that save something, so it stays linear even if every zone has its own value.
// Being unset is one more value, none, which an unset line states.
import ./layout { Layout, Line, Value, effective }

// A new unset line that wasn't asked for is barred, so it outweighs any saving. Then fewer lines
// matter most. Of two layouts with as many, the one with fewer new unset lines is the smaller
// change, and after that the one with fewer new lines.
data Cost { barred: Int = 0, lines: Int = 0, new_unsets: Int = 0, new_lines: Int = 0 }

Cost is Ordered

fn Cost.plus(self, other: Cost) -> Cost {
  Cost {
    barred: @barred + other.barred,
    lines: @lines + other.lines,
    new_unsets: @new_unsets + other.new_unsets,
    new_lines: @new_lines + other.new_lines,
  }
}

fn Cost.minus(self, other: Cost) -> Cost {
  Cost {
    barred: @barred - other.barred,
    lines: @lines - other.lines,
    new_unsets: @new_unsets - other.new_unsets,
    new_lines: @new_lines - other.new_lines,
  }
}

// What a place gains by having `line`, over passing on a value that no zone wants.
data Choice { line: Line?, gain: Cost }

// Returns the line to have, or none to pass `inherited` on. `was_inherited` is what the place
// inherited in the original layout. This is for a place that isn't pinned.
pub fn best_line(
  place: Layout,
  was_inherited: Value?,
  inherited: Value?,
  may_unset: Bool,
) -> Line? {
  below = savings_below(place, was_inherited, may_unset)
  best = best_choice(place, below, may_unset)
  gain_without_line = saving_of(inherited, below)

  // A line that's already here wins a tie, so that a child's copy is deleted and not the original.
  if place.line is some(own) {
    gain = saving_of(own.value, below).minus(cost_of_stating(place, own.value, may_unset))
    if gain >= best.gain and gain >= gain_without_line { return own }
  }

  // A new line loses a tie, so a value goes no higher than it pays to.
  if best.gain > gain_without_line { best.line } else { none }
}

fn saving_of(passed_on: Value?, below: Map<Value?, Cost>) -> Cost {
  below.get(passed_on) else Cost {}
}

fn best_choice(place: Layout, below: Map<Value?, Cost>, may_unset: Bool) -> Choice {
  var best = Choice { line: none, gain: Cost {} }
  for value, saving in below {
    gain = saving.minus(cost_of_stating(place, value, may_unset))
    if gain > best.gain { best = Choice { line: Line { value }, gain } }
  }

  best
}

fn cost_of_stating(place: Layout, value: Value?, may_unset: Bool) -> Cost {
  if place.states(value) { return Cost { lines: 1 } }
  if value is not none { return Cost { lines: 1, new_lines: 1 } }
  Cost { barred: if may_unset { 0 } else { 1 }, lines: 1, new_unsets: 1, new_lines: 1 }
}

// What the children save in all, for each value that the place could pass on to them.
fn savings_below(place: Layout, was_inherited: Value?, may_unset: Bool) -> Map<Value?, Cost> {
  var totals = Map<Value?, Cost>()
  for child in place.children {
    for (value, saving) in savings(child, effective(place.line, was_inherited), may_unset) {
      edit total = totals.get_or_insert(value, Cost {})
      total = total.plus(saving)
    }
  }

  totals
}

// What a place and those below it save by inheriting each value, over one that no zone wants.
fn savings(place: Layout, was_inherited: Value?, may_unset: Bool) -> List<(Value?, Cost)> {
  if place.is_pinned() { return [] }
  if place.children.is_empty() {
    wanted = effective(place.line, was_inherited)
    return [(wanted, cost_of_stating(place, wanted, may_unset))]
  }

  // Inheriting a value only helps by as much as it beats the best line of the place's own.
  below = savings_below(place, was_inherited, may_unset)
  own_gain = best_choice(place, below, may_unset).gain
  below.filter_map((value, saving) => {
    if saving > own_gain { (value, saving.minus(own_gain)) } else { none }
  })
}
