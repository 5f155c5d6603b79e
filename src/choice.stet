// Chooses the value that a country or a city should state, so that it and the places below it
// need the fewest lines.
//
// This is dynamic programming over the tree. It tracks only what each value would save, and only
// for the values that save something, so it stays linear even if every zone has its own value.
import ./layout { Layout, Value, effective }

// Fewer lines matter most. Of two layouts with as many, the one with fewer new lines is the
// smaller change.
data Cost { lines: Int = 0, new_lines: Int = 0 }

Cost is Ordered

fn Cost.plus(self, other: Cost) -> Cost {
  Cost { lines: @lines + other.lines, new_lines: @new_lines + other.new_lines }
}

fn Cost.minus(self, other: Cost) -> Cost {
  Cost { lines: @lines - other.lines, new_lines: @new_lines - other.new_lines }
}

// What a place gains by stating `value`, over passing on a value that no zone wants.
data Choice { value: Value?, gain: Cost }

// Returns the value to state, or none to pass `inherited` on. `was_inherited` is what the place
// inherited in the original layout. This is for a place that isn't pinned and has no unset zone.
pub fn best_value(place: Layout, was_inherited: Value?, inherited: Value?) -> Value? {
  below = savings_below(place, was_inherited)
  best = best_choice(place, below)
  gain_without_line = saving_of(inherited, below)

  // A line that's already here wins a tie, so that a child's copy is deleted and not the original.
  if place.line is some(own) {
    gain = saving_of(own.value, below).minus(cost_of_stating(place, own.value))
    if gain >= best.gain and gain >= gain_without_line { return own.value }
  }

  // A new line loses a tie, so a value goes no higher than it pays to.
  if best.gain > gain_without_line { best.value } else { none }
}

fn saving_of(passed_on: Value?, below: Map<Value, Cost>) -> Cost {
  value = passed_on else return Cost {}
  below.get(value) else Cost {}
}

fn best_choice(place: Layout, below: Map<Value, Cost>) -> Choice {
  var best = Choice { value: none, gain: Cost {} }
  for value, saving in below {
    gain = saving.minus(cost_of_stating(place, value))
    if gain > best.gain { best = Choice { value, gain } }
  }

  best
}

fn cost_of_stating(place: Layout, value: Value) -> Cost {
  Cost { lines: 1, new_lines: if place.line?.value == value { 0 } else { 1 } }
}

// What the children save in all, for each value that the place could pass on to them.
fn savings_below(place: Layout, was_inherited: Value?) -> Map<Value, Cost> {
  var totals = Map<Value, Cost>()
  for child in place.children {
    for (value, saving) in savings(child, effective(place.line, was_inherited)) {
      edit total = totals.get_or_insert(value, Cost {})
      total = total.plus(saving)
    }
  }

  totals
}

// What a place and those below it save by inheriting each value, over one that no zone wants.
fn savings(place: Layout, was_inherited: Value?) -> List<(Value, Cost)> {
  if place.is_pinned() { return [] }
  if place.children.is_empty() {
    wanted = effective(place.line, was_inherited) else return []
    return [(wanted, cost_of_stating(place, wanted))]
  }

  // Inheriting a value only helps by as much as it beats the best line of the place's own.
  below = savings_below(place, was_inherited)
  own_gain = best_choice(place, below).gain
  below.filter_map((value, saving) => {
    if saving > own_gain { (value, saving.minus(own_gain)) } else { none }
  })
}
